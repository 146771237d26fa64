import ./samples { left_over }

test "at a percent, a pack has the chance of the usual pack that it stands for, rounded up" {
  usual = forecast([left_over(1), left_over(2), left_over(3), left_over(4)], [], 0)
  expect usual.at_percent(100) == usual
  expect usual.at_percent(50).chances == [750_000, 250_000]
  expect usual.at_percent(75).chances == [750_000, 500_000, 250_000]
  expect usual.at_percent(150).chances == [certain, 750_000, 750_000, 500_000, 250_000, 250_000]
  expect usual.at_percent(24).chances.is_empty()
  expect forecast([], [], max_packs).at_percent(1).chances == List.filled(10, certain)
  expect forecast([], [], 201).at_percent(500).chances == List.filled(max_packs, certain)
}
