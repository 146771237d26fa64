import ./samples { left_over }

fn sold_out(times: Size, sold: Packs, reach: Packs = 0) -> List<Day> {
  List.filled(times, Day { sold, reach: max(reach, min(sold + 1, max_packs)), returned: 0 })
}

test "a trial takes three sell-outs since the last day with returns" {
  expect chances([]).is_empty()
  expect chances(sold_out(2, 30)).is_empty()
  expect chances(sold_out(9, 30) + [left_over(5)] + sold_out(2, 30)).is_empty()
  expect chances(sold_out(3, 30)) == List.filled(33, 750_000)
}

test "the longer the run, the further and likelier the trial, up to half as much again" {
  expect chances(sold_out(6, 48)) == List.filled(60, 857_142)
  expect chances(sold_out(12, 48)) == List.filled(72, 923_076)
  expect chances(sold_out(12, 900)).size == max_packs
}

test "a shop that sells little or nothing is tried with a pack more for each day of the run" {
  expect chances(sold_out(4, 0)) == List.filled(4, 800_000)
  expect chances(sold_out(12, 10)).size == 22
}

test "a pace that reaches further is tried in full" {
  expect chances(sold_out(3, 10, reach: 20)) == List.filled(20, 750_000)
}

test "a trial only goes as far past a day's sales as those are past any day with returns" {
  expect chances([left_over(30), left_over(5)] + sold_out(10, 30, reach: 60)).size == 30
  expect chances([left_over(27)] + sold_out(11, 30)).size == 33
}

test "a pack needs two days of the run to back it" {
  expect chances(sold_out(2, 30) + sold_out(1, 300)) == List.filled(33, 750_000)
  expect chances(sold_out(1, 10) + sold_out(2, 20))
    == List.filled(13, 750_000) + List.filled(10, 666_666)
}
