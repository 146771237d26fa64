import ./samples { ran_out, seven_to_seven }

test "the earlier a shop ran out, the more it could have sold, up to twice as much" {
  expect ran_out(20, "17:00").reach == 24
  expect ran_out(20, "15:00").reach == 30
  expect ran_out(20, each("13:00", "08:00", "07:00", "05:00")).reach == 40
}

test "a shop that returned nothing could have sold at least one more" {
  expect ran_out(20, each("18:59", "19:00", "23:00")).reach == 21
  expect observe(20, 0, none, seven_to_seven()) == Day { sold: 20, reach: 21, returned: 0 }
  expect observe(0, 0, none, seven_to_seven()).reach == 1
  expect ran_out(max_packs, "08:00").reach == max_packs
}
