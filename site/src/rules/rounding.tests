test "a half goes up, and anything less goes down" {
  expect [0, 29, 30, 89, 90, 150].map(seconds => Unit.minute.nearest(seconds)) == [0, 0, 1, 1, 2, 3]
  expect [0, 59, 60, 179, 180, 300].map(bits => Unit.cent.nearest(bits)) == [0, 0, 1, 1, 2, 3]
}

test "three equal shares of 16 minutes and $5.60 are a minute short and a cent over" {
  expect Unit.minute.left_over([320; 3]) == 1
  expect Unit.cent.left_over([320 * 70; 3]) == -1
}

test "nothing is left over from no parts, one part, or parts whose roundings cancel" {
  expect Unit.minute.left_over([]) == 0 and Unit.minute.left_over([30]) == 0
  expect Unit.minute.left_over([620, 1780, 3580, 1460]) == 0
}

test "halves all go up, so what's left over takes them back" {
  expect Unit.minute.left_over([30; 4]) == -2 and Unit.minute.left_over([30; 5]) == -2
}
