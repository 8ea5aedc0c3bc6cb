test spot_name {
  0  => "A1"
  13 => "B3"
  23 => "F4"
}

test "a step stops at the edge, and doesn't wrap to another row" {
  expect step(7, :left) == 6 and step(7, :right) == 8 and step(7, :up) == 1 and step(7, :down) == 13
  expect step(6, :left) is none and step(5, :right) is none
  expect step(3, :up) is none and step(20, :down) is none
}
