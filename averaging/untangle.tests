test "a long cycle is cut, and the cheapest member is the one left alone" {
  expect shorten_cycles([1, 2, 3, 4, 5, 0], 3, _ => 0.0) == [1, 2, 0, 4, 5, 3]
  expect shorten_cycles([1, 2, 3, 4, 0], 2, member => F64(member - 2).abs()) == [1, 0, 2, 4, 3]
}
