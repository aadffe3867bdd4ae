test "a list has just the items that were asked for" (count: u8, item: u16?) {
  expect filled(count, item) == List.filled(count, item)
}
