test "the top level has no harder one to offer" {
  expect invitation(:trek) == "Type new for another case."
}
