test "a new rail's spare floor is at its ends" {
  expect Rail(3, 1).gaps() == [0, 0, 0, 900]
  expect Rail(3, 2).gaps() == [900, 0, 0, 900]
  expect Rail(1, 2).gaps() == [900, 900]
}
