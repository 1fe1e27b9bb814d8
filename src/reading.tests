test "a reading is the same after it's packed" (found: Reading) {
  expect unpack(found.pack()) == found
}
