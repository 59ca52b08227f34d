test "a quotation keeps its spelling and inner punctuation, on one line" {
  expect quote(read("  (Dear   Sam,\r\ncome HOME.) ").words) == "Dear Sam, come HOME"
}
