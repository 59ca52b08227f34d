// Puts runs of words back together, to be printed as they were written.
part of text

// Returns all of the passage on one line.
pub fn Passage.writing(self) -> Text { @opening.replace("\n", " ") + write(@words, " ") }

// Returns the words on one line, each with the punctuation after it.
pub fn write(words: [Word], line_break: Str) -> Text {
  claim result == written(words, line_break)

  var writing = ""
  for word in words {
    writing.add(word.spelling)
    writing.add(word.gap.replace("\n", line_break))
  }

  writing
}

// Returns the words on one line, with the punctuation between them and none after the last.
pub fn quote(words: [Word], line_break: Str = " ") -> Text {
  claim result == quoted(words, line_break)

  last = words.last() else return ""
  write(words[..words.size - 1], line_break) + last.spelling
}

// The terms that the claims use.

pub spec fn written(words: [Word], line_break: [u8]) -> [u8] {
  words.flat_map(word => word.spelling.bytes + word.gap.bytes.replace("\n", line_break))
}

pub spec fn quoted(words: [Word], line_break: [u8]) -> [u8] {
  last = words.last() else return []
  written(words[..words.size - 1], line_break) + last.spelling.bytes
}
