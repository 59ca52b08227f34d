// Gives a passage that was read earlier the words that he'd find in it today.
part of text

// An older cart has words such as "B&B" and "£5" split at their marks, and a fix can leave "4,5" as
// two. Returns the passage as he'd read it now, or none if that has the same words.
pub fn Passage.reread(self) -> Passage? {
  claim if result is some(passage) { as_written(passage) == as_written(self) }

  if not @needs_rereading() { return none }

  var writing = copy @opening
  for word in @words {
    writing.add(word.spelling)
    writing.add(word.gap)
  }

  cut_into_words(writing)
}

// All that was ever in a word still is, so he need only look between them.
fn Passage.needs_rereading(self) -> Bool {
  var before: Str = "", marks: Str = @opening
  for word in @words {
    if would_join(marks, before, word.spelling) { return true }

    (before, marks) = (word.spelling[..], word.gap[..])
  }

  would_join(marks, before, "")
}

// Returns true if the words on either side would take in any of these marks, or run together.
fn would_join(marks: Str, before: Str, after: Str) -> Bool {
  if marks == " " { return false }  // This only saves time.
  if marks.is_empty() { return not before.is_empty() and not after.is_empty() }

  chars = "{before}{marks}{after}".char_list()
  start = before.char_count()
  for at in start..start + marks.char_count() {
    if is_in_word(chars, at, follows_word: at == start and start > 0) { return true }
  }

  false
}
