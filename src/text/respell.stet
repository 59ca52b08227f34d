// Puts one word in place of another, for /fix.
part of text

// Puts `right` in place of each word that's the same as `wrong`.
pub fn Passage.respell(edit self, wrong: Word, right: Word) {
  claim is_respelled(old self, self, wrong, right)

  var respelled = Passage { opening: @opening, words: [] }
  for at, word in @words {
    invariant is_respelled(
      Passage { opening: @opening, words: @words[..at] },
      respelled,
      wrong,
      right,
    )

    if word.key == wrong.key {
      respelled.add_with_signs(right.spelling, word.gap)
    } else {
      respelled.words.push(word)
    }
  }

  // The period after "Dt" no longer ends a sentence once that's "Dr".
  respelled.mark_sentence_ends()
  self = respelled
}

// Adds a word and its gap. The word takes in a sign on either side that one of its digits touches.
fn Passage.add_with_signs(edit self, spelling: Str, gap: Str) {
  claim as_written(self) == as_written(old self) + spelling.bytes + gap.bytes
  claim @words.size == old @words.size + 1
  claim every at, word in old @words {
    @words[at].spelling == word.spelling and @words[at].key == word.key
  }

  claim @words.last() is some(last) and is_spelled(last, spelling)

  marks = Text(@last_marks())
  (before, after) = (sign_before(marks, spelling), sign_after(spelling, gap))
  @drop_marks(before)
  whole = before + spelling + after
  rest = gap.strip_prefix(after) else panic("the sign is from this gap")
  @words.push(Word { key: key_of(whole), spelling: whole, gap: rest })
  proof is_spelled_with(@words[@words.size - 1], spelling, marks, gap)
}

fn Passage.last_marks(self) -> Str { @words.last()?.gap else @opening }

fn Passage.drop_marks(edit self, last: Str) {
  claim as_written(self) + last.bytes == as_written(old self)
  claim bare(@words) == bare(old @words)

  rest = Text(@last_marks().strip_suffix(last) else panic("the passage doesn't end in that"))
  if @words.is_empty() { @opening = rest } else { @words[@words.size - 1].gap = rest }
}

fn sign_before(marks: Str, spelling: Str) -> Text {
  sign_touching(marks.chars.last(), spelling.chars.first())
}

fn sign_after(spelling: Str, marks: Str) -> Text {
  sign_touching(marks.chars.first(), spelling.chars.last())
}

fn sign_touching(mark: Char?, end_of_word: Char?) -> Text {
  (some(sign), some(digit)) = (mark, end_of_word) else return ""
  if is_sign_of_number([sign, digit], at: 0) { "{sign}" } else { "" }
}

// The terms that the claims use.

// Each `wrong` has become `right`. The other words, and all the punctuation, are as they were.
pub spec fn is_respelled(before: Passage, after: Passage, wrong: Word, right: Word) -> Bool {
  as_written(after)
      == before.opening.bytes + before.words.flat_map(word => {
        (if word.key == wrong.key { right.spelling } else { word.spelling }).bytes + word.gap.bytes
      })
    and after.words.size == before.words.size
    and every at, word in before.words {
      now = after.words[at]
      if word.key == wrong.key {
        is_spelled(now, right.spelling)
      } else {
        now.spelling == word.spelling and now.key == word.key
      }
    }
}

// The word is that spelling, with nothing else but the signs that its digits touch.
spec fn is_spelled(word: Word, spelling: Str) -> Bool {
  word.key == key_of(word.spelling)
    and any before: Text, after: Text { word.spelling == with_signs(before, spelling, after) }
}

spec fn with_signs(before: Str, spelling: Str, after: Str) -> [u8] {
  sign_before(before, spelling).bytes + spelling.bytes + sign_after(spelling, after).bytes
}

proof fn is_spelled_with(word: Word, spelling: Str, before: Str, after: Str) {
  require word.key == key_of(word.spelling), word.spelling == with_signs(before, spelling, after)
  claim is_spelled(word, spelling)
}
