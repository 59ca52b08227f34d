// Decides where sentences end, and splits a passage there.
part of text

// These end in a period that doesn't end a sentence.
const abbreviations: List<Text> = ["mr", "mrs", "ms", "dr", "st", "prof", "vs", "e.g", "i.e"]

// These end in one that does only if a capital comes next.
const closing_abbreviations: List<Text> = ["a.m", "p.m", "etc"]

// The first and last of each run of marks, such as "?" and "。", that end a sentence.
const stops = unicode.property_ranges("Sentence_Terminal") else panic("no such property")

fn Passage.mark_sentence_ends(edit self) {
  var next_letter = ' '
  for edit word in reverse @words {
    word.ends_sentence = word.has_stop(next_letter)
    next_letter = word.spelling.chars.first() else panic("a word has a letter")
  }
}

// `next_letter` begins the next word, and is a space if there's none.
fn Word.has_stop(self, next_letter: Char) -> Bool {
  is_abbreviated = abbreviations.has(@key)
    or (closing_abbreviations.has(@key) and not unicode.is_upper(next_letter))
  var marks = if is_abbreviated { @gap.trim_prefix(".") } else { @gap[..] }

  // The period in ".50" is a decimal point.
  if next_letter.is_digit() and not marks.ends_with("..") { marks = marks.trim_suffix(".") }

  marks.chars.any(is_stop)
}

fn is_stop(char: Char) -> Bool { stops.chunks(2).any(run => run[0] <= Int(char) <= run[1]) }

pub fn Passage.sentences(self) -> List<Passage> {
  // Every word is in one sentence, in its place, and a sentence runs on until a word ends it.
  claim result.flat_map(sentence => bare(sentence.words)) == bare(@words)
  claim every sentence in result { is_one_sentence(sentence.words) }
  claim result.size
    == if @words.is_empty() {
      0
    } else {
      @words[..@words.size - 1].count(word => word.ends_sentence) + 1
    }

  var sentences = List<Passage>(), start = 0, opening = @opening
  for at, word in @words {
    invariant start <= at and (at < @words.size or start == at)
    invariant sentences.flat_map(sentence => bare(sentence.words)) == bare(@words[..start])
    invariant every other in @words[start..at] { not other.ends_sentence }
    invariant sentences.size
      == if at == @words.size and at > 0 {
        @words[..at - 1].count(other => other.ends_sentence) + 1
      } else {
        @words[..at].count(other => other.ends_sentence)
      }

    if at == @words.size - 1 {
      sentences.push(Passage { opening, words: @words[start..] })
      start = at + 1
    } else if word.ends_sentence {
      (closing, next_opening) = split_gap(word.gap)
      sentences.push(Passage {
        opening,
        words: @words[start..at] + [Word { ..word, gap: closing }],
      })

      opening = next_opening
      start = at + 1
    }
  }

  sentences
}

// Splits the gap between two sentences. What follows its last space, such as a quotation mark,
// opens the second.
fn split_gap(gap: Str) -> (Str, Str) {
  space = gap.bytes.find_last(' ') else return (gap, "")
  (gap[..space + 1], gap[space + 1..])
}

// The terms that the claims use.

spec fn is_one_sentence(words: [Word]) -> Bool {
  words.size > 0 and every word in words[..words.size - 1] { not word.ends_sentence }
}
