import unicode
import ./cart { Cart, Scrap }
import ./memory { Memory }
import ./night { Night }
import ./text { Passage, Word }

pub fn cart_of(writings: [Str]) -> Cart {
  var cart = Cart()
  for writing in writings {
    cart.gather(Scrap { source: :pasted, passage: text.read(writing) })
  }

  cart
}

pub fn first_night(litter: Size = 0, seed: u64 = 1) -> Night {
  Night.after(Memory {}, seed, litter) else panic("an empty cart breaks no rule")
}

pub fn in_full(passage: Passage) -> Text { passage.opening + text.write(passage.words, "\n") }

// Returns the passage as an older cart would have it.
pub fn cut_as_before(passage: Passage) -> Passage {
  chars = in_full(passage).char_list()
  var older = Passage { opening: "", words: [] }, was_in_word = false
  for at, char in chars {
    is_in_word = is_in_older_word(chars, at, was_in_word)
    if is_in_word and not was_in_word { older.words.push(Word { spelling: "", key: "", gap: "" }) }

    if edit older.words.last() is some(word) {
      if is_in_word { word.spelling.push_char(char) } else { word.gap.push_char(char) }
    } else {
      older.opening.push_char(char)
    }

    was_in_word = is_in_word
  }

  for edit word in older.words { word.key = text.read(word.spelling).words[0].key }

  older
}

// No sign, "&" or "·" was in a word, and nor were two marks in a row.
fn is_in_older_word(chars: [Char], at: Size, follows_word: Bool) -> Bool {
  next = chars.get(at + 1) else ' '
  match chars[at] {
    '\'' | '’' | '-' | '\u{2011}' | '.' => follows_word and is_letter_or_digit(next)
    ':' | ',' => follows_word and chars[at - 1].is_digit() and next.is_digit()
    '\u{300}'..='\u{36f}' => follows_word
    else => is_letter_or_digit(chars[at])
  }
}

fn is_letter_or_digit(char: Char) -> Bool { unicode.is_letter(char) or unicode.is_digit(char) }
