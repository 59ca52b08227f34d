// Decides which characters are in a word, and which spellings are the same word.
part of text

// Letters or digits are one word when all that's between them is one of these. They're read a mark
// at a time, so what follows a link's first mark has to be a link too.
const links: List<Text> = [
  "'", ".", "&", "·", "-", "-'", "-.", "'-", ".-", "'-'", "'-.", ".-'", ".-.",
]

const first_marks_of_links = Set.of(links.filter_map(link => link.chars.first())).keys()

// Some punctuation is part of a word when it's in the middle: "don't", "half-price", "6:15".
fn is_in_word(chars: [Char], at: Size, follows_word: Bool) -> Bool {
  char = plain(chars[at])
  if is_invisible(char) { return follows_word }
  if can_begin_word(chars, at) { return true }
  if char is ':' | ',' and is_between_digits(chars, at) { return true }
  if not follows_word { return false }

  if first_marks_of_links.has(char) { starts_link(chars, at) } else { is_accent(char) }
}

fn can_begin_word(chars: [Char], at: Size) -> Bool {
  is_letter_or_digit(plain(chars[at])) or is_sign_of_number(chars, at)
}

// A sign that touches a digit counts as the digit does, so "£5-£10" is one word.
fn is_sign_of_number(chars: [Char], at: Size) -> Bool {
  is_sign(chars[at])
    and (unicode.is_digit(visible_before(chars, at)) or unicode.is_digit(visible_after(chars, at)))
}

fn is_between_digits(chars: [Char], at: Size) -> Bool {
  visible_before(chars, at).is_digit() and visible_after(chars, at).is_digit()
}

fn starts_link(chars: [Char], start: Size) -> Bool {
  var marks = ""
  for at in start..chars.size {
    char = plain(chars[at])
    if is_invisible(char) { continue }
    if can_begin_word(chars, at) { return links.has(marks) }

    marks.push_char(char)
  }

  false
}

fn visible_before(chars: [Char], at: Size) -> Char {
  plain(chars[..at].last_where(char => not is_invisible(char)) else ' ')
}

fn visible_after(chars: [Char], at: Size) -> Char {
  plain(chars[at + 1..].first_where(char => not is_invisible(char)) else ' ')
}

fn key_of(spelling: Str) -> Text {
  var visible = ""
  for char in spelling.chars {
    if not is_invisible(char) { visible.push_char(plain(char)) }
  }

  unicode.name_key(visible)
}

table plain(char: Char) -> Char {
  '’' or '‘' or '´' or '`' or 'ʼ' => '\''
  '\u{2010}' or '\u{2011}'        => '-'
  else                            => char
}

// A soft hyphen or a joiner is invisible. So is a zero-width space, but it's there to part words.
fn is_invisible(char: Char) -> Bool { unicode.is_default_ignorable(char) and char != '\u{200b}' }

fn is_letter_or_digit(char: Char) -> Bool { unicode.is_letter(char) or unicode.is_digit(char) }

fn is_sign(char: Char) -> Bool {
  char is '%' | '°' or unicode.category(char) == :currency_symbol
}

fn is_accent(char: Char) -> Bool { unicode.category(char) is :nonspacing_mark | :spacing_mark }
