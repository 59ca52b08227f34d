// The little English that the sweeper knows: which words are small, and which are forms of one
// word.

// What a word does in a sentence. Each role lists its words, and any other word is `telling`.
pub table Role | words: Str {
  determiner   | determiners
  preposition  | prepositions
  conjunction  | "and or nor"
  opener       | openers
  doer         | "i we he she they"
  pronoun      | pronouns
  helper       | helpers
  filler       | fillers
  telling      | ""
}

const determiners = """
  a an the my your his her our their its this these those every each some any no another
  """

const prepositions = """
  about above across after against along among around at before behind below beneath beside between
  by down during for from in inside into like near of off on onto out outside over past per since
  than through till to toward towards under until up upon with within without
  """

// These begin a new clause.
const openers = """
  although as because but how if so that though unless what whatever when whenever where wherever
  whether which while who why
  """

const pronouns = """
  me you him it us them mine yours hers ours theirs myself yourself himself herself itself ourselves
  yourselves themselves someone somebody something anyone anybody anything everyone everybody
  everything nobody nothing one ones
  """

const helpers = """
  am is are was were be been being have has had do does did will would shall should can could may
  might must cannot isn't aren't wasn't weren't haven't hasn't hadn't don't doesn't didn't won't
  wouldn't can't couldn't shouldn't i'm i've i'll i'd you're you've you'll you'd he's she's it's
  we're we've we'll we'd they're they've he'd she'd he'll she'll that's there's what's let's ain't
  shan't having doing done get gets got gotten getting go goes going went gone make makes made
  making take takes took taken taking come comes came coming say says said saying feel feels felt
  feeling
  """

// These are too common to be what someone's day was about.
const fillers = """
  not never always ever again also just only even still very too quite really rather almost already
  yet then now here there all both more most much many other others such same own well back away once
  today day days thing things lot lots bit bits kind kinds sort sorts yes oh ok okay please
  """

const roles =
  Map.of_pairs(Role.all.flat_map(role => role.words.words().map(word => (Text(word), role))))

pub fn role(key: Str) -> Role {
  roles.get(key) else roles.get(without_contraction(key)) else :telling
}

pub fn is_telling(key: Str) -> Bool { role(key) == :telling }

// "'ve" is first because it can follow another, as in "wouldn't've".
fn without_contraction(key: Str) -> Str {
  var rest = key
  for ending in ["'ve", "'s", "'ll", "'d", "'re", "n't"] { rest = rest.trim_suffix(ending) }

  rest
}

// Each line of this file is a word, and then the forms of it that no rule finds.
const forms_file: [u8] = embed "../words/forms.txt"
const irregular_stems = read_forms(forms_file.utf8() else panic("the forms aren't UTF-8"))

fn read_forms(file: Str) -> Map<Text, Text> {
  var stems = Map<Text, Text>()
  for row in file.lines() {
    forms = row.words().map(regular_stem)
    for form in forms[1..] { stems[form] = forms[0] }
  }

  stems
}

// Each line of this file is a word and all of its forms, one of which the rules would take for some
// other word's. They're looked up just as they're spelled, and the rules leave them alone.
const lookalikes_file: [u8] = embed "../words/lookalikes.txt"

const lookalike_stems =
  read_lookalikes(lookalikes_file.utf8() else panic("the lookalikes aren't UTF-8"))

fn read_lookalikes(file: Str) -> Map<Text, Text> {
  var stems = Map<Text, Text>()
  for row in file.lines() {
    for form in row.words() { stems[form] = row.cut(' ').0 }
  }

  stems
}

// Returns what's left of a word without its ending, so that "dances", "danced" and "dancing" all
// meet. It needn't be a real word.
pub fn stem(key: Str) -> Text {
  if lookalike_stems.get(without_contraction(key)) is some(listed) { return listed }

  regular = regular_stem(key)
  irregular_stems.get(regular) else regular
}

fn regular_stem(key: Str) -> Text {
  base = without_e(without_tense(singular(without_contraction(key))))

  // A longer word may have gained a letter, as in "travelled" and "panicked".
  has_extra = base.bytes.count(is_vowel) > 1 and (base.ends_with("ll") or base.ends_with("ck"))
  if has_extra { base[..base.size - 1] } else { base }
}

fn singular(word: Str) -> Text {
  if word.size < 3 or ["ss", "us", "is", "news"].any(ending => word.ends_with(ending)) {
    return word
  }

  // "CDs" and "ads" are plurals, but "gas" isn't.
  if word.size == 3 and not is_consonant(word[1]) { return word }

  if word.size > 4 and word.strip_suffix("ies") is some(rest) { return "{rest}y" }
  if word.ends_with("xes") { return word.trim_suffix("es") }

  word.trim_suffix("s")
}

fn without_tense(word: Str) -> Text {
  if word.size > 4 and word.strip_suffix("ied") is some(rest) { return "{rest}y" }
  if word.size == 5 and word.strip_suffix("ying") is some(rest) { return "{rest}ie" }

  rest = word.strip_suffix("ed") else word.strip_suffix("ing") else return word
  if rest.size < 2 or word.ends_with("eed") or not rest.bytes.any(is_vowel) { return word }
  if rest.size == 2 and not rest.ends_with("e") { return "{rest}e" }

  last = rest[rest.size - 1]
  if rest.size > 3 and last == rest[rest.size - 2] and "bdgmnprt".has(last) {
    return rest[..rest.size - 1]
  }

  if is_short(rest) { "{rest}e" } else { rest }
}

// A short word keeps its e, or "wine" would be "win".
fn without_e(word: Str) -> Text {
  if word.size <= 3 { return word }
  if word.strip_suffix("ie") is some(rest) { return "{rest}y" }  // as its plural does
  if word.strip_suffix("e") is some(rest) and not is_short(rest) { return rest }

  word
}

// Returns true for a word such as "hop" or "smil", whose only vowel is just before its last letter.
fn is_short(word: Str) -> Bool {
  word.size >= 2
    and word.bytes.find_where(is_vowel) == word.size - 2
    and not "aeiouwxy".has(word[word.size - 1])
}

fn is_vowel(letter: u8) -> Bool { "aeiouy".has(letter) }
fn is_consonant(letter: u8) -> Bool { letter.is_letter() and not is_vowel(letter) }
