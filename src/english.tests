test "the forms of a word have one stem" {
  forms = each(
    "dance dances danced dancing",
    "cry cries cried crying",
    "shop shops shopped shopping",
    "hope hopes hoped hoping",
    "miss misses missed missing",
    "think thinks thinking thought thoughts",
    "box boxes",
    "lunch lunches",
    "meet meeting meetings",
    "mother mothers mother's",
  )

  expect Set.of(forms.words().map(stem)).size == 1
}

// Each row is one way that English spells a word's forms, without the word's first consonants.
const spellings = """
  ain ains ained aining ain's
  op ops opped opping
  ope opes oped oping
  ance ances anced ancing
  ess esses essed essing
  ix ixes ixed ixing
  ash ashes ashed ashing
  ay ays ayed aying
  arry arries arried arrying
  ie ies ied ying
  ownie ownies
  ue ues ued uing
  eed eeds eeded eeding
  ill ills illed illing
  ick icks icked icking
  avel avels aveled avelled aveling avelling
  anic anics anicked anicking
  ato atos atoes
  """

test "the forms of any regular word have one stem" {
  (start, endings) = (each("d", "l", "p", "s", "t", "v"), each(spellings.lines()))
  expect Set.of(endings.words().map(ending => stem("{start}{ending}"))).size == 1
}

test "the forms of a word of three letters have one stem" {
  start = each("ag", "ap", "ic", "ow", "us")
  expect Set.of(["e", "es", "ed", "ing"].map(ending => stem("{start}{ending}"))).size == 1
}

test "the forms of each listed word have one stem, which is that word's alone" {
  var stems = Set<Text>()
  for row in forms_file.utf8_lossy().lines() + lookalikes_file.utf8_lossy().lines() {
    root = stem(row.cut(' ').0)
    expect stems.add(root)
    for form in row.words() {
      expect is_telling(form) and stem(form) == root and stem("{form}'s") == root
    }
  }
}

test "different regular words have different stems" {
  words = spellings.lines().flat_map(row => ["d", "t"].map(start => "{start}{row.cut(' ').0}"))
  expect Set.of(words.map(stem)).size == words.size
}

test "words that only look alike have different stems" {
  pair = each("wine win", "hated hat", "caring car", "ring red", "news new", "seed see", "bus bu")
  expect Set.of(pair.words().map(stem)).size == 2
}

test "any word has a stem" (word: Text) {
  expect regular_stem(word).size <= word.size
  expect stem(word) == regular_stem(word)
    or irregular_stems.has(regular_stem(word))
    or lookalike_stems.has(without_contraction(word))
}

test "no word has two roles" {
  expect roles.size == Role.all.sum(each_role => each_role.words.words().count())
  expect role("the") == :determiner and role("rain") == :telling
}

test "a contraction or a possessive is small just when its word is, and has its stem" {
  ending = each("'s", "'ll", "'d", "'ve", "'re")
  for word in roles.keys() + ["rain", "mother", "children"] {
    if word.has('\'') { continue }

    expect is_telling(word + ending) == is_telling(word) and stem(word + ending) == stem(word)
  }
}

test "all the forms of a small word are small" {
  forms = each(
    "be am is are was were been being ain't",
    "have has had having",
    "do does did done doing",
    "get gets got gotten getting",
    "go goes went gone going",
    "make makes made making",
    "take takes took taken taking",
    "come comes came coming",
    "say says said saying",
    "feel feels felt feeling",
    "must mustn't might mightn't shall shan't would wouldn't wouldn't've",
    "he him his himself she her hers herself",
    "we ours ourselves you yours yourselves they theirs themselves",
    "day days thing things lot lots bit bits kind kinds sort sorts one ones other others",
  )

  expect forms.words().filter(is_telling).is_empty()
}
