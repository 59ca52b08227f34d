test "the forms of a word have one stem" {
  forms = each(
    "dance dances danced dancing",
    "cry cries cried crying",
    "shop shops shopped shopping",
    "hope hopes hoped hoping",
    "miss misses missed missing",
    "box boxes",
    "lunch lunches",
    "meet meeting meetings",
    "mother mothers mother's",
  )

  expect Set.of(forms.words().map(stem)).size == 1
}

test "words that only look alike have different stems" {
  pair = each("wine win", "hated hat", "caring car", "ring red", "news new", "seed see", "bus bu")
  expect Set.of(pair.words().map(stem)).size == 2
}

test "any word has a stem" (word: Text) { expect stem(word).size <= word.size }

test "no word has two roles" {
  expect roles.size == Role.all.sum(each_role => each_role.words.words().count())
  expect role("the") == :determiner and role("rain") == :telling
}
