fn touches(told: Str, writing: Str) -> List<Touch> {
  subject = Subject.of(text.read(told))
  text.read(writing).words.map(word => subject.touch(word))
}

test "a word touches on a subject by name, or by topic" {
  expect touches("It rained all day", "RAIN, umbrellas, lemons") == [:named, :related, :unrelated]
  expect touches("my xylophones", "xylophone piano") == [:named, :unrelated]
}

// Each row is a word and its forms, written from English and not from his rules or lists.
const dictionary = """
  CD CDs
  TV TVs
  PC PCs
  DJ DJs DJed DJing
  GP GPs
  ad ads
  ID IDs
  kiwi kiwis
  emoji emojis
  bikini bikinis
  alibi alibis
  safari safaris
  guru gurus
  haiku haikus
  emu emus
  axe axes axed axing ax
  box boxes boxed boxing
  canvas canvases
  atlas atlases
  Christmas Christmases
  bias biases biased biasing
  gas gases gassed gassing
  iris irises
  virus viruses
  focus focuses focused focusing
  tea teas
  tease teases teased teasing
  ski skis skied skiing
  sky skies
  taxi taxis taxied taxiing
  referee referees refereed refereeing
  refer refers referred referring
  embed embeds embedded embedding
  Mr
  Mrs
  range ranges ranged ranging
  rang
  Julie
  July Julys
  Marie
  Mary Marys
  Carrie
  carry carries carried carrying
  cookie cookies
  earring earrings
  ear ears eared
  suite suites
  suit suits suited suiting
  lunge lunges lunged lunging
  lung lungs
  singe singes singed singeing
  sing sings singing sang sung
  unite unites united uniting
  unit units
  humane
  human humans
  finale finales
  final finals
  morale
  moral morals
  severe
  sever severs severed severing
  envelope envelopes
  envelop envelops enveloped enveloping
  """

test "each form of a word names every other" {
  forms = each(dictionary.lines())
  for told in forms.words() {
    expect touches(told, "{forms} {told}'s").all(touch => touch == :named)
  }
}

// No two of the dictionary's words are on one topic.
test "no form of a word touches on any other word" {
  rows = dictionary.lines()
  at = each(0..rows.size)
  others = (rows[..at] + rows[at + 1..]).join(" ")
  for told in rows[at].words() {
    expect touches("{told} {told}'s", others).all(touch => touch == :unrelated)
  }
}

test "any two initials that end in a consonant have a plural" {
  for first in "ABCDEFGHIJKLMNOPQRSTUVWXYZ".chars {
    for second in "BCDFGHJKLMNPQRTVWXZ".chars {
      (one, many) = ("{first}{second}", "{first}{second}s")
      if one == "MR" or not english.is_telling(one.lower_ascii()) { continue }

      expect touches(one, many) == [:named] and touches(many, one) == [:named]
    }
  }
}

test "small words touch on nothing" {
  expect touches("I was in it today", "I was in it today").all(touch => touch == :unrelated)
  expect touches("this evening", "even") == [:unrelated]
}

test "a topic doesn't lead on to another" {
  // "pet" is with both the dogs and the cats.
  expect touches("my puppy", "pet kitten") == [:related, :unrelated]
}

test "no topic lists a small word, which could never match" {
  expect text.read(topics_file.utf8_lossy()).words.all(word => english.is_telling(word.key))
}

test "a word with hyphens counts as itself and as each part, whichever side it's on" {
  hyphen = each("-", "\u{2010}", "\u{2011}")
  (compound, other, touch) = each(
    ("rain-soaked", "rain", Touch.named),
    ("Rain-Soaked", "soaking", Touch.named),
    ("rain-soaked", "umbrella", Touch.related),
    ("rain-soaked", "storm-tossed", Touch.related),
    ("rain-soaked", "gin-soaked", Touch.named),
    ("rain-soaked", "lemon-scented", Touch.unrelated),
    ("fine-tooth-comb", "teeth", Touch.named),
    ("jack-in-the-box", "boxes", Touch.named),
    ("e-bike", "car", Touch.related),
    ("to-do", "to-dos", Touch.named),
    ("mi-été", "été", Touch.named),
    ("rock-'n'-roll", "rolling", Touch.named),
    ("dogs'-home", "dog", Touch.named),
    ("shoot-'em-up", "shot", Touch.named),
    ("U.S.A.-based", "U.S.A", Touch.named),
  )

  typed = compound.replace("-", hyphen)
  expect touches(typed, other) == [touch] and touches(other, typed) == [touch]
}

test "a part counts for nothing if it's small or has fewer than three letters" {
  (compound, other) = each(
    ("e-mail", "e-bike"),
    ("over-the-counter", "jack-in-the-box"),
    ("even-handed", "evening"),
    ("ox-cart", "ox"),
    ("tv-set", "cinema"),
    ("çà-et-là", "çà"),
    ("c\u{327}a\u{300}-et-là", "çà"),
    ("서울-부산", "서울"),
    ("100-metre", "100"),
  )

  expect touches(compound, other) == [:unrelated] and touches(other, compound) == [:unrelated]
}

test "an ampersand makes parts as a hyphen does" {
  (compound, other, touch) = each(
    ("fish&chips", "fish", Touch.named),
    ("fish&chips", "chip", Touch.named),
    ("fish&chips", "sea", Touch.related),
    ("salt&pepper-pot", "pepper", Touch.named),
    ("B&B", "B&Bs", Touch.named),
    ("B&B", "B", Touch.unrelated),
    ("even&odd", "evening", Touch.unrelated),
  )

  expect touches(compound, other) == [touch] and touches(other, compound) == [touch]
}

test "a short word still counts when it's whole" {
  expect touches("ox tv 100", "ox cinema 100") == [:named, :related, :named]
}

test "only hyphens and ampersands make parts" {
  (word, part) = each(
    ("bus.It", "bus"),
    ("o'clock", "clock"),
    ("pel·lícula", "pel"),
    ("car\u{ad}pet", "pet"),
    ("今天下大雨我很难过", "下大雨"),
  )

  expect touches(word, part) == [:unrelated] and touches(part, word) == [:unrelated]
}
