// Mends a mistyped word, for /fix.
part of night

const needs_two_words = "He needs two words, such as /fix teh the."

fn Night.fix(edit self, wrong: Str, right: Str) -> List<Text> {
  claim if text.read_word(wrong) is some(from) and text.read_word(right) is some(to) {
    is_fixed(old @cart, @cart, from, to)
      and result.size == 1
      and result[0]
        == "(".bytes
          + signed_decimal(to_fix(old @cart, from).size)
          + " fixed, "
          + signed_decimal(@cart.scraps.size - 2 * @cart.lines.size)
          + " in the cart)"
  } else {
    identical(self, old self) and result == [needs_two_words]
  }

  wrong_word = text.read_word(wrong) else return [needs_two_words]
  right_word = text.read_word(right) else return [needs_two_words]
  fixed = @cart.fix(wrong_word, right_word)
  @revised.extend(fixed)
  [@tally("{fixed.size} fixed")]
}
