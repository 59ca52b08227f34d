// The tests in night/ share the helpers at the top of this file.
import ./helpers { first_night }

// Returns the reply without the blank lines around it.
fn Night.reply(edit self, typed: Str) -> Text { @hear(typed).join("\n").trim_chars("\n") }

// Pastes each scrap, and then returns his reply to what he's told.
fn Night.reply_from(edit self, scraps: [Str], told: Str) -> Text {
  for scrap in scraps { _ = @hear("/paste {scrap}") }

  @reply(told)
}

fn Night.next(self) -> Night {
  Night.after(@memory_since(Extent {}), 1, 0) else panic("he refused his own memory")
}

fn one_line(number: Int, line: Str, left: Int) -> Text {
  "   {number}  {line}\n\n(2 used, 1 of yours picked up, {left} in the cart)"
}

fn no_poem(reason: Str, left: Int) -> Text {
  "{reason}\n(0 used, 1 of yours picked up, {left} in the cart)"
}

fn two_poems() -> Memory {
  var night = first_night()
  _ = night.reply_from(["the good coffee", "coffee for once"], "Coffee.")
  _ = night.reply_from(["in the rain", "rain at noon"], "Rain.")
  night.memory_since(Extent {})
}

type Forgery =
  | scrap_used_twice
  | stretch_said_twice
  | made_up_word
  | no_shared_word
  | lost_scrap
  | line_in_no_poem
  | line_in_two_poems
  | poem_of_no_lines
  | poem_past_the_lines
  | poem_of_a_later_night

test "he brings 300 scraps on the first night, and 100 on later ones" {
  first = Night.after(Memory {}, 1, none) else panic("refused")
  second = Night.after(first.memory_since(Extent {}), 1, none) else panic("refused")
  expect first.cart.remaining() == 300 and second.cart.remaining() == 400
  expect second.cart.scraps[300..] == first.cart.scraps[..100]
}

test "he refuses a memory that breaks his rules" {
  var past = two_poems()
  expect Night.after(past, 1, 0) is not none

  match each(Forgery.all) {
    :scrap_used_twice => past.lines[1] = past.lines[0]
    :stretch_said_twice => {
      (past.scraps[3], past.scraps[4]) = (past.scraps[0], past.scraps[1])
      past.lines[1].head.words = past.lines[0].head.words
      past.lines[1].tail.words = past.lines[0].tail.words
    }
    :made_up_word => past.lines[1].head.words[0].spelling = "on"
    :no_shared_word => {
      (past.lines[0].tail, past.lines[1].tail) = (past.lines[1].tail, past.lines[0].tail)
    }
    :lost_scrap => past.scraps.truncate(4)
    :line_in_no_poem => past.poems.truncate(1)
    :line_in_two_poems => past.poems[1].start = 0
    :poem_of_no_lines => past.poems.push(Poem { night: 1, told: "Hm.", start: 2, end: 2 })
    :poem_past_the_lines => past.poems[1].end = 3
    :poem_of_a_later_night => past.poems[1].night = 2
  }

  expect Night.after(past, 1, 0) is none
}
