// Replies to what he's told about your day.
part of night

const nothing_relevant = "\"Nothing left in the cart touches on that,\" he says."
const nothing_joins = "\"I've a little on that,\" he says, \"but nothing that will join up.\""

// What he's told falls in after he has answered, so that he doesn't just say it back.
fn Night.talk(edit self, told: Passage) -> List<Text> {
  claim has_fallen_in(old @cart, @cart, :yours, told.sentences())
  claim is_reply(result, old @cart, @cart, Subject.of(told))

  first_line = @cart.lines.size
  answer = poet.answer(edit @cart, Subject.of(told))
  said = @cart.lines.size - first_line
  var reply: List<Text> = match answer {
    :poem => List<Text>.filled_by(said, at => show.line(@cart, first_line + at)) + [""]
    :nothing_relevant => [nothing_relevant]
    :nothing_joins => [nothing_joins]
  }

  if said > 0 {
    @poems.push(Poem {
      night: @number,
      told: told.writing(),
      start: first_line,
      end: @cart.lines.size,
    })
  }

  used = 2 * said
  sentences = told.sentences()
  @cart.gather_all(:yours, sentences)

  reply.push(@tally("{used} used, {sentences.size} of yours picked up"))
  reply
}

// The terms that the claims use.

// He prints the one to four lines that he has just made, all from scraps that touch on the subject,
// or else the true reason why there's none. Then he counts the scraps used, picked up and left.
spec fn is_reply(reply: [Text], before: Cart, after: Cart, subject: Subject) -> Bool {
  said = after.lines.size - before.lines.size
  is_answer = if poet.has_nothing_relevant(before, subject) {
    said == 0 and reply.size == 2 and reply[0] == nothing_relevant
  } else if not poet.has_a_line(before, subject) {
    said == 0 and reply.size == 2 and reply[0] == nothing_joins
  } else {
    1 <= said <= 4
      and reply.size == said + 2
      and reply[said] == ""
      and every at in before.lines.size..after.lines.size {
        reply[at - before.lines.size] == show.numbered(at, after.lines[at])
          and poet.is_relevant(before, after.lines[at].head.scrap, subject)
          and poet.is_relevant(before, after.lines[at].tail.scrap, subject)
      }
  }

  is_answer
    and reply[reply.size - 1]
      == "(".bytes
        + signed_decimal(2 * said)
        + " used, "
        + signed_decimal(after.scraps.size - before.scraps.size)
        + " of yours picked up, "
        + signed_decimal(after.scraps.size - 2 * after.lines.size)
        + " in the cart)"
}
