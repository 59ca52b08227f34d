// The cart: every scrap of every night, and every line that was made of them. A line is only ever
// said through `Cart.recite`, so the rules here hold however it was chosen.
import ./text { Passage, Word }

pub type Source = shopping_list | flyer | love_note | pasted | yours | page(file_name: Text)

pub fn Source.description(self) -> Text {
  match self {
    :shopping_list => "a shopping list"
    :flyer => "a flyer"
    :love_note => "a torn love note"
    :pasted => "something you pasted in"
    :yours => "something you said"
    :page(file_name) => "a page of {file_name}"
  }
}

pub data Scrap { source: Source, passage: Passage }

// Some words, and where they're said to come from: a scrap's position in the cart, and the position
// of the first word in that scrap.
pub data Piece { scrap: Size, start: Size, words: List<Word> }

// The head's last word is the tail's first. It's cut from both scraps, and said once.
pub data Line { head: Piece, tail: Piece }

// The keys of three words in a row of a line, inside a piece or across the join. No piece is
// shorter, so no piece can be said twice.
pub data Stretch { first: Text, second: Text, third: Text }
pub const shortest_piece = 3

pub type Cart {
  // A used scrap stays in this list, so that its line can still be unpicked.
  pub readonly scraps: List<Scrap> = [],
  pub readonly lines: List<Line> = [],
  used: Set<Size> = Set(),
  said: Set<Stretch> = Set(),
  said_as_reread: Set<Stretch> = Set(),
}
  // Every piece is an unbroken run of words from a real scrap.
  claim every line in @lines {
    is_cut_from(@scraps, line.head) and is_cut_from(@scraps, line.tail)
  }
  // Every line turns from one scrap into another, on a word that both contain.
  claim every line in @lines { turns_on_shared_word(line) }
  // No scrap and no stretch of text is used twice, in one line or in two.
  claim every line in @lines { not repeats_itself(line) }
  claim every later in 0..@lines.size, earlier in 0..later {
    have_nothing_in_common(@lines[earlier], @lines[later])
  }
  // `used` and `said` record just what's in the lines.
  claim every line in @lines { @used.has(line.head.scrap) and @used.has(line.tail.scrap) }
  claim every scrap in @used {
    any line in @lines { draws_on(line, scrap) }
  }
  claim @used.size == 2 * @lines.size
  claim every line in @lines {
    every stretch in stretches_in(line) { @said.has(stretch) }
  }
  claim every stretch in @said {
    any line in @lines { stretches_in(line).has(stretch) }
  }
  // `said_as_reread` has the stretches of the lines whose words change when he rereads them.
  claim every stretch: Stretch {
    @said_as_reread.has(stretch) == is_reread_in(@lines, stretch)
  }

pub fn Cart.new() -> Cart { Cart {} }

// Rebuilds a cart, checking each line against those before it. Returns none if one breaks a rule.
//
// Unlike `recite`, it doesn't ask `repeats_reread_line`. An earlier program could say such a line,
// since it didn't reread, and its cart still has to open.
pub fn Cart.restore(take scraps: List<Scrap>, lines: [Line]) -> Cart? {
  claim if result is some(cart) { cart.scraps == old scraps and cart.lines == lines }
  claim (result is not none)
    == every at, line in lines { keeps_the_rules(old scraps, lines[..at], line) }

  var cart = Cart { scraps }
  for at, line in lines {
    invariant cart.scraps == old scraps and cart.lines == lines[..at]

    if not cart.can_record(line) { return none }

    cart.record(line)
  }

  cart
}

// Returns true if the scrap is still in the cart.
pub fn Cart.holds(self, scrap: Size) -> Bool {
  claim result == (scrap < @scraps.size and is_unused(@lines, scrap))

  scrap < @scraps.size and not @used.has(scrap)
}

pub fn Cart.remaining(self) -> Int {
  claim result == range_list(0, @scraps.size).count(scrap => is_unused(@lines, scrap))
  claim result == @scraps.size - 2 * @lines.size

  proof count_unused(@lines, @scraps.size)
  @scraps.size - @used.size
}

pub fn Cart.has_said(self, stretch: Stretch) -> Bool {
  claim result
    == (is_reread_in(@lines, stretch) or any line in @lines { stretches_in(line).has(stretch) })

  @said.has(stretch) or @said_as_reread.has(stretch)
}

pub fn Cart.gather(edit self, take scrap: Scrap) {
  claim @scraps == old @scraps + [old scrap] and @lines == old @lines
  claim @holds(old @scraps.size)

  @scraps.push(scrap)
}

pub fn Cart.gather_all(edit self, source: Source, take passages: List<Passage>) {
  claim has_fallen_in(old self, self, source, old passages) and @lines == old @lines

  for passage in take passages { @gather(Scrap { source, passage }) }
}

// Respells a word in the scraps that you said or pasted, and returns the positions of those that
// had it. A used scrap is left alone, or its line would no longer unpick as it did.
pub fn Cart.fix(edit self, wrong: Word, right: Word) -> List<Size> {
  claim result == to_fix(old self, wrong)
  claim is_fixed(old self, self, wrong, right)

  var fixed = List<Size>()
  for at in 0..@scraps.size {
    invariant fixed == range_list(0, at).filter(scrap => needs_fix(old self, scrap, wrong))
    invariant @scraps.size == old @scraps.size
    invariant every later in at..@scraps.size { @scraps[later] == (old @scraps)[later] }
    invariant every done in 0..at { is_fixed_at(done, old self, @scraps[done], wrong, right) }

    if @used.has(at) or @scraps[at].source is not :pasted | :yours { continue }

    if @scraps[at].passage.words.any(word => word.key == wrong.key) {
      @scraps[at].passage.respell(wrong, right)
      fixed.push(at)
    }
  }

  fixed
}

// Rereads the unused scraps, and returns the positions of those whose words changed. A used scrap
// is left alone, or its line would no longer unpick as it did.
pub fn Cart.reread_unused(edit self) -> List<Size> {
  claim @lines == old @lines and @scraps.size == old @scraps.size
  claim every at, was in old @scraps { is_reread_if_unused(@lines, at, was, @scraps[at]) }
  claim every at, was in old @scraps { @scraps[at] == was or result.has(at) }

  var changed = List<Size>()
  for at in 0..@scraps.size {
    invariant @scraps.size == old @scraps.size

    if not @used.has(at) and @scraps[at].passage.reread() is some(passage) {
      @scraps[at].passage = passage
      changed.push(at)
    }
  }

  changed
}

// Adds the line to the cart's, and takes its scraps out of the cart. Returns false, and changes
// nothing, if the line would break a rule.
pub fn Cart.recite(edit self, line: Line) -> Bool {
  claim result == (old self).allows(line)
  claim @lines == if result { old @lines + [line] } else { old @lines }
  claim @scraps == old @scraps

  if not @can_record(line) or @repeats_reread_line(line) { return false }

  @record(line)
  true
}

// The check for every line, new or restored. It takes earlier lines' words as they were saved.
fn Cart.can_record(self, line: Line) -> Bool {
  claim result == keeps_the_rules(@scraps, @lines, line)

  if not @can_cut(line.head) or not @can_cut(line.tail) or not line.is_joined() { return false }

  stretches = line.stretches()
  not has_repeat(stretches) and not stretches.any(stretch => @said.has(stretch))
}

// The further check for a new line. It takes earlier lines' words as he rereads them.
fn Cart.repeats_reread_line(self, line: Line) -> Bool {
  line.stretches().any(stretch => @said_as_reread.has(stretch))
}

fn Cart.record(edit self, line: Line) {
  proved require keeps_the_rules(@scraps, @lines, line)
  claim @lines == old @lines + [line] and @scraps == old @scraps

  @lines.push(line)
  @used.add(line.head.scrap)
  @used.add(line.tail.scrap)
  @said.extend(line.stretches())
  @said_as_reread.extend(line.reread_stretches())
}

fn Cart.can_cut(self, piece: Piece) -> Bool {
  claim result == (is_cut_from(@scraps, piece) and not @used.has(piece.scrap))

  if not @holds(piece.scrap) or piece.words.size < shortest_piece { return false }

  words = @scraps[piece.scrap].passage.words
  end = piece.start + piece.words.size
  end <= words.size and words[piece.start..end] == piece.words
}

fn Line.is_joined(self) -> Bool {
  claim result == turns_on_shared_word(self)

  last = @head.words.last() else return false
  first = @tail.words.first() else return false
  @head.scrap != @tail.scrap and last.key == first.key
}

// Returns the words as they're said. The shared one has the head's spelling and the tail's
// punctuation.
pub fn Line.words(self) -> List<Word> {
  require @is_joined(), @tail.words.size > 1
  claim result.map(word => word.key) == (@head.words + @tail.words[1..]).map(word => word.key)
  claim text.quoted(result, " ") == @spoken()

  shared_at = @head.words.size - 1
  shared_word = Word { ..@head.words[shared_at], gap: @tail.words[0].gap }
  spec (before, after) = (@head.words[..shared_at], @tail.words[1..@tail.words.size - 1])
  prove (before + [shared_word] + @tail.words[1..])[..before.size + 1 + after.size]
    == before + [shared_word] + after
  @head.words[..shared_at] + [shared_word] + @tail.words[1..]
}

pub fn stretch_at(words: [Word], at: Size) -> Stretch {
  Stretch { first: words[at].key, second: words[at + 1].key, third: words[at + 2].key }
}

// The word before the join, the shared word, and the word after it.
pub fn stretch_across(head: [Word], tail: [Word]) -> Stretch {
  Stretch { first: head[head.size - 2].key, second: tail[0].key, third: tail[1].key }
}

fn Line.stretches(self) -> List<Stretch> {
  require @is_joined(), @tail.words.size >= shortest_piece
  claim result == stretches_in(self)

  words = @words()
  List.filled_by(words.size - 2, at => stretch_at(words, at))
}

// A line of an older cart may have "50%" as the word "50". What you heard of it counts as said too.
fn Line.reread_stretches(self) -> List<Stretch> {
  require @is_joined(), @tail.words.size >= shortest_piece

  var spoken = Passage { opening: "", words: @words() }
  spoken.words[spoken.words.size - 1].gap = ""
  heard = spoken.reread() else return []
  List.filled_by(max(heard.words.size - 2, 0), at => stretch_at(heard.words, at))
}

fn has_repeat(stretches: [Stretch]) -> Bool {
  claim result == any later in 0..stretches.size, earlier in 0..later {
    stretches[earlier] == stretches[later]
  }

  for at, stretch in stretches {
    if stretches[..at].has(stretch) { return true }
  }

  false
}

// Each line takes two more scraps out of the count.
proof fn count_unused(lines: [Line], scraps: Int) {
  require scraps >= 0
  require every line in lines {
    line.head.scrap < scraps and line.tail.scrap < scraps and line.head.scrap != line.tail.scrap
  }

  require every later in 0..lines.size, earlier in 0..later {
    not draws_on(lines[earlier], lines[later].head.scrap)
      and not draws_on(lines[earlier], lines[later].tail.scrap)
  }

  claim range_list(0, scraps).count(scrap => is_unused(lines, scrap)) == scraps - 2 * lines.size

  if lines.last() is some(last) {
    spec earlier = lines[..lines.size - 1]
    count_unused(earlier, scraps)

    prove every end in 0..=scraps {
      range_list(0, end).count(scrap => is_unused(lines, scrap))
        == range_list(0, end).count(scrap => is_unused(earlier, scrap))
          - (if last.head.scrap < end { 1 } else { 0 })
          - (if last.tail.scrap < end { 1 } else { 0 })
    }
  }
}

// If you hear the same three words in a row at two places on a cart, they're the same place.
pub proof fn Cart.never_repeats_a_phrase(
  self,
  line: Size,
  at: Size,
  other_line: Size,
  other_at: Size,
) {
  require line < @lines.size, other_line < @lines.size

  spec (words, other_words) = (@lines[line].words(), @lines[other_line].words())
  claim if at + 3 <= words.size
      and other_at + 3 <= other_words.size
      and words[at].key == other_words[other_at].key
      and words[at + 1].key == other_words[other_at + 1].key
      and words[at + 2].key == other_words[other_at + 2].key {
    line == other_line and at == other_at
  }

  if at + 3 <= words.size and other_at + 3 <= other_words.size {
    prove stretches_in(@lines[line])[at] == stretch_at(words, at)
    prove stretches_in(@lines[other_line])[other_at] == stretch_at(other_words, other_at)
  }
}

// He never says the same words in two lines of a cart, wherever their joins fall.
pub proof fn Cart.never_repeats_a_line(self, earlier: Size, later: Size) {
  require earlier < later < @lines.size
  claim @lines[earlier].words().map(word => word.key) != @lines[later].words().map(word => word.key)

  prove stretches_in(@lines[earlier])[0] == stretch_at(@lines[earlier].words(), 0)
  prove stretches_in(@lines[later])[0] == stretch_at(@lines[later].words(), 0)
}

// In a line that the cart allows, the stretches before, across and after the join are unsaid and
// different.
pub proof fn Cart.join_is_unsaid(self, line: Line) {
  require @allows(line)

  spec (head, tail) = (line.head.words, line.tail.words)
  spec (before, after) = (stretch_at(head, head.size - 3), stretch_at(tail, 0))
  spec across = stretch_across(head, tail)
  claim head.size >= 3 and tail.size >= 3
  claim not @has_said(before) and not @has_said(across) and not @has_said(after)
  claim before != across and across != after and before != after

  prove stretches_in(line)[head.size - 3] == before
  prove stretches_in(line)[head.size - 2] == across
  prove stretches_in(line)[head.size - 1] == after
}

// The rules, as the claims state them.

pub spec fn Cart.allows(self, line: Line) -> Bool {
  keeps_the_rules(@scraps, @lines, line)
    and every stretch in stretches_in(line) { not is_reread_in(@lines, stretch) }
}

spec fn is_reread_in(lines: [Line], stretch: Stretch) -> Bool {
  any line in lines { line.reread_stretches().has(stretch) }
}

// The cart has gained a scrap for each passage, and no others, and all of them are still unused.
pub spec fn has_fallen_in(before: Cart, after: Cart, source: Source, passages: [Passage]) -> Bool {
  after.scraps == before.scraps + passages.map(passage => Scrap { source, passage })
    and every scrap in before.scraps.size..after.scraps.size { is_unused(after.lines, scrap) }
}

// You said or pasted the scrap, and no line has used it.
pub spec fn Cart.may_fix(self, scrap: Int) -> Bool {
  0 <= scrap < @scraps.size
    and @scraps[scrap].source is :pasted | :yours
    and is_unused(@lines, scrap)
}

pub spec fn to_fix(cart: Cart, wrong: Word) -> [Int] {
  range_list(0, cart.scraps.size).filter(scrap => needs_fix(cart, scrap, wrong))
}

spec fn needs_fix(cart: Cart, scrap: Int, wrong: Word) -> Bool {
  cart.may_fix(scrap) and any word in cart.scraps[scrap].passage.words { word.key == wrong.key }
}

// The word is respelled in each scrap that needed it, and nothing else has changed.
pub spec fn is_fixed(before: Cart, after: Cart, wrong: Word, right: Word) -> Bool {
  after.lines == before.lines
    and after.scraps.size == before.scraps.size
    and every at, scrap in after.scraps { is_fixed_at(at, before, scrap, wrong, right) }
}

spec fn is_fixed_at(at: Int, before: Cart, now: Scrap, wrong: Word, right: Word) -> Bool {
  was = before.scraps.get(at) else return false
  if not needs_fix(before, at, wrong) { return now == was }

  now.source == was.source and text.is_respelled(was.passage, now.passage, wrong, right)
}

// An unused scrap is as he'd read it now, with its old source and text. A used one hasn't changed.
pub spec fn is_reread_if_unused(lines: [Line], at: Int, was: Scrap, now: Scrap) -> Bool {
  if not is_unused(lines, at) { return now == was }

  now.source == was.source
    and text.as_written(now.passage) == text.as_written(was.passage)
    and now.passage == (was.passage.reread() else was.passage)
}

// The whole head, and then the tail from just after its first word, which the head has ended on.
pub spec fn Line.spoken(self) -> [u8] {
  first = @tail.words.first() else return []
  text.quoted(@head.words, " ")
    + first.gap.bytes.replace("\n", " ")
    + text.quoted(@tail.words[1..], " ")
}

pub spec fn keeps_the_rules(scraps: [Scrap], earlier_lines: [Line], line: Line) -> Bool {
  is_cut_from(scraps, line.head)
    and is_cut_from(scraps, line.tail)
    and turns_on_shared_word(line)
    and not repeats_itself(line)
    and every earlier in earlier_lines { have_nothing_in_common(earlier, line) }
}

spec fn is_cut_from(scraps: [Scrap], piece: Piece) -> Bool {
  end = piece.start + piece.words.size
  piece.words.size >= 3
    and piece.scrap < scraps.size
    and end <= scraps[piece.scrap].passage.words.size
    and scraps[piece.scrap].passage.words[piece.start..end] == piece.words
}

spec fn turns_on_shared_word(line: Line) -> Bool {
  line.head.scrap != line.tail.scrap
    and line.head.words.last() is some(last)
    and line.tail.words.first() is some(first)
    and last.key == first.key
}

spec fn repeats_itself(line: Line) -> Bool {
  stretches = stretches_in(line)
  any later in 0..stretches.size, earlier in 0..later { stretches[earlier] == stretches[later] }
}

spec fn have_nothing_in_common(earlier: Line, later: Line) -> Bool {
  not draws_on(earlier, later.head.scrap)
    and not draws_on(earlier, later.tail.scrap)
    and every stretch in stretches_in(later) { not stretches_in(earlier).has(stretch) }
}

pub spec fn is_unused(lines: [Line], scrap: Int) -> Bool {
  not any line in lines { draws_on(line, scrap) }
}

pub spec fn draws_on(line: Line, scrap: Int) -> Bool {
  line.head.scrap == scrap or line.tail.scrap == scrap
}

spec fn stretches_in(line: Line) -> [Stretch] {
  if line.tail.words.is_empty() { return [] }

  stretches_of(line.head.words + line.tail.words[1..])
}

spec fn stretches_of(words: [Word]) -> [Stretch] {
  range_list(0, words.size - 2).map(at => {
    Stretch { first: words[at].key, second: words[at + 1].key, third: words[at + 2].key }
  })
}
