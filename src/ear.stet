// The sweeper's ear: finds the lines that some scraps could make, and ranks them by how they sound.
// It only proposes. The cart decides whether a line may be said.
import ./cart { Cart, Line, Piece, shortest_piece, stretch_across, stretch_at }
import ./english
import ./grammar { WordClass, Pause, Place }
import ./subject { Subject, Touch }
import ./text { Word }

const longest_piece = 9

// For each shared word, he tries this many heads with this many tails, and proposes a few of the
// pairs. That keeps the work in proportion to the size of the cart.
const halves_per_word = 12
const proposals_per_word = 4

// A line that scores less than this is likely to be garbled, or beside the point.
pub const good_score = 14

// A possible head or tail, and the surroundings of the word that it would be joined on.
data Half { scrap: Size, start: Size, end: Size, score: Int, touch: Touch, joint: Joint }
data Joint { place: Place, before: WordClass?, after: WordClass? }
data Halves { heads: Shortlist = Shortlist {}, tails: Shortlist = Shortlist {} }

// The best halves may all meet in three words that he has said. So he keeps spares from among the
// rest, each with a different word beside the shared one.
data Shortlist { best: List<Half> = [], spares: List<Half> = [] }

pub type Proposal { head: Half, tail: Half, pub readonly score: Int }

pub fn Proposal.line(self, cart: Cart) -> Line {
  Line { head: @head.piece(cart), tail: @tail.piece(cart) }
}

fn Proposal.is_join_said(self, cart: Cart) -> Bool {
  cart.has_said(stretch_across(@head.words(cart), @tail.words(cart)))
}

fn Half.words(self, cart: Cart) -> [Word] { cart.scraps[@scrap].passage.words[@start..@end] }

fn Half.piece(self, cart: Cart) -> Piece {
  Piece { scrap: @scrap, start: @start, words: @words(cart) }
}

// Returns lines that could follow `poem`, made from these scraps, with the best first.
pub fn propose(cart: Cart, scraps: [Size], subject: Subject, poem: [Line]) -> List<Proposal> {
  var by_word = Map<Text, Halves>()
  for scrap in scraps {
    reading = Reading.of(cart, scrap, subject)
    for at, word in cart.scraps[scrap].passage.words {
      edit halves = by_word.get_or_insert(word.key, Halves {})
      if reading.best_head(at) is some(head) {
        halves.heads.offer(head, half => half.words(cart).last_items(2)[0].key)
      }

      if reading.best_tail(at) is some(tail) {
        halves.tails.offer(tail, half => half.words(cart)[1].key)
      }
    }
  }

  var proposals = List<Proposal>()
  for _, halves in by_word { proposals.append(best_pairs(cart, halves, poem)) }

  proposals.sorted_by(proposal => -proposal.score)
}

fn Shortlist.offer(edit self, half: Half, word_beside: fn(Half) -> Str) {
  dropped = keep_best(edit @best, half, other => other.scrap == half.scrap) else return
  _ = keep_best(edit @spares, dropped, other => word_beside(other) == word_beside(dropped))
}

// Keeps the best few, with no two that are rivals. Returns the half that lost its place, or got
// none.
fn keep_best(edit halves: List<Half>, half: Half, is_rival: fn(Half) -> Bool) -> Half? {
  if halves.get(halves_per_word - 1) is some(worst) and worst.score >= half.score { return half }

  place = halves.partition_point(other => other.score >= half.score)
  if halves[..place].any(is_rival) { return half }

  dropped = halves.find_where(is_rival).map(rival => halves.remove(rival))
  halves.insert(place, half)
  if halves.size > halves_per_word { halves.pop() } else { dropped }
}

fn best_pairs(cart: Cart, halves: Halves, poem: [Line]) -> List<Proposal> {
  (heads, tails) = (halves.heads, halves.tails)
  var pairs = ranked_pairs(cart, heads.best, tails.best, poem)
  if pairs.first_items(proposals_per_word).any(pair => pair.is_join_said(cart)) {
    pairs = ranked_pairs(cart, heads.best + heads.spares, tails.best + tails.spares, poem)
    pairs.retain(pair => not pair.is_join_said(cart))
  }

  pairs.truncate(proposals_per_word)
  pairs
}

fn ranked_pairs(cart: Cart, heads: [Half], tails: [Half], poem: [Line]) -> List<Proposal> {
  var pairs = List<Proposal>()
  for head in heads {
    for tail in tails {
      if head.scrap == tail.scrap { continue }

      score = head.score
        + tail.score
        + join_score(head.joint, tail.joint)
        + line_score(cart, head, tail)
        + variety_score(head.words(cart), tail.words(cart), poem)
      pairs.push(Proposal { head, tail, score })
    }
  }

  pairs.sort_by(pair => -pair.score)
  pairs
}

// What he notices about each word of one scrap.
data Reading {
  scrap: Size,
  places: List<Place>,
  touches: List<Touch>,
  is_said: List<Bool>,  // for the stretch that starts at each word
}

fn Reading.of(cart: Cart, scrap: Size, subject: Subject) -> Reading {
  words = cart.scraps[scrap].passage.words
  Reading {
    scrap,
    places: grammar.places(words),
    touches: words.map(word => subject.touch(word)),
    is_said: List.filled_by(max(words.size - 2, 0), at => cart.has_said(stretch_at(words, at))),
  }
}

fn Reading.best_head(self, joint: Size) -> Half? {
  var best: Half? = none
  for size in shortest_piece..=min(longest_piece, joint + 1) {
    start = joint + 1 - size
    if @is_said[start] { break }

    half = @half(start, joint + 1, joint, @start_score(start))
    if best is not some(other) or half.score > other.score { best = half }
  }

  best
}

fn Reading.best_tail(self, joint: Size) -> Half? {
  var best: Half? = none
  for end in joint + shortest_piece..=min(joint + longest_piece, @places.size) {
    if @is_said[end - shortest_piece] { break }

    half = @half(joint, end, joint, @end_score(end))
    if best is not some(other) or half.score > other.score { best = half }
  }

  best
}

fn Reading.half(self, start: Size, end: Size, joint: Size, edge_score: Int) -> Half {
  touch = @touches[start..end].max_by(touch => touch_score(touch)) else panic("a piece has words")
  pauses = @places[start..end - 1].sum(place => crossing_score(place.pause))
  score = edge_score + touch_score(touch) + pauses
  around = Joint { place: @places[joint], before: @class_before(joint), after: @class_after(joint) }
  Half { scrap: @scrap, start, end, score, touch, joint: around }
}

fn Reading.class_before(self, at: Size) -> WordClass? {
  if at > 0 and @places[at - 1].pause == :no_pause { @places[at - 1].class } else { none }
}

fn Reading.class_after(self, at: Size) -> WordClass? {
  if @places[at].pause == :no_pause { @places.get(at + 1)?.class } else { none }
}

fn Reading.start_score(self, start: Size) -> Int {
  starts_well(@class_before(start), @places[start].class)
}

fn Reading.end_score(self, end: Size) -> Int {
  last = @places[end - 1]
  if last.pause != :no_pause { return 4 }
  if last.is_before_verb { return -8 }

  ends_well(last.class, @class_after(end - 1))
}

table starts_well(before: WordClass?, first: WordClass) -> Int {
  none                  | _                   => 4
  _                     | :small(:doer)       => 2
  some(:small(:opener)) | _                   => 1
  _                     | :small(:determiner) => -4
  _                     | _                   => -8
}

table ends_well(last: WordClass, after: WordClass?) -> Int {
  :noun | some(:small(:conjunction | :opener)) => 2
  :noun | some(:small(:preposition))           => 0
  _     | _                                    => -8
}

table touch_score(touch: Touch) -> Int {
  :unrelated => 0
  :related   => 3
  :named     => 6
}

table crossing_score(pause: Pause) -> Int {
  :no_pause  => 0
  :breath    => -7
  :full_stop => -8
}

// A turn is smooth when the shared word was doing the same job in both scraps.
fn join_score(head: Joint, tail: Joint) -> Int {
  var score = 0
  if head.place.class != tail.place.class { score -= 6 }
  if head.place.is_before_verb != tail.place.is_before_verb { score -= 8 }
  if head.before == tail.before {
    score += 1
  } else if head.place.class is :small(_) {
    score -= 2  // A small word leans on the word before it.
  }

  if head.after == tail.after { score += 1 }
  if head.leads_to_verb() != tail.leads_to_verb() { score -= 6 }
  if head.place.class == :noun { score += 3 }  // It's a better surprise than a turn on "the".

  score
}

fn Joint.leads_to_verb(self) -> Bool { @after is some(:verb | :small(:helper | :doer)) }

fn line_score(cart: Cart, head: Half, tail: Half) -> Int {
  size = head.end - head.start + tail.end - tail.start - 1
  var score = -max(size - 12, 0) - max(7 - size, 0)
  if head.touch == :unrelated and tail.touch == :unrelated { score -= 10 }
  if goes_straight_on(cart, head, tail) { score -= 12 }
  if cart.scraps[head.scrap].source != cart.scraps[tail.scrap].source { score += 1 }

  score
}

// Returns true if the head's own scrap continues as the tail does, so nobody would hear the turn.
fn goes_straight_on(cart: Cart, head: Half, tail: Half) -> Bool {
  onward = cart.scraps[head.scrap].passage.words[head.end - 1..]
  onward.size >= shortest_piece and stretch_at(onward, 0) == stretch_at(tail.words(cart), 0)
}

// Marks a line down for saying a word twice, or for starting or turning as an earlier line did.
fn variety_score(head: [Word], tail: [Word], poem: [Line]) -> Int {
  var score = 0
  for word in tail[1..] {
    if head.any(other => other.key == word.key) {
      score -= if english.is_telling(word.key) { 6 } else { 1 }
    }
  }

  for line in poem {
    if line.head.words[0].key == head[0].key { score -= 1 }
    if line.tail.words[0].key == tail[0].key { score -= 2 }
  }

  score
}
