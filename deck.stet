// Draws record numbers without replacement, in an order that anyone who has the seed can repeat.
//
// This is a Fisher-Yates shuffle that's done one step at a time. It stores only the places that a
// swap has changed, so its memory grows with the draws and not with the number of records.

import sha256

pub type Deck {
  seed: Text,
  pub readonly size: Size,
  // The records that have been drawn, in order. They fill the first places of the shuffle.
  pub readonly drawn: List<Int>,
  // Where each of those is in `drawn`.
  turns: Map<Int, Int>,
  // The later places that no longer hold the record of their own number.
  moved: Map<Int, Int>,
}
  claim @drawn.size <= @size
  // No record is drawn twice, and none is made up.
  claim every turn, record in @drawn { 0 <= record < @size and @turns.get(record) == turn }
  claim every record, turn in @turns { 0 <= turn < @drawn.size and @drawn[turn] == record }
  // The later places hold different records, none of which has been drawn.
  claim every place in @drawn.size..@size {
    0 <= record_at(@moved, place) < @size and not @turns.has(record_at(@moved, place))
  }
  claim every place in @drawn.size..@size {
    every other in @drawn.size..place { record_at(@moved, other) != record_at(@moved, place) }
  }

pub fn Deck.new(size: Size, seed: Str) -> Deck {
  claim result.size == size and result.drawn.is_empty()

  Deck { seed, size, drawn: [], turns: Map(), moved: Map() }
}

pub fn Deck.draw(edit self) -> Int {
  require @drawn.size < @size

  claim 0 <= result < @size and not (old @drawn).has(result)
  claim @drawn == old @drawn + [result] and @size == old @size

  turn = @drawn.size
  place = turn + pick(@seed, turn, @size - turn)
  record = record_at(@moved, place)
  @moved[place] = record_at(@moved, turn)
  _ = @moved.swap_remove(turn)
  @turns[record] = turn
  @drawn.push(record)
  record
}

// Returns how many records were drawn before this one, or none if it hasn't been drawn.
pub fn Deck.turn_of(self, record: Int) -> Int? {
  claim (result is not none) == @drawn.has(record)
  claim if result is some(turn) { 0 <= turn < @drawn.size and @drawn[turn] == record }

  @turns.get(record)
}

fn record_at(moved: Map<Int, Int>, place: Int) -> Int { moved.get(place) else place }

// Returns the SHA-256 of "seed,turn", as a big-endian number, modulo `choices`. All 256 bits are
// used, so that no choice is measurably likelier than another. Published checks are repeated from
// their seeds, so this must never change.
fn pick(seed: Str, turn: Int, choices: Size) -> Int {
  require choices >= 1

  claim 0 <= result < choices

  digest = sha256.sha256("{seed},{turn}")
  var rest: i128 = 0
  for at in 0..32 by 8 { rest = (rest * (1 << 64) + digest.load_be64(at)) % choices }

  Int(rest)
}
