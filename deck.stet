// Draws record numbers without replacement, in an order that anyone who has the seed can repeat.
//
// This is a Fisher-Yates shuffle that's done one step at a time. It stores only the places that a
// swap has changed, so its memory grows with the draws and not with the number of records.

import sha256

pub type Deck {
  pub readonly seed: Text,
  pub readonly size: Size,
  // The records that have been drawn, in order. They fill the first places of the shuffle.
  pub readonly drawn: List<Int>,
  // Where each of those is in `drawn`.
  turns: Map<Int, Int>,
  // The later places that no longer hold the record of their own number.
  moved: Map<Int, Int>,
  // The hash that decided each draw.
  pub readonly hashes: ProofOnly<List<[u8; 32]>>,
}
  claim @drawn.size <= @size
  // No record is drawn twice, and none is made up.
  claim every turn, record in @drawn { 0 <= record < @size and @turns.get(record) == turn }
  claim every record, turn in @turns { 0 <= turn < @drawn.size and @drawn[turn] == record }
  // The later places hold different records, none of which has been drawn.
  claim every place in @drawn.size..@size {
    0 <= record_at(@moved, place) < @size and not @turns.has(record_at(@moved, place))
  }
  claim every place in @drawn.size..@size {
    every other in @drawn.size..place { record_at(@moved, other) != record_at(@moved, place) }
  }
  // The draws follow the recipe in README.md, from the whole seed.
  claim @hashes.size == @drawn.size
  claim every turn, hash in @hashes { hash == sha256.sha256_of("{@seed},{turn}") }
  claim every turn, record in @drawn { record == shuffled(@size, @hashes, turn) }
  claim every place in @drawn.size..@size {
    record_at(@moved, place) == shuffled(@size, @hashes, place)
  }

// The record that's at a place, after one step of a plain shuffle for each hash.
pub spec fn shuffled(size: Int, hashes: [[u8; 32]], place: Int) -> Int {
  if not (0 < hashes.size <= size) { return place }
  turn = hashes.size - 1
  other = turn + big_endian(hashes[turn]) % (size - turn)
  came_from = if place == turn { other } else if place == other { turn } else { place }
  shuffled(size, hashes[..turn], came_from)
}

pub fn Deck.new(size: Size, seed: Str) -> Deck {
  claim result.size == size and result.seed == seed and result.drawn.is_empty()

  Deck { seed, size, drawn: [], turns: Map(), moved: Map(), hashes: proof_only([]) }
}

pub fn Deck.draw(edit self) -> Int {
  require @drawn.size < @size

  claim 0 <= result < @size and not (old @drawn).has(result)
  claim @drawn == old @drawn + [result] and @size == old @size and @seed == old @seed

  // Published checks are repeated from their seeds, so the recipe must never change.
  turn = @drawn.size
  hash = sha256.sha256("{@seed},{turn}")
  place = turn + pick(hash, @size - turn)
  record = record_at(@moved, place)
  @moved[place] = record_at(@moved, turn)
  _ = @moved.swap_remove(turn)
  @turns[record] = turn
  @drawn.push(record)
  @hashes = proof_only(@hashes + [hash])
  record
}

// The next hash has as many remainders as there are records left, and each of those records is
// drawn by exactly one of them. So if the remainders are equally likely, the records are too.
pub proof fn each_record_has_one_chance(deck: Deck, record: Int) {
  require 0 <= record < deck.size, not deck.drawn.has(record)

  spec turn = deck.drawn.size
  spec remainder = place_of(deck.size, deck.hashes, record) - turn

  claim 0 <= remainder < deck.size - turn
  claim every hash: [u8; 32] {
    (shuffled(deck.size, deck.hashes + [hash], turn) == record)
      == (big_endian(hash) % (deck.size - turn) == remainder)
  }
}

// Where `shuffled` has put a record.
spec fn place_of(size: Int, hashes: [[u8; 32]], record: Int) -> Int {
  claim shuffled(size, hashes, result) == record
  claim if 0 <= record < size { 0 <= result < size }

  if not (0 < hashes.size <= size) { return record }
  turn = hashes.size - 1
  other = turn + big_endian(hashes[turn]) % (size - turn)
  place = place_of(size, hashes[..turn], record)
  if place == turn { other } else if place == other { turn } else { place }
}

// Returns how many records were drawn before this one, or none if it hasn't been drawn.
pub fn Deck.turn_of(self, record: Int) -> Int? {
  claim (result is not none) == @drawn.has(record)
  claim if result is some(turn) { 0 <= turn < @drawn.size and @drawn[turn] == record }

  @turns.get(record)
}

fn record_at(moved: Map<Int, Int>, place: Int) -> Int { moved.get(place) else place }

// All 256 bits are used, so that no choice is measurably likelier than another.
fn pick(hash: [u8; 32], choices: Size) -> Int {
  require choices >= 1

  claim 0 <= result < choices and result == big_endian(hash) % choices

  var rest: i128 = 0
  for word in 0..4 {
    invariant rest == big_endian(hash[..8 * word]) % choices

    at = 8 * word
    rest = (rest * (1 << 64) + hash.load_be64(at)) % choices
  }

  Int(rest)
}
