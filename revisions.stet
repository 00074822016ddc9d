// The figures that a claim has had in the course of a check.

import ./claims { Figures }

// Its turn is how many records had been drawn, so that's the first turn that it's bet on.
pub data Revision { turn: Size, figures: Figures }

pub type Revisions { pub readonly planned: Figures, pub readonly made: List<Revision> }
  claim every later, revision in @made {
    every earlier in 0..later { @made[earlier].turn < revision.turn }
  }
  // Each one changes something, so one that was undone isn't among them.
  claim every at, revision in @made { revision.figures != figures_after(@planned, @made[..at]) }

pub fn Revisions.new(planned: Figures) -> Revisions { Revisions { planned, made: [] } }

pub fn Revisions.latest(self) -> Figures { figures_after(@planned, @made) }

// Only the last revision of a turn is kept, and only if the turn began with other figures.
pub fn Revisions.revise(edit self, turn: Size, figures: Figures) {
  proved require every revision in @made { revision.turn <= turn }

  claim identical(@planned, old @planned) and every revision in @made { revision.turn <= turn }
  claim every earlier in 0..turn { identical(@at(earlier), (old self).at(earlier)) }

  // Figures that differ only in the sign of a zero are equal, but not identical.
  claim identical(@latest(), figures) or @latest() == figures

  if @made.last()?.turn == turn { @made.pop() }
  if figures != @latest() { @made.push(Revision { turn, figures }) }
}

// The figures that the bets change to at this turn, if they do.
pub fn Revisions.at(self, turn: Int) -> Figures? {
  claim every revision in @made {
    if revision.turn == turn { identical(result, some(revision.figures)) }
  }

  claim if every revision in @made { revision.turn != turn } { result is none }

  next = try @from(turn).first()
  if next.turn == turn { next.figures } else { none }
}

// Those that are first bet on at this turn or later.
pub fn Revisions.from(self, turn: Int) -> [Revision] {
  @made[@made.partition_point(revision => revision.turn < turn)..]
}

fn figures_after(planned: Figures, made: [Revision]) -> Figures {
  made.last()?.figures else planned
}
