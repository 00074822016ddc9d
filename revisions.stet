// The revisions that a claim has had since the first draw. The figures that it began with are in
// its Target, so the calls that need those are given them as `planned`.

import ./claims { Figures }

// Its turn is how many records had been drawn, so that's the first turn that it's bet on.
pub data Revision { turn: Size, figures: Figures }

pub type Revisions { pub readonly made: List<Revision> }
  claim every later, revision in @made {
    every earlier in 0..later { @made[earlier].turn < revision.turn }
  }

pub fn Revisions.empty() -> Revisions { Revisions { made: [] } }

pub fn Revisions.latest(self, planned: Figures) -> Figures { figures_after(planned, @made) }

// Whether each one changes something, so that one which was undone isn't among them.
pub spec fn Revisions.all_change(self, planned: Figures) -> Bool {
  every at, revision in @made { revision.figures != figures_after(planned, @made[..at]) }
}

// Only the last revision of a turn is kept, and only if the turn began with other figures.
pub fn Revisions.revise(edit self, turn: Size, figures: Figures, planned: Figures) {
  proved require @all_change(planned) and every revision in @made { revision.turn <= turn }

  claim @all_change(planned) and every revision in @made { revision.turn <= turn }
  claim every earlier in 0..turn { identical(@at(earlier), (old self).at(earlier)) }

  // Figures that differ only in the sign of a zero are equal, but not identical.
  claim identical(@latest(planned), figures) or @latest(planned) == figures

  if @made.last()?.turn == turn { @made.pop() }
  if figures != @latest(planned) { @made.push(Revision { turn, figures }) }
}

// The figures that the bets change to at this turn, if they do.
pub fn Revisions.at(self, turn: Int) -> Figures? {
  claim every revision in @made {
    if revision.turn == turn { identical(result, some(revision.figures)) }
  }

  claim if every revision in @made { revision.turn != turn } { result is none }

  next = try @from(turn).first()
  if next.turn == turn { next.figures } else { none }
}

// Those that are first bet on at this turn or later.
pub fn Revisions.from(self, turn: Int) -> [Revision] {
  @made[@made.partition_point(revision => revision.turn < turn)..]
}

fn figures_after(planned: Figures, made: [Revision]) -> Figures {
  made.last()?.figures else planned
}
