// The running statistics that the forecast reads, so that asking takes no pass over the findings.
// No score or standing depends on them.

import ../claims { Target }
import ../handicap { Par }
import ./agreement { Agreement }
import ./stats { TrimmableStats }

pub type Observed {
  // The values that have been scored, on a Shape's scale.
  pub readonly values: TrimmableStats,
  // This is none unless a list is being bet on.
  pub readonly agreement: Agreement?,
}

pub fn Observed.new(target: Target, par: Par?) -> Observed {
  Observed { values: TrimmableStats.empty(), agreement: par.map(level => Agreement(target, level)) }
}

// Takes in the next record to be scored, which has earned these points, and has those on file.
pub inline fn Observed.add(edit self, points: i128, on_file: i128, span: i128) {
  require 0 <= points, 0 <= on_file

  @values.add(F64(points) / F64(span))
  if edit @agreement is some(so_far) { so_far.add(points, on_file, span) }
}
