// The two ways in which the findings are read. The forecast takes the likely one, and a full count
// is only advised if the hopeful one calls for it too.

// The list or the report is believed until the findings are this many standard errors from it.
const errors_to_doubt = 2.5

// Sampling isn't given up while the findings are within this many of a figure that would justify
// it.
const errors_to_give_up = 3.0

// A lone mismatch is taken to be the only one, even on the likely reading.
const lone_mismatch = 1.0

// It takes this many mismatches in one direction to be `errors_to_give_up` from a list.
const most_bad_luck = errors_to_give_up * errors_to_give_up

// How far luck is taken to move the findings' mean, and how many of the worst mismatches with a
// list are put down to bad luck.
pub table Stance | standard_errors: F64 | unlucky_mismatches: F64 {
  likely         | errors_to_doubt      | lone_mismatch
  hopeful        | errors_to_give_up    | most_bad_luck
}
