// What the knitter asks for.

// These are more than twice what the largest sweater takes in the finest yarn.
pub const max_stitches = 2000
pub const max_rounds = 500

pub type Stitches = Int where 1 <= it <= max_stitches
pub type Rounds = Int where 1 <= it <= max_rounds

pub data Request {
  chest: Stitches,
  neck: Stitches,
  depth: Rounds,
  max_run: Stitches,  // The most stitches of one color that may stand side by side.
} where neck <= chest
