// Floats at the center back, where a yarn is carried from one round of a band into a later one. A
// row that doesn't knit a yarn doesn't carry it either, so the yarn waits there for one that does.
import ./motif { Row, Yarn }

// The yarn to catch behind the first stitch of a row, if `below` are the band's earlier rows.
pub fn yarn_to_catch(below: [Row], row: Row, max_run: Int) -> Yarn? {
  // The first stitch ends its own yarn's float, which is then no longer than a run in one row.
  yarn = if row[0] is :main { Yarn.contrast } else { Yarn.main }
  before_first = try row.find(yarn)
  earlier = try below.last_where(other => other.has(yarn))
  last = earlier.find_last_where(stitch => stitch == yarn) else panic("that row has the yarn")
  after_last = earlier.size - 1 - last
  if after_last + before_first > max_run { yarn } else { none }
}
