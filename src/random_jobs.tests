// Random counts, motifs and lists of bands, for the tests that compare the program with its models.
import random
import ./motif { Motif, Row, Yarn }
import ./plan { Plan, Slot }
import ./request { Request }
import ./samples { drawn }

// A list of up to five entries, and sometimes a motif that's ruled out.
pub fn plan_for(motifs: [Motif], seed: Int) -> Plan {
  var rng = random.new(seed)
  slots: List<Slot> = List.filled_by(1 + rng.below(5), _ => match rng.below(5) {
    0 => Slot.any_one
    1 | 2 => Slot.any_number
    else => Slot.named(motifs[rng.below(motifs.size)].name)
  })

  unnamed = motifs.map(motif => motif.name).filter(name => not slots.has(:named(name)))
  Plan(slots, unnamed.first_items(if rng.below(3) == 0 { 1 } else { 0 }))
}

// A small job for generated tests. Roughly half of them fit.
pub data Job { neck: u8, extra: u8, depth: u8, first: (u8, u8), others: List<(u8, u8)> }

pub fn Job.request(self) -> Request {
  neck = 7 + Int(@neck) % 40
  Request { chest: neck + Int(@extra) % 70, neck, depth: 3 + Int(@depth) % 24, max_run: 9 }
}

pub fn Job.motifs(self) -> List<Motif> {
  ([@first] + @others.first_items(3)).map(((width, height)) => {
    row = "#{".".repeat(1 + Int(width) % 7)} "
    drawn("motif {width} {height}", row.repeat(1 + Int(height) % 6))
  })
}

// The same jobs on every run, spread evenly where generated ones lean toward small numbers.
pub fn small(count: Size) -> List<Job> {
  var rng = random.new(1)
  List.filled_by(count, _ => {
    bytes = rng.bytes(7)
    Job {
      neck: bytes[0],
      extra: bytes[1],
      depth: bytes[2],
      first: (bytes[3], bytes[4]),
      others: [(bytes[5], bytes[6])],
    }
  })
}

// A job of a real sweater's size, from a baby's to a large one in fine yarn. It has few motifs, and
// large ones, so that often nothing fits. Some have overlong runs.
pub data Sweater { request: Request, motifs: List<Motif> }

pub fn sweater(seed: Int) -> Sweater {
  var rng = random.new(seed)
  neck = 60 + rng.below(100)

  // A yoke with few decreases has few counts to choose from.
  chest = neck + rng.below(if rng.below(4) == 0 { 40 } else { 340 })
  request = Request { chest, neck, depth: 20 + rng.below(71), max_run: 3 + rng.below(5) }
  motifs = List.filled_by(1 + rng.below(4), at => random_motif(edit rng, "motif {at + 1}"))
  Sweater { request, motifs }
}

fn random_motif(edit rng: random.Rng, name: Str) -> Motif {
  (width, longest) = (2 + rng.below(23), 1 + rng.below(3))
  rows = List.filled_by(1 + rng.below(18), _ => random_row(edit rng, width, longest))
  Motif { name, rows }
}

// The runs are up to `longest` stitches long, or twice that across the join.
fn random_row(edit rng: random.Rng, width: Int, longest: Int) -> Row {
  var row = List<Yarn>(), color = rng.below(2)
  while row.size < width {
    row.grow_by(1 + rng.below(min(longest, width - 1)), Yarn.all[color])
    color = 1 - color
  }

  row.first_items(width)
}
