// Which motifs a variation favors.
import random
import ./motif { Motif }
import ./request { Stitches }

// A variation dislikes each motif by up to this much, on the scale of design's other costs.
const dislike_cost = 3.0

pub type Taste { dislikes: Map<Text, F64> }

// Dislikes are dealt to the whole collection as it was drawn, first to the motifs with no overlong
// run, so that ruling one out or spacing it doesn't change what a variation thinks of the others.
pub fn Taste.new(variation: Int, originals: [Motif], max_run: Stitches) -> Taste {
  var rng = random.new(variation), dislikes = Map<Text, F64>()
  for motif in originals {
    if motif.is_allowed(max_run) { dislikes[motif.name] = dislike_cost * rng.float() }
  }

  // Spacing can let one of the rest in, by parting its run.
  for motif in originals {
    if not dislikes.has(motif.name) { dislikes[motif.name] = dislike_cost * rng.float() }
  }

  Taste { dislikes }
}

// A motif is known by its name, so it may have been spaced or turned.
pub fn Taste.dislike(self, motif: Motif) -> F64 {
  @dislikes.get(motif.name) else panic("every motif is from the collection")
}
