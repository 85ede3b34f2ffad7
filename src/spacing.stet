// Which motifs the knitter wants more room between, and how much.
import ./motif { Motif, Space, is_spaced_by }

pub data Spacing { by_name: Map<Text, Space> }

pub type Mistake = malformed(Text) | unknown(Text) | twice(Text)

// Takes the NAME=N of each --space.
pub fn Spacing.parse(words: [Text], collection: [Motif]) -> Spacing {
  var by_name = Map<Text, Space>()
  for word in words {
    (name, some(digits)) = word.cut_last('=') else fail Mistake.malformed(word)
    number = digits.parse_digits(10) else fail Mistake.malformed(word)
    space = Space.of(number) else fail Mistake.malformed(word)
    if not collection.any(motif => motif.name == name) { fail Mistake.unknown(name) }
    if by_name.has(name) { fail Mistake.twice(name) }
    by_name[name] = space
  }

  Spacing { by_name }
}

pub fn Spacing.applied_to(self, collection: [Motif]) -> List<Motif> {
  // A motif gets exactly the stitches that were given for it, and no other changes or is lost.
  claim result.size == collection.size
  claim every at, motif in collection {
    match @by_name.get(motif.name) {
      some(space) => is_spaced_by(result[at], motif, space)
      none => result[at] == motif
    }
  }

  collection.map(motif => motif.spaced(@by_name.get(motif.name) else 0))
}
