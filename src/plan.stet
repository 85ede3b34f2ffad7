// Which bands the knitter wants, and which motifs she doesn't.
import ./motif { Motif }

// One entry in her list of bands.
pub type Slot = named(Text) | any_one | any_number

// No motif can have a name that's all dots, since that would be a row of a chart.
pub fn Slot.parse(word: Str) -> Slot {
  match word {
    "." => :any_one
    "..." => :any_number
    else => :named(word)
  }
}

pub type Goal = named(Text) | any_band | neck

// A stack climbs through stages, from the first. It leaves each by reaching its goal, and may take
// any bands on the way if the stage is open.
pub data Stage { is_open: Bool, goal: Goal }

pub fn Stage.names(self, motif: Motif) -> Bool { @goal is :named(name) and name == motif.name }

pub fn Stage.is_ended_by(self, motif: Motif) -> Bool { @goal is :any_band or @names(motif) }

// The slots are as she listed them, from the chest up, and the stages say the same for the search.
pub type Plan {
  pub readonly slots: List<Slot>,
  pub readonly without: List<Text>,
  pub readonly stages: List<Stage>,
}

// `... .` means the same as `. ...`, so only the last stage among open places is left open.
// Otherwise the search would fill its drafts with copies of one stack.
pub fn Plan.new(slots: [Slot], without: [Text]) -> Plan {
  var stages = List<Stage>(), is_open = false
  for slot in slots {
    match slot {
      :any_number => is_open = true
      :any_one => stages.push(Stage { is_open: false, goal: :any_band })
      :named(name) => {
        stages.push(Stage { is_open, goal: :named(name) })
        is_open = false
      }
    }
  }

  stages.push(Stage { is_open, goal: :neck })
  Plan { slots, without, stages }
}

// The plan of a knitter who leaves it all to the program.
pub const any_bands: Plan = Plan([:any_number], [])

pub fn Plan.names(self, motif: Motif) -> Bool { @slots.has(:named(motif.name)) }

// Whether the motif has a place in the plan, whatever its size and its runs.
pub fn Plan.might_use(self, motif: Motif) -> Bool {
  not @without.has(motif.name) and (@names(motif) or @slots.any(slot => slot is not :named(_)))
}

// The same list, with `...` before, between and after its entries.
pub fn Plan.with_more_bands(self) -> Plan {
  var slots: List<Slot> = [:any_number]
  for slot in @slots { slots += [slot, :any_number] }
  Plan(slots, @without)
}

pub type Mistake = unknown(Text) | in_both(Text) | no_motifs_left

// Takes the words of each --band and each --without. With no --band, any bands will do.
pub fn Plan.parse(bands: [Text], without: [Text], collection: [Motif]) -> Plan {
  slots: List<Slot> = if bands.is_empty() {
    [:any_number]
  } else {
    bands.map(word => Slot.parse(word))
  }

  named = bands.filter(word => Slot.parse(word) is :named(_))
  for name in named + without {
    if not collection.any(motif => motif.name == name) { fail Mistake.unknown(name) }
  }

  for name in named {
    if without.has(name) { fail Mistake.in_both(name) }
  }

  if collection.all(motif => without.has(motif.name)) { fail Mistake.no_motifs_left }
  Plan(slots, without)
}
