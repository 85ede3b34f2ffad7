// Which bands the knitter wants, and which motifs she doesn't.
part proofs/plan

import ./motif { Motif }
import ./request { Stitches }
import ./yoke { Yoke, bands_in, is_well_spaced, rounds_below }

// One entry in her list of bands.
pub type Slot = named(Text) | any_one | any_number

// No motif can have a name that's all dots, since that would be a row of a chart.
pub fn Slot.parse(word: Str) -> Slot {
  match word {
    "." => :any_one
    "..." => :any_number
    else => :named(word)
  }
}

// Whether these bands are the listed ones, in order, with others only in the open places.
pub spec fn fills(bands: [Motif], slots: [Slot]) -> Bool {
  decreases bands.size + slots.size

  if slots.size == 0 { return bands.size == 0 }
  match slots[0] {
    :named(name) => bands.size > 0 and bands[0].name == name and fills(bands[1..], slots[1..])
    :any_one => bands.size > 0 and fills(bands[1..], slots[1..])
    :any_number => fills(bands, slots[1..]) or (bands.size > 0 and fills(bands[1..], slots))
  }
}

pub type Goal = named(Text) | any_band | neck

// A stack climbs through stages, from the first. It leaves each by reaching its goal, and may take
// any bands on the way if the stage is open.
pub data Stage { is_open: Bool, goal: Goal }

pub fn Stage.names(self, motif: Motif) -> Bool { @goal is :named(name) and name == motif.name }

pub fn Stage.is_ended_by(self, motif: Motif) -> Bool { @goal is :any_band or @names(motif) }

// Whether a band of this motif can take a stack from one stage to `next`.
pub spec fn can_move(stages: [Stage], stage: Int, motif: Motif, next: Int) -> Bool {
  0 <= stage < stages.size
    and ((next == stage and stages[stage].is_open)
      or (next == stage + 1 and stages[stage].is_ended_by(motif)))
}

// Whether these bands can take a stack from `stage` to the last.
pub spec fn completes(bands: [Motif], stages: [Stage], stage: Int) -> Bool {
  decreases bands.size

  if bands.size == 0 { return stage == stages.size - 1 }
  (can_move(stages, stage, bands[0], stage) and completes(bands[1..], stages, stage))
    or (can_move(stages, stage, bands[0], stage + 1) and completes(bands[1..], stages, stage + 1))
}

// Whether these bands can take a stack from the first stage to `stage`.
pub spec fn reaches(bands: [Motif], stages: [Stage], stage: Int) -> Bool {
  decreases bands.size

  band = bands.last() else return stage == 0
  below = bands[..bands.size - 1]
  (can_move(stages, stage, band, stage) and reaches(below, stages, stage))
    or (can_move(stages, stage - 1, band, stage) and reaches(below, stages, stage - 1))
}

// The slots are as she listed them, from the chest up, and the stages say the same for the search.
pub type Plan {
  pub readonly slots: List<Slot>,
  pub readonly without: List<Text>,
  pub readonly stages: List<Stage>,
}
  claim @stages == stages_for(@slots, false)

// `... .` means the same as `. ...`, so only the last stage among open places is left open.
// Otherwise the search would fill its drafts with copies of one stack.
pub fn Plan.new(slots: [Slot], without: [Text]) -> Plan {
  claim result.slots == slots and result.without == without

  var stages = List<Stage>(), is_open = false
  for at, slot in slots {
    invariant stages + stages_for(slots[at..], is_open) == stages_for(slots, false)

    match slot {
      :any_number => is_open = true
      :any_one => stages.push(Stage { is_open: false, goal: :any_band })
      :named(name) => {
        stages.push(Stage { is_open, goal: :named(name) })
        is_open = false
      }
    }
  }

  stages.push(Stage { is_open, goal: :neck })
  Plan { slots, without, stages }
}

// Whether the motif has a place in the plan, whatever its size and its runs.
pub fn Plan.might_use(self, motif: Motif) -> Bool {
  not @without.has(motif.name)
    and (@slots.has(:named(motif.name)) or @slots.any(slot => slot is not :named(_)))
}

// Whether a band may be of this motif, if it fits.
pub fn Plan.can_use(self, motif: Motif, max_run: Stitches) -> Bool {
  @might_use(motif) and motif.is_allowed(max_run)
}

// Whether only an overlong run keeps the motif from being used.
pub fn Plan.leaves_out(self, motif: Motif, max_run: Stitches) -> Bool {
  @might_use(motif) and not motif.is_allowed(max_run)
}

pub spec fn Plan.is_followed_by(self, bands: [Motif]) -> Bool {
  fills(bands, @slots) and every band in bands { not @without.has(band.name) }
}

// A search that keeps to the stages, and to the motifs that might be used, misses no stack.
pub proof fn Plan.admits(self, bands: [Motif]) {
  require @is_followed_by(bands)
  claim completes(bands, @stages, 0)
  claim every band in bands { @might_use(band) }

  agree_from(bands, @slots, false, @stages, 0)
  if @slots.all(slot => slot is :named(_)) { each_band_has_a_slot(bands, @slots) }
}

// Nor does it find one that the knitter didn't list.
pub proof fn Plan.admits_only(self, bands: [Motif]) {
  require reaches(bands, @stages, @stages.size - 1)
  claim fills(bands, @slots)

  halves_join(bands, [], @stages, @stages.size - 1)
  agree_from(bands, @slots, false, @stages, 0)
}

// The listed bands' heights, with a plain round below each and one at the top.
pub fn Plan.rounds_needed(self, collection: [Motif]) -> Int {
  // No yoke with the knitter's bands has fewer rounds.
  claim every yoke: Yoke {
    if @is_followed_by(bands_in(yoke.sections)) and are_from(bands_in(yoke.sections), collection) {
      yoke.request.depth >= result
    }
  }

  motifs = collection.filter(motif => not @without.has(motif.name))
  needs = @slots.map(slot => slot.rounds_needed(motifs))
  prove every yoke: Yoke {
    if @is_followed_by(bands_in(yoke.sections)) and are_from(bands_in(yoke.sections), collection) {
      yoke.request.depth > needs.sum()
    }
  } by {
    needs_are_met(bands_in(yoke.sections), @slots, needs, motifs)
    bands_take_rounds(yoke, yoke.sections.size)
  }

  needs.sum() + 1
}

// Whether each band has the name and the height of one of these motifs.
spec fn are_from(bands: [Motif], motifs: [Motif]) -> Bool {
  every band in bands {
    any motif in motifs { motif.name == band.name and motif.height() == band.height() }
  }
}

// The shortest band that could fill the slot, and its plain round.
fn Slot.rounds_needed(self, motifs: [Motif]) -> Int {
  claim is_a_need(result, self, motifs)

  if self is :any_number { return 0 }
  shortest = motifs.filter(motif => @takes(motif)).min_by(motif => motif.height())
    else panic("Plan.parse leaves a motif for every slot")
  shortest.height() + 1
}

fn Slot.takes(self, motif: Motif) -> Bool {
  if self is :named(name) { motif.name == name } else { true }
}

// The same list, with `...` before, between and after its entries.
pub fn Plan.with_more_bands(self) -> Plan {
  var slots: List<Slot> = [:any_number]
  for slot in @slots { slots += [slot, :any_number] }
  Plan(slots, @without)
}

pub type Mistake = unknown(Text) | in_both(Text) | no_motifs_left

// Takes the words of each --band and each --without. With no --band, any bands will do.
pub fn Plan.parse(bands: [Text], without: [Text], collection: [Motif]) -> Plan {
  slots: List<Slot> = if bands.is_empty() {
    [:any_number]
  } else {
    bands.map(word => Slot.parse(word))
  }

  named = bands.filter(word => Slot.parse(word) is :named(_))
  for name in named + without {
    if not collection.any(motif => motif.name == name) { fail Mistake.unknown(name) }
  }

  for name in named {
    if without.has(name) { fail Mistake.in_both(name) }
  }

  if collection.all(motif => without.has(motif.name)) { fail Mistake.no_motifs_left }
  Plan(slots, without)
}
