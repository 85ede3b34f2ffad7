part of plan

// The stages for these slots, if `is_open` says whether a `...` comes right before them.
spec fn stages_for(slots: [Slot], is_open: Bool) -> [Stage] {
  claim result.size > 0

  if slots.size == 0 { return [Stage { is_open, goal: :neck }] }
  match slots[0] {
    :any_number => stages_for(slots[1..], true)
    :any_one => [Stage { is_open: false, goal: :any_band }] + stages_for(slots[1..], is_open)
    :named(name) => [Stage { is_open, goal: :named(name) }] + stages_for(slots[1..], false)
  }
}

spec fn fills_after_extras(bands: [Motif], slots: [Slot]) -> Bool {
  fills(bands, slots) or (bands.size > 0 and fills_after_extras(bands[1..], slots))
}

proof fn extras_can_wait(bands: [Motif], slots: [Slot]) {
  require slots.size > 0
  decreases bands.size
  claim if slots[0] is :any_number {
    fills(bands, slots) == fills_after_extras(bands, slots[1..])
      and fills_after_extras(bands, slots) == fills(bands, slots)
  }

  claim if slots[0] is :any_one {
    fills_after_extras(bands, slots)
      == (bands.size > 0 and fills_after_extras(bands[1..], slots[1..]))
  }

  if bands.size > 0 { extras_can_wait(bands[1..], slots) }
}

proof fn agree_from(bands: [Motif], slots: [Slot], is_open: Bool, stages: [Stage], stage: Int) {
  require 0 <= stage < stages.size, stages[stage..] == stages_for(slots, is_open)
  decreases bands.size + slots.size
  claim completes(bands, stages, stage)
    == if is_open { fills_after_extras(bands, slots) } else { fills(bands, slots) }

  if bands.size > 0 { agree_from(bands[1..], slots, is_open, stages, stage) }
  if slots.size > 0 {
    extras_can_wait(bands, slots)
    if slots[0] is :any_number {
      agree_from(bands, slots[1..], true, stages, stage)
    } else if bands.size > 0 {
      agree_from(bands[1..], slots[1..], is_open and slots[0] is :any_one, stages, stage + 1)
    }
  }
}

proof fn each_band_has_a_slot(bands: [Motif], slots: [Slot]) {
  require fills(bands, slots), every slot in slots { slot is :named(_) }
  decreases slots.size
  claim every band in bands { slots.has(:named(band.name)) }

  if slots.size > 0 { each_band_has_a_slot(bands[1..], slots[1..]) }
}

proof fn halves_join(below: [Motif], above: [Motif], stages: [Stage], stage: Int) {
  require reaches(below, stages, stage), completes(above, stages, stage)
  decreases below.size
  claim completes(below + above, stages, 0)

  if below.last() is some(band) {
    rest = below[..below.size - 1]
    stayed = can_move(stages, stage, band, stage) and reaches(rest, stages, stage)
    halves_join(rest, [band] + above, stages, if stayed { stage } else { stage - 1 })
  }
}

// Whether any band that fills the slot takes at least `need` rounds, with its plain round.
spec fn is_a_need(need: Int, slot: Slot, motifs: [Motif]) -> Bool {
  if slot is :any_number { return need == 0 }
  every motif in motifs {
    if slot.takes(motif) { need <= motif.height() + 1 }
  }
}

spec fn rounds_of(bands: [Motif]) -> Int { bands.sum(band => band.height() + 1) }

proof fn needs_are_met(bands: [Motif], slots: [Slot], needs: [Int], motifs: [Motif]) {
  require fills(bands, slots), are_from(bands, motifs), needs.size == slots.size
  require every at, slot in slots { is_a_need(needs[at], slot, motifs) }
  decreases bands.size + slots.size
  claim needs.sum() <= rounds_of(bands)

  if slots.size > 0 {
    if slots[0] is not :any_number {
      needs_are_met(bands[1..], slots[1..], needs[1..], motifs)
    } else if fills(bands, slots[1..]) {
      needs_are_met(bands, slots[1..], needs[1..], motifs)
    } else {
      needs_are_met(bands[1..], slots, needs, motifs)
    }
  }
}

// Every band has a plain round below it, and another above.
proof fn bands_take_rounds(yoke: Yoke, count: Int) {
  require 0 < count <= yoke.sections.size
  decreases count
  claim rounds_below(yoke.sections, count)
    >= rounds_of(bands_in(yoke.sections[..count]))
      + if yoke.sections[count - 1] is :plain(_) { 1 } else { 0 }

  // If the last section is a band, the one before it is plain.
  prove is_well_spaced(yoke.sections, count - 1, yoke.wedges)

  if count > 1 { bands_take_rounds(yoke, count - 1) }
}
