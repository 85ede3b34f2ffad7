// A slow, plain statement of when a stack fits, written from README.md's words. It follows every
// possible yoke a round at a time, and uses nothing of the search's.
import ./motif { Motif }
import ./plan { Plan, Slot }
import ./request { Request }
import ./samples { any_bands, drawn }

// A yoke so far: its rounds and stitches, how many plain rounds it ends with, and how many entries
// of the knitter's list it's done with.
data Progress { rounds: Int, stitches: Int, plain: Int, has_band: Bool, done: Int = 0 }

pub fn is_near_the_curve(request: Request, round: Int, stitches: Int) -> Bool {
  share = F64(round) / F64(request.depth)
  curve = F64(request.chest) - F64(request.chest - request.neck) * (share + share * share) / 2.0
  0.9 * curve - 1e-9 <= F64(stitches) <= 1.25 * curve + 1e-9
}

// The lines of a motif's chart, from the top down.
pub fn chart(motif: Motif) -> List<Text> {
  motif.rows.reversed().map(row => {
    row.reversed().map(yarn => if yarn is :main { "." } else { "#" }).join("")
  })
}

// The motif that a knitter gets by redrawing its chart with more dots at the start of each line.
pub fn redrawn(motif: Motif, dots: Int) -> Motif {
  drawn(motif.name, chart(motif).map(line => ".".repeat(dots) + line).join(" "))
}

// The motifs that aren't ruled out, and have no overlong run in two repeats side by side.
pub fn usable(collection: [Motif], plan: Plan, max_run: Int) -> List<Motif> {
  collection.filter(
    motif => not plan.without.has(motif.name) and motif.rows.all(row => {
      runs = (row + row).chunks_by(yarn => yarn).map(run => run.size)
      runs.size == 1 or runs.all(run => run <= max_run)
    })
  )
}

pub fn fits(request: Request, collection: [Motif], plan: Plan = any_bands) -> Bool {
  motifs = usable(collection, plan, request.max_run)
  for wedges in 4..=request.neck / 2 {
    if fits_in_wedges(request, motifs, plan.slots, wedges) { return true }
  }

  false
}

fn fits_in_wedges(request: Request, motifs: [Motif], slots: [Slot], wedges: Int) -> Bool {
  odd = request.chest % wedges
  start = Progress { rounds: min(odd, 1), stitches: request.chest - odd, plain: 0, has_band: false }
  var pending: List<Progress> = [start], seen = Set<Progress>()
  while pending.pop() is some(now) {
    if now.rounds > request.depth or seen.has(now) { continue }
    seen.add(now)

    slot = slots.get(now.done)
    if slot is some(:any_number) { pending.push(Progress { ..now, done: now.done + 1 }) }

    spare = now.stitches - request.neck
    is_at_neck = 0 <= spare < wedges and now.rounds + min(spare, 1) == request.depth
    if is_at_neck and now.has_band and now.plain > 0 and slot is none { return true }

    for lost in 0..=min(now.stitches / 3, spare) by wedges {
      if now.plain == 4 { continue }
      pending.push(Progress {
        ..now,
        rounds: now.rounds + 1,
        stitches: now.stitches - lost,
        plain: now.plain + 1,
      })
    }

    for motif in motifs {
      if slot is none or (slot is some(:named(name)) and name != motif.name) { continue }
      end = now.rounds + motif.rows.size
      var is_usable = now.plain > 0 and now.stitches % (wedges * motif.rows[0].size) == 0
      for round in now.rounds..end {
        if not is_near_the_curve(request, round, now.stitches) { is_usable = false }
      }

      if is_usable {
        done = if slot is some(:any_number) { now.done } else { now.done + 1 }
        pending.push(Progress { ..now, rounds: end, plain: 0, has_band: true, done })
      }
    }
  }

  false
}

// Whether bands with these names, from the chest up, are what the knitter asked for.
pub fn follows(names: [Text], plan: Plan) -> Bool {
  fills(names, plan.slots) and not names.any(name => plan.without.has(name))
}

fn fills(names: [Text], slots: [Slot]) -> Bool {
  slot = slots.first() else return names.is_empty()
  for count in 0..=names.size {
    fills_the_slot = match slot {
      :named(name) => count == 1 and names[0] == name
      :any_one => count == 1
      :any_number => true
    }

    if fills_the_slot and fills(names[count..], slots[1..]) { return true }
  }

  false
}

// A plain round to start with, and then each listed band with a plain round above it.
pub fn rounds_needed(collection: [Motif], plan: Plan) -> Int {
  var rounds = 1
  for slot in plan.slots {
    heights = collection
      .filter(motif => slot == :named(motif.name) or slot is :any_one)
      .filter(motif => not plan.without.has(motif.name))
      .map(motif => motif.rows.size)
    if heights.min() is some(height) { rounds += height + 1 }
  }

  rounds
}
