import random
import ./collection
import ./design { designed }
import ./random_jobs { Job }
import ./request { Request }
import ./samples { drawn, small_yoke }

test "a small yoke in words" {
  expect pattern(small_yoke(), Palette()) == """
    Round yoke: 34 to 19 sts in 9 rounds, in 4 wedges
    Knit from the chest up. Rounds begin at the center back. Plain rounds are in MC.
    MC: cream (#f4ecdc)
    CC1: navy (#1f3a5f)
    CC2: rust (#b0452b)

    Round 1:   (k8, k2tog, k7) 2 times; 32 sts remain
    Round 2:   k32

    Band 1, hooks: 8 repeats of 4 = 32 sts
    Round 3:   (k3 MC, k1 CC1) 8 times
    Round 4:   (k2 MC, k2 CC1) 8 times

    Round 5:   (k3, k2tog, k3) 4 times; 28 sts remain
    Round 6:   (k3, k2tog, k2) 4 times; 24 sts remain

    Band 2, dots: 8 repeats of 3 = 24 sts
    Round 7:   (k1 MC, k1 CC2, k1 MC) 8 times

    Round 8:   (k2, k2tog, k2) 4 times; 20 sts remain
    Round 9:   k9, k2tog, k9; 19 sts remain

    """
}

fn number(digits: Str) -> Int { digits.to_int() else panic("{digits} isn't a number") }

// Follows one round's words. Returns the stitches that it uses, and a letter for each that it
// makes.
fn knit_round(words: Str) -> (Int, Text) {
  (work, remain) = words.cut(';')
  (steps, times) = work.trim_prefix("(").cut(')')
  var used = 0, made = ""
  for _ in 0..number((times else "1").trim_suffix("times").trim()) {
    for step in steps.split(',') {
      if step.trim() == "k2tog" {
        used += 2
        made.add("M")
      } else {
        (count, yarn) = step.trim().trim_prefix("k").cut(' ')
        used += number(count)
        made.add((yarn else "MC").first_bytes(1).repeat(number(count)))
      }
    }
  }

  if remain is some(note) { expect note == " {made.size} sts remain" }
  (used, made)
}

// Knits from the printed words alone, as a knitter would.
fn knit(request: Request, text: Str) {
  var needle = request.chest, knitted = 0
  for line in text.replace("\n           ", " ").lines() {
    (label, some(words)) = line.cut(':') else continue
    if not label.starts_with("Round ") or label == "Round yoke" { continue }
    knitted += 1
    expect label == "Round {knitted}"

    (used, made) = knit_round(words.trim())
    expect used == needle
    if made.contains("C") { expect made.size == used }
    if made.contains("C") and made.contains("M") {
      expect not "{made}{made}".contains(overlong_run(request, "C"))
      expect not "{made}{made}".contains(overlong_run(request, "M"))
    }

    needle = made.size
  }

  expect knitted == request.depth and needle == request.neck
  for band in text.replace("\n           ", " ").split_text("\n\n") {
    if not band.starts_with("Band ") { continue }
    for yarn in "MC".bytes { carry(yarn, band.lines()[1..], request.max_run) }
  }
}

// Follows one yarn through a band, a stitch at a time. It's never carried too far, and it's only
// caught where it would have been. In a round that doesn't knit it, it waits at the center back.
fn carry(yarn: u8, lines: [Str], max_run: Int) {
  var since_knitted = 0, since_held = 0, is_caught = false
  for line in lines {
    (_, some(words)) = line.cut(':') else {
      if line.starts_with("Catch {Char(yarn)}") { is_caught = true }
      continue
    }

    (_, made) = knit_round(words.trim())
    if made.has(yarn) {
      for at, stitch in made.bytes {
        if stitch == yarn {
          expect is_caught == (since_knitted > max_run)
          is_caught = false
        }

        since_knitted = if stitch == yarn { 0 } else { since_knitted + 1 }
        since_held = if stitch == yarn or (at == 0 and is_caught) { 0 } else { since_held + 1 }
        expect since_held <= max_run
      }
    }

    expect not is_caught
  }
}

fn overlong_run(request: Request, letter: Str) -> Text { letter.repeat(request.max_run + 1) }

test "following the words knits a small yoke" (job: Job) {
  yoke = designed(job.request(), job.motifs()) else return
  knit(job.request(), pattern(yoke, Palette()))
}

test "following the words knits a sweater" {
  (chest, neck, depth) = each((288, 96, 56), (293, 97, 51), (160, 72, 30))
  request = Request { chest, neck, depth, max_run: each(2, 3, 5) }
  yoke = designed(request, collection.built_in) else panic("no stack fits")
  knit(request, pattern(yoke, Palette()))
}

test "following the words knits any motif, with the shortest run that allows it" (seed: Int) {
  var rng = random.new(seed)
  width = 2 + rng.below(8)

  // Some rows are all one color.
  chart = List
    .filled_by(2 + rng.below(8), _ => {
      share = rng.below(5)
      List.filled_by(width, _ => if rng.below(4) < share { "#" } else { "." }).join("")
    })
    .join(" ")

  if not (chart.has('#') and chart.has('.')) { return }
  motif = drawn("mine", chart)
  stitches = 4 * width
  request = Request {
    chest: stitches,
    neck: stitches,
    depth: 2 * motif.height() + 3,
    max_run: max(motif.longest_run(), 1),
  }

  yoke = designed(request, [motif]) else panic("no stack fits")
  knit(request, pattern(yoke, Palette()))
}
