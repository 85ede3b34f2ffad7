// Refusals of random lists of bands, checked against a model of what each line means.
import random
import server/scenarios { CommandResult, run_command, write_file }
import ../main { with_tool }
import ../model
import ../motif { Motif }
import ../plan { Plan }
import ../random_jobs
import ../request { Request }
import ../samples { any_bands, drawn }

// A small job with a list of bands, whose depth is within two rounds of what they need.
data Listed { request: Request, motifs: List<Motif>, plan: Plan }

fn listed(seed: Int) -> Listed {
  var rng = random.new(seed)
  motifs = List.filled_by(2 + rng.below(2), at => {
    drawn("m{at}", "#{".".repeat(1 + rng.below(4))} ".repeat(1 + rng.below(6)))
  })

  plan = random_jobs.plan_for(motifs, seed)
  depth = max(model.rounds_needed(motifs, plan) - 2 + rng.below(5), 1)

  // Most of the motifs fit a tube of 48 stitches, and few fit other counts.
  neck = 2 + rng.below(24)
  counts = if rng.below(2) == 0 { (48, 48) } else { (neck + rng.below(12), neck) }
  request = Request { chest: counts.0, neck: counts.1, depth, max_run: 1 + rng.below(4) }
  Listed { request, motifs, plan }
}

fn typed(request: Request) -> Text {
  Request { chest, neck, depth, max_run } = request
  "--chest {chest} --neck {neck} --depth {depth} --max-run {max_run}"
}

fn Listed.outcome(self) -> CommandResult {
  write_file(
    "m.txt",
    @motifs.map(motif => "{motif.name}\n{model.chart(motif).join("\n")}").join("\n\n"),
  )
  bands = @plan.slots.map(slot => match slot {
    :named(name) => "--band {name}"
    :any_one => "--band ."
    :any_number => "--band ..."
  })

  without = @plan.without.map(name => "--without {name}")
  run_command("m.txt {typed(@request)} {(bands + without).join(" ")}")
}

// A line that isn't known here counts as untrue, so a new one has to be given its meaning.
fn Listed.is_true(self, line: Str) -> Bool {
  Listed { request, motifs, plan } = self
  allowed = model.usable(motifs, any_bands, request.max_run)
  numbers = line.words().filter_map(word => word.to_int())
  if line.starts_with("Left out ") {
    return motifs.any(motif => {
      line == "Left out {motif.name}: it has a run of {motif.width() - 1} in one color."
        and not allowed.has(motif)
    })
  }

  if line.starts_with("  --chest") and numbers is [chest, neck, depth, max_run] {
    return model.fits(Request { chest, neck, depth, max_run }, motifs, plan)
  }

  if line == "No stack of your bands fits {typed(request)}." {
    return not model.fits(request, motifs, plan)
  }

  if line.starts_with("Your bands need at least ") {
    return numbers == [model.rounds_needed(motifs, plan)]
  }

  match line {
    "These work:" | "Narrower or shorter motifs fit more easily." => true
    "Nor do any counts within 12 stitches and rounds of those, in all." => true  // That's proved.
    "Every motif was left out." => allowed.is_empty()
    "Every motif that your bands could use was left out." => model.usable(
      motifs, plan, request.max_run,
    )
      .all(motif => {
        plan.slots.all(slot => slot is :named(name) and name != motif.name)
      })
    "Your counts would fit with more bands: put --band ... around and between yours." =>
      model.fits(request, motifs, plan.with_more_bands())
    else => false
  }
}

test "a refusal ends with the rounds that my bands need exactly when I gave fewer" with scenarios {
  set_time_limit(120s)
  with_tool(() => {
    var told = 0, just_fitted = 0
    for seed in 0..300 {
      job = listed(seed)
      outcome = job.outcome()
      needed = model.rounds_needed(job.motifs, job.plan)
      if job.plan.slots.any(slot => slot is not :any_number) and needed > job.request.depth {
        expect outcome.exit_code == 1
        expect outcome.stderr.ends_with("\nYour bands need at least {needed} rounds.\n")
        told += 1
      } else {
        expect not outcome.stderr.contains("need at least")
        if needed == job.request.depth and outcome.exit_code == 0 { just_fitted += 1 }
      }
    }

    expect told > 50 and just_fitted > 3
  })
}

test "every line of a refusal is true" with scenarios {
  set_time_limit(120s)
  with_tool(() => {
    var all_left_out = 0
    for seed in 0..300 {
      // A yoke of a few stitches seldom has an offer, and so gets the other kinds of advice.
      var job = listed(seed)
      if seed % 2 == 0 { job.request = Request { ..job.request, chest: 3, neck: 3 } }
      outcome = job.outcome()
      if outcome.exit_code == 0 { continue }
      expect outcome.stderr.lines().filter(line => not job.is_true(line)) == []
      if outcome.stderr.contains("Every motif") { all_left_out += 1 }
    }

    expect all_left_out > 20
  })
}
