import random
import ./collection
import ./model
import ./random_jobs { Job }
import ./samples { any_bands, drawn }
import ./spacing { Spacing }

const sweater = Request { chest: 288, neck: 96, depth: 56, max_run: 5 }

const as_drawn: Spacing = Spacing { by_name: Map() }

// Designs a yoke as the command does, from the motifs as they were drawn.
pub fn designed(
  request: Request,
  motifs: [Motif],
  plan: Plan = any_bands,
  variation: Int = 1,
  spacing: Spacing = as_drawn,
) -> Yoke? {
  design(request, spacing.applied_to(motifs), plan, Taste(variation, motifs, request.max_run))
}

fn band_names(yoke: Yoke) -> List<Text> {
  yoke.sections.filter_map(section => if section is :band(band) { band.motif.name } else { none })
}

fn names_for(
  request: Request,
  motifs: [Motif],
  variation: Int,
  plan: Plan = any_bands,
  spacing: Spacing = as_drawn,
) -> List<Text> {
  band_names(designed(request, motifs, plan, variation, spacing) else panic("no stack fits"))
}

// Checks the shape by README.md's words, without Yoke's own rules. Returns whether a stack fits.
fn check_against_model(
  request: Request,
  motifs: [Motif],
  variation: Int = 1,
  plan: Plan = any_bands,
  spacing: Spacing = as_drawn,
) -> Bool {
  found = designed(request, motifs, plan, variation, spacing)
  redrawn = motifs.map(motif => {
    if spacing.by_name.get(motif.name) is some(dots) { model.redrawn(motif, dots) } else { motif }
  })

  expect (found is not none) == model.fits(request, redrawn, plan)
  yoke = found else return false
  expect yoke.wedges >= 4 and not band_names(yoke).is_empty()
  expect model.follows(band_names(yoke), plan)

  var round = 0, plain_rounds = 0
  for section in yoke.sections {
    match section {
      :plain(plain) => if plain.before % yoke.wedges == 0 and plain.after % yoke.wedges == 0 {
        plain_rounds += 1
      } else {
        expect round == 0 or round == request.depth - 1
      }
      :band(band) => {
        expect 1 <= plain_rounds <= 4
        plain_rounds = 0
        for row in 0..section.height() {
          expect model.is_near_the_curve(request, round + row, band.stitches)
        }
      }
    }

    round += section.height()
  }

  expect 1 <= plain_rounds <= 4
  true
}

test "a yoke is designed whenever the model finds one" (job: Job) {
  _ = check_against_model(job.request(), job.motifs())
}

test "the design agrees with the model on evenly spread jobs" {
  for job in random_jobs.small(400) { _ = check_against_model(job.request(), job.motifs()) }
}

// A stack that broke a rule would panic in lay_out, and no proof rules that out.
test "the design agrees with the model on every tiny yoke" {
  set_time_limit(120s)
  collections: List<List<Motif>> = [
    [drawn("stripes", "# .")],
    [drawn("seeds", "#.")],
    [drawn("dots", ".#. ... .#."), drawn("too long", "#...."), drawn("hooks", "##.. #...")],
  ]
  motifs = collections[each(0..3)]
  for chest in 1..=48 {
    for neck in 1..=chest {
      for depth in 1..=12 {
        _ = check_against_model(Request { chest, neck, depth, max_run: 3 }, motifs)
      }
    }
  }
}

test "the design agrees with the model on a sweater, in any variation" (seed: Int, variation: Int) {
  set_time_limit(120s)
  job = random_jobs.sweater(seed)
  _ = check_against_model(job.request, job.motifs, variation)
}

// Checks a job for each seed, and that more than `margin` of them fit, and more than that don't.
fn check_many(seeds: Size, margin: Int, check: fn(Int) -> Bool) {
  var fitting = 0
  for seed in 0..seeds {
    if check(seed) { fitting += 1 }
  }

  expect margin < fitting < seeds - margin
}

test "the model agrees on many sweaters that fit, and many that don't" {
  set_time_limit(120s)
  check_many(500, margin: 125, seed => {
    job = random_jobs.sweater(seed)
    check_against_model(job.request, job.motifs, seed)
  })
}

test "the model agrees on many small jobs with a list of bands" {
  set_time_limit(120s)
  jobs = random_jobs.small(3000)
  check_many(jobs.size, margin: 400, seed => {
    job = jobs[seed]
    check_against_model(job.request(), job.motifs(), seed, random_jobs.plan_for(job.motifs(), seed))
  })
}

test "the model agrees on many sweaters with a list of bands" {
  set_time_limit(120s)
  check_many(500, margin: 50, seed => {
    job = random_jobs.sweater(seed)
    check_against_model(job.request, job.motifs, seed, random_jobs.plan_for(job.motifs, seed))
  })
}

test "the model agrees on many sweaters with spaced motifs" {
  set_time_limit(120s)
  var rng = random.new(1)
  check_many(500, margin: 50, seed => {
    job = random_jobs.sweater(seed)
    request = Request { ..job.request, max_run: 5 + rng.below(12) }
    plan = random_jobs.plan_for(job.motifs, seed)
    spacing = Spacing.parse(job.motifs.map(motif => "{motif.name}={rng.below(13)}"), job.motifs)
    check_against_model(request, job.motifs, seed, plan, spacing)
  })
}

test "a motif whose run is too long only at its join is left out" {
  motifs = [drawn("spot", "..#.."), drawn("checks", "#. .#")]
  request = Request { chest: 120, neck: 80, depth: 20, max_run: 4 }
  expect names_for(request, motifs, 1).has("spot")
  expect not names_for(Request { ..request, max_run: 3 }, motifs, 1).has("spot")
  expect designed(Request { ..request, max_run: 3 }, motifs[..1]) is none
}

test "with motifs to spare, none is used twice, and variations differ" {
  stacks = [1, 2, 3].map(variation => names_for(sweater, collection.built_in, variation))
  for names in stacks { expect Set.of(names).size == names.size }
  expect Set.of(stacks).size == 3
  expect stacks[0] == names_for(sweater, collection.built_in, 1)
}

fn plan_of(bands: Str, without: [Text] = []) -> Plan {
  Plan.parse(bands.words().map(word => "{word}"), without, collection.built_in)
}

test "open places repeat none of my bands, above or below, even a variation's favorites" {
  set_time_limit(120s)
  variation = each(1..=8)
  favorites = names_for(sweater, collection.built_in, variation).filter(name => not name.has(' '))
  (first, last) = (favorites[0], favorites[favorites.size - 1])
  bands = each(
    "... {first} .",
    "{last} ...",
    ". . ... {first} ...",
    "pines ... hearts ... snowflakes ...",
  )
  plan = plan_of(bands)
  names = names_for(sweater, collection.built_in, variation, plan)
  for slot in plan.slots {
    if slot is :named(mine) { expect names.count(name => name == mine) == 1 }
  }
}

test "an open place reuses a motif of mine if it has to" {
  request = Request { chest: 24, neck: 24, depth: 5, max_run: 1 }
  expect names_for(request, collection.built_in, 1, plan_of(". seeds")) == ["seeds", "seeds"]
}

test "variations fill my open places differently" {
  plan = plan_of("pines ... hearts ... snowflakes ...")
  stacks = [1, 2, 3].map(variation => names_for(sweater, collection.built_in, variation, plan))
  expect Set.of(stacks).size == 3
}

test "ruling out one motif doesn't change which others a variation favors" {
  motifs = ["a", "b", "c", "d"].map(name => drawn(name, "#."))
  (request, variation) = (Request { chest: 24, neck: 24, depth: 3, max_run: 1 }, each(1..=8))
  favorite = names_for(request, motifs, variation)
  for other in motifs.filter(motif => not favorite.has(motif.name)) {
    expect names_for(request, motifs, variation, Plan([:any_number], [other.name])) == favorite
  }
}

test "spacing a motif until it's left out is like ruling it out" {
  (motifs, variation) = (collection.built_in, each(1..=4))
  expect names_for(sweater, motifs, variation, any_bands, Spacing.parse(["seeds=12"], motifs))
    == names_for(sweater, motifs, variation, plan_of("", ["seeds"]))
}

test "spacing a motif that's ruled out has no effect, whatever it does to its runs" {
  motifs = ["a", "b"].map(name => drawn(name, "##.##"))
    + ["c", "d", "e"].map(name => drawn(name, "##.##."))
  (request, variation) = (Request { chest: 24, neck: 24, depth: 3, max_run: 2 }, each(1..=8))
  plan = Plan([:any_number], ["a", "c"])
  expect names_for(request, motifs, variation, plan, Spacing.parse(["a=1", "b=1", "c=6"], motifs))
    == names_for(request, motifs, variation, plan, Spacing.parse(["b=1"], motifs))
}

test "a motif that was drawn off center is lined up" {
  request = Request { chest: 24, neck: 24, depth: 3, max_run: 5 }
  yoke = designed(request, [drawn("spot", "...#..")]) else panic("no stack fits")
  :band(band) = yoke.sections[1] else panic("the second round is the band")
  expect band.motif == drawn("spot", "..#...")
}

test "wedges that divide both counts are preferred" {
  yoke = designed(sweater, collection.built_in, any_bands, each(1..=3)) else panic("no stack fits")
  expect sweater.chest % yoke.wedges == 0 and sweater.neck % yoke.wedges == 0
}
