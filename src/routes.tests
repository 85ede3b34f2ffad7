import ./model
import ./random_jobs { Job }
import ./samples { any_bands, drawn }

test "a yoke needs a band, with a plain round on each side and at most four" {
  motifs = [drawn("tall", "#. .# #. .# #. .# #. .#")]
  depths = range_of_depths().filter(
    depth => any_stack_fits(
      Request { chest: 8, neck: 8, depth, max_run: 5 },
      motifs,
      any_bands.stages,
    )
  )
  expect depths == [10, 11, 12, 13, 14, 15, 16, 19, 20]
}

fn range_of_depths() -> List<Int> { List.filled_by(20, at => at + 1) }

test "a stack fits exactly when the model finds one" (job: Job) {
  expect any_stack_fits(job.request(), job.motifs(), any_bands.stages)
    == model.fits(job.request(), job.motifs())
}

test "the model agrees on many jobs that fit, and many that don't" {
  var fitting = 0
  for job in random_jobs.small(1000) {
    fits = any_stack_fits(job.request(), job.motifs(), any_bands.stages)
    expect fits == model.fits(job.request(), job.motifs())
    if fits { fitting += 1 }
  }

  expect 250 < fitting < 750
}

test "the model agrees whether my bands fit" (job: Job, seed: Int) {
  (request, motifs) = (job.request(), job.motifs())
  plan = random_jobs.plan_for(motifs, seed)
  expect any_stack_fits(request, motifs.filter(motif => plan.might_use(motif)), plan.stages)
    == model.fits(request, motifs, plan)
}
