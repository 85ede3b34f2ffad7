import ./plan { Plan }
import ./random_jobs
import ./routes { Routes }
import ./samples { drawn }

test "a stage can't be reached before the shortest bands below it, and their plain rounds" {
  motifs = [drawn("tall", "#. .# #. .#"), drawn("short", "#. .#")]
  stages = Plan([:named("tall"), :any_number, :any_one], []).stages
  expect earliest_rounds(motifs, stages) == [0, 5, 8]
  expect likely_frames(Request { chest: 8, neck: 8, depth: 8, max_run: 1 }, motifs, stages) == []
  expect likely_frames(Request { chest: 8, neck: 8, depth: 9, max_run: 1 }, motifs, stages) != []
}

test "no frame that has a stack is ruled out, and nearly all the others are" {
  set_time_limit(120s)
  var with_a_stack = 0, ruled_out = 0, searched_in_vain = 0
  for seed in 0..300 {
    job = random_jobs.sweater(seed)
    stages = random_jobs.plan_for(job.motifs, seed).stages
    likely = likely_frames(job.request, job.motifs, stages)
    for frame in stack.frames(job.request) {
      var routes = Routes(job.request, frame, job.motifs, stages)
      if routes.least_cost() is not none {
        expect likely.has(frame)
        with_a_stack += 1
      } else if likely.has(frame) {
        searched_in_vain += 1
      } else {
        ruled_out += 1
      }
    }
  }

  expect with_a_stack > 100 and ruled_out > 100 * searched_in_vain
}
