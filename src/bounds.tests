import ./model
import ./routes { Routes }

test "no frame that has a stack is ruled out, and nearly all the others are" {
  set_time_limit(120s)
  var with_a_stack = 0, ruled_out = 0, searched_in_vain = 0
  for seed in 0..300 {
    job = model.sweater(seed)
    stages = model.random_plan(job.motifs, seed).stages
    likely = likely_frames(job.request, job.motifs, stages)
    for frame in stack.frames(job.request) {
      var routes = Routes(job.request, frame, job.motifs, stages)
      if routes.least_cost() is not none {
        expect likely.has(frame)
        with_a_stack += 1
      } else if likely.has(frame) {
        searched_in_vain += 1
      } else {
        ruled_out += 1
      }
    }
  }

  expect with_a_stack > 100 and ruled_out > 100 * searched_in_vain
}
