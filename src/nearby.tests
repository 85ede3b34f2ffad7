import ./design
import ./model { Job }
import ./samples { drawn }

test "counts that a wide motif just misses" {
  motifs = [drawn("wide", "#.#.#.#.#.#. .#.#.#.#.#.#"), drawn("long runs", "#...")]
  request = Request { chest: 46, neck: 40, depth: 6, max_run: 2 }
  expect design.design(request, motifs, 1) is none
  expect workable(request, motifs)
    == [Request { ..request, chest: 48 }, Request { ..request, max_run: 3 }]
}

test "a yoke that's too steep is offered more rounds" {
  motifs = [drawn("checks", "#. .#")]
  request = Request { chest: 200, neck: 40, depth: 4, max_run: 5 }
  [offer] = workable(request, motifs) else panic("expected one offer")
  expect offer.depth > 4 and offer == Request { ..request, depth: offer.depth }
  expect not model.fits(Request { ..request, depth: offer.depth - 1 }, motifs)
}

test "offers stay inside the ranges that the command takes" {
  motifs = [drawn("checks", "#. .#")]
  expect workable(Request { chest: 1, neck: 1, depth: 1, max_run: 1 }, motifs).is_empty()
  expect workable(Request { chest: 2000, neck: 2000, depth: 1, max_run: 1 }, motifs)
    == [Request { chest: 2000, neck: 2000, depth: 4, max_run: 1 }]
}

test "if no small change is enough, a larger one is offered" {
  motifs = [drawn("wide", "#.".repeat(25))]
  request = Request { chest: 160, neck: 160, depth: 5, max_run: 5 }
  expect workable(request, motifs) == [Request { ..request, chest: 208 }]
}

fn distance(one: Request, other: Request) -> Int {
  (one.chest - other.chest).abs() + (one.neck - other.neck).abs()
}

test "every offer works, and no workable counts are nearer than the first" {
  for job in model.jobs(40) {
    (request, motifs) = (job.request(), job.motifs())
    if model.fits(request, motifs) { continue }
    offers = workable(request, motifs)
    for offer in offers { expect design.design(offer, motifs, 1) is not none }

    nearest =
      offers.first_where(offer => offer.depth == request.depth and distance(request, offer) <= 24)
    limit = nearest.map(offer => distance(request, offer)) else 25
    for chest in max(request.chest - limit, 1)..request.chest + limit {
      for neck in 1..=chest {
        other = Request { ..request, chest, neck }
        if distance(request, other) < limit { expect not routes.any_stack_fits(other, motifs) }
      }
    }
  }
}
