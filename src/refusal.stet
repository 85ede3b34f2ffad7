// What the knitter is told when no stack fits. `explain` does the searching, and `message` the
// wording.
import ./fitting { has_a_stack }
import ./motif { Motif }
import ./nearby
import ./plan { Plan }
import ./request { Request }

type Advice = offers(List<Request>) | smaller_motifs | all_left_out

pub type Refusal {
  request: Request,
  advice: Advice,
  fits_with_more_bands: Bool,
  rounds_needed: Int,
}

pub fn explain(request: Request, motifs: [Motif], plan: Plan) -> Refusal {
  proved require not has_a_stack(request, motifs, plan)

  // If the list is already open everywhere, it's been searched.
  looser = plan.with_more_bands()
  Refusal {
    request,
    advice: advice_for(request, motifs, plan),
    fits_with_more_bands: looser.stages != plan.stages and nearby.works(request, motifs, looser),
    rounds_needed: plan.rounds_needed(motifs),
  }
}

fn advice_for(request: Request, motifs: [Motif], plan: Plan) -> Advice {
  offers = nearby.workable(request, motifs, plan)
  if not offers.is_empty() { return :offers(offers) }
  if motifs.any(motif => plan.can_use(motif, request.max_run)) { return :smaller_motifs }
  :all_left_out
}

// A knitter who gave any --band or --without is told of "your bands". The plan can't say whether
// she did, since `--band ...` alone makes the same one as no list.
pub fn Refusal.message(self, has_own_bands: Bool) -> Text {
  bands = if has_own_bands { "your bands" } else { "bands" }
  var message = "No stack of {bands} fits {as_options(@request)}.\n{@advice.words(has_own_bands)}"
  if @fits_with_more_bands {
    message += "\nYour counts would fit with more bands: put --band ... around and between yours."
  }

  // A list with no name or `.` needs just one round, so it never gets this line.
  if @rounds_needed > @request.depth {
    message += "\nYour bands need at least {@rounds_needed} rounds."
  }

  message
}

fn Advice.words(self, has_own_bands: Bool) -> Text {
  match self {
    :offers(offers) => "These work:{offers.map(offer => "\n  {as_options(offer)}").join("")}"
    :smaller_motifs => """
      Nor do any counts within {nearby.close} stitches and rounds of those, in all.
      Narrower or shorter motifs fit more easily.
      """
    :all_left_out if has_own_bands => "Every motif that your bands could use was left out."
    :all_left_out => "Every motif was left out."
  }
}

fn as_options(request: Request) -> Text {
  Request { chest, neck, depth, max_run } = request
  "--chest {chest} --neck {neck} --depth {depth} --max-run {max_run}"
}
