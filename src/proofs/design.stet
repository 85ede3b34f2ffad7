part of design

// Any yoke that the knitter could have asked for shows that a stack fits.
proof fn has_a_stack_if_knittable(yoke: Yoke, collection: [Motif], plan: Plan) {
  require is_as_asked(yoke, collection, plan)
  claim has_a_stack(yoke.request, collection, plan)

  plan.admits(bands_in(yoke.sections))
  fitting.no_yoke_is_missed(yoke, usable(collection, plan, yoke.request.max_run), plan.stages)
}

spec fn can_all_be_finished(drafts: [Draft], course: Course) -> Bool {
  every draft in drafts {
    is_good_for_a_gap(course, draft.end)
      and reaches(motifs_of(draft.tiers, course.motifs), course.stages, draft.end.stage)
  }
}

// Whether the stack, if there is one, has been through every stage.
spec fn is_complete(best: Finished?, motifs: [Motif], stages: [Stage]) -> Bool {
  found = best else return true
  reaches(motifs_of(found.stack.tiers, motifs), stages, stages.size - 1)
}

spec fn goes_on_its_draft(trial: Trial, drafts: [Draft], course: Course) -> Bool {
  trial.draft < drafts.size
    and trial.tier.motif == trial.choice.motif
    and is_a_move(course, drafts[trial.draft].end.stage, trial.choice)
}
