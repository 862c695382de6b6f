part of scene

// Doing just a reach's steps again gives what doing them all would, wherever the click was before.
pub proof fn reach_leaves_nothing_out(
  solved: State,
  now: State,
  survey: Survey,
  steps: [Step],
  reach: Reach,
  pixel: Point,
) {
  spec quick = now.with_pixel(reach.click, pixel).after_steps(survey, reach.steps)
  spec plain = solved.with_pixel(reach.click, pixel).after_steps(survey, steps)

  require solved.is_solved_by(survey, steps),
    reach.is_closed(survey, steps),
    reach.confines(solved, now)

  claim quick == plain and reach.confines(solved, quick)

  steps_are_obeyed(now.with_pixel(reach.click, pixel), survey, reach.steps)
  steps_are_obeyed(solved.with_pixel(reach.click, pixel), survey, steps)
  only_the_reach_changes(solved, now, survey, steps, reach, pixel)
  other_steps_stay_obeyed(solved, quick, survey, steps, reach)
  steps_change_their_outputs(solved.with_pixel(reach.click, pixel), survey, steps)
  solution_is_unique(quick, plain, survey, steps)
}

proof fn only_the_reach_changes(
  solved: State,
  now: State,
  survey: Survey,
  steps: [Step],
  reach: Reach,
  pixel: Point,
) {
  spec quick = now.with_pixel(reach.click, pixel).after_steps(survey, reach.steps)

  require reach.is_closed(survey, steps), reach.confines(solved, now)

  claim reach.confines(solved, quick)
  claim every slot: Slot {
    is_output(survey, steps, slot) or solved.with_pixel(reach.click, pixel).agrees_on(quick, slot)
  }

  steps_change_their_outputs(now.with_pixel(reach.click, pixel), survey, reach.steps)
}

proof fn other_steps_stay_obeyed(
  solved: State,
  quick: State,
  survey: Survey,
  steps: [Step],
  reach: Reach,
) {
  require solved.is_solved_by(survey, steps),
    reach.is_closed(survey, steps),
    reach.confines(solved, quick)
  require quick.is_solved_by(survey, reach.steps)

  claim quick.is_solved_by(survey, steps)

  prove every step in steps {
    if not reach.steps.has(step) { quick.obeys(survey, step) }
  } by {
    step_stays_obeyed(solved, quick, survey, step)
  }
}

spec fn Reach.feeds(self, survey: Survey, step: Step) -> Bool {
  any slot: Slot { @has(slot) and step.reads(survey, slot) }
}

spec fn Reach.extends(self, earlier: Reach, survey: Survey, step: Step) -> Bool {
  @click == earlier.click and @steps == earlier.steps + [step] and every slot: Slot {
    @has(slot) == (earlier.has(slot) or slot == step.output(survey))
  }
}
