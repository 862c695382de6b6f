part of scene

// Doing just a reach's steps again gives what doing them all would, wherever the click was before.
pub proof fn reach_leaves_nothing_out(
  solved: State,
  now: State,
  survey: Survey,
  steps: [Step],
  reach: Reach,
  pixel: Point,
) {
  spec quick = now.with_pixel(reach.click, pixel).after_steps(survey, reach.steps)
  spec plain = solved.with_pixel(reach.click, pixel).after_steps(survey, steps)

  require solved.is_solved_by(survey, steps),
    reach.is_closed(survey, steps),
    reach.confines(solved, now)

  claim quick == plain and reach.confines(solved, quick)

  prove every step in steps { solved.has_room_for(survey, step) } by {
    prove solved.obeys(survey, step)
  }

  steps_are_obeyed(now.with_pixel(reach.click, pixel), survey, reach.steps)
  steps_are_obeyed(solved.with_pixel(reach.click, pixel), survey, steps)
  only_the_reach_changes(solved, now, survey, steps, reach, pixel)
  other_steps_stay_obeyed(solved, quick, survey, steps, reach)
  steps_change_their_outputs(solved.with_pixel(reach.click, pixel), survey, steps)
  solution_is_unique(quick, plain, survey, steps)
}

proof fn only_the_reach_changes(
  solved: State,
  now: State,
  survey: Survey,
  steps: [Step],
  reach: Reach,
  pixel: Point,
) {
  spec quick = now.with_pixel(reach.click, pixel).after_steps(survey, reach.steps)

  require reach.is_closed(survey, steps), reach.confines(solved, now)

  claim reach.confines(solved, quick)
  claim every slot: Slot {
    is_output(survey, steps, slot) or solved.with_pixel(reach.click, pixel).agrees_on(quick, slot)
  }

  steps_change_their_outputs(now.with_pixel(reach.click, pixel), survey, reach.steps)
  prove every slot: Slot {
    if is_output(survey, reach.steps, slot) { is_output(survey, steps, slot) }
  }
}

proof fn other_steps_stay_obeyed(
  solved: State,
  quick: State,
  survey: Survey,
  steps: [Step],
  reach: Reach,
) {
  require solved.is_solved_by(survey, steps),
    reach.is_closed(survey, steps),
    reach.confines(solved, quick)
  require quick.is_solved_by(survey, reach.steps)

  claim quick.is_solved_by(survey, steps)

  prove every step in steps {
    if not reach.steps.has(step) { quick.obeys(survey, step) }
  } by {
    step_stays_obeyed(solved, quick, survey, step)
  }
}

spec fn Reach.feeds(self, survey: Survey, step: Step) -> Bool {
  any slot: Slot { @has(slot) and step.reads(survey, slot) }
}

spec fn Reach.extends(self, earlier: Reach, survey: Survey, step: Step) -> Bool {
  @click == earlier.click and @steps == earlier.steps + [step] and every slot: Slot {
    @has(slot) == (earlier.has(slot) or slot == step.output(survey))
  }
}

proof fn reach_stays_closed(before: Reach, after: Reach, survey: Survey, steps: [Step], done: Int) {
  require 0 <= done < steps.size,
    are_in_order(survey, steps),
    before.is_closed(survey, steps[..done])
  require after.extends(before, survey, steps[done])
    or (after == before and not before.feeds(survey, steps[done]))

  claim after.is_closed(survey, steps[..done + 1])

  output = steps[done].output(survey)
  prove not steps[done].reads(survey, output)
  prove every step in steps[..done] { not step.touches(survey, output) }
  prove every step in before.steps { not step.touches(survey, output) }
  prove not before.has(output)
  prove are_in_order(survey, after.steps)
  prove steps[..done + 1] == steps[..done] + [steps[done]]
  prove every step in steps[..done + 1] { after.steps.has(step) or not after.touches(survey, step) }
}
