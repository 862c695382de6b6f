part of step

proof fn same_inputs_give_the_same(a: State, b: State, survey: Survey, step: Step) {
  require every slot: Slot {
    if step.reads(survey, slot) { a.agrees_on(b, slot) }
  }

  claim match step {
    :solve(_, corners) => a.solution(survey, corners) == b.solution(survey, corners)
    :measure(click, missed) =>
      a.first_landing(survey, missed + [click]) == b.first_landing(survey, missed + [click])
  }

  if step is :solve(_, corners) {
    prove every id in corners {
      a.agrees_on(b, :pixel(Int(id))) and a.agrees_on(b, :place(survey.landmark_of(id)))
    }
  }

  if step is :measure(click, missed) {
    prove every id in missed + [click] { a.landing(survey, id) == b.landing(survey, id) } by {
      prove step.reads(survey, :pixel(Int(id)))
        and step.reads(survey, :mapping(survey.photo_of(id)))
    }
  }
}

pub proof fn step_stays_obeyed(before: State, after: State, survey: Survey, step: Step) {
  require before.obeys(survey, step)
  require every slot: Slot {
    if step.touches(survey, slot) { before.agrees_on(after, slot) }
  }

  claim after.obeys(survey, step)

  same_inputs_give_the_same(before, after, survey, step)
}

pub proof fn steps_change_their_outputs(state: State, survey: Survey, steps: [Step]) {
  claim every slot: Slot {
    is_output(survey, steps, slot) or state.agrees_on(state.after_steps(survey, steps), slot)
  }

  if steps.last() is some(step) {
    earlier = steps[..steps.size - 1]
    steps_change_their_outputs(state, survey, earlier)
  }
}

pub spec fn State.has_room_for(self, survey: Survey, step: Step) -> Bool {
  match step {
    :solve(photo, _) => Int(photo) < @mappings.size
    :measure(click, _) => 0 <= survey.landmark_of(click) < @places.size
  }
}

pub proof fn one_more_step(state: State, survey: Survey, steps: [Step], step: Step) {
  require state.is_solved_by(survey, steps), state.has_room_for(survey, step)
  require not step.reads(survey, step.output(survey))
  require every earlier in steps { not earlier.touches(survey, step.output(survey)) }

  claim state.after_step(survey, step).is_solved_by(survey, steps + [step])

  next = state.after_step(survey, step)
  prove every earlier in steps { next.obeys(survey, earlier) } by {
    step_stays_obeyed(state, next, survey, earlier)
  }
}

pub proof fn steps_are_obeyed(state: State, survey: Survey, steps: [Step]) {
  require are_in_order(survey, steps), every step in steps { state.has_room_for(survey, step) }

  claim state.after_steps(survey, steps).is_solved_by(survey, steps)

  if steps.last() is some(step) {
    earlier = steps[..steps.size - 1]
    steps_are_obeyed(state, survey, earlier)
    one_more_step(state.after_steps(survey, earlier), survey, earlier, step)
  }
}

proof fn outputs_agree(a: State, b: State, survey: Survey, steps: [Step], count: Int) {
  require 0 <= count <= steps.size, a.is_solved_by(survey, steps), b.is_solved_by(survey, steps)
  require every slot: Slot { is_output(survey, steps, slot) or a.agrees_on(b, slot) }

  claim every at in 0..count { a.agrees_on(b, steps[at].output(survey)) }

  if count > 0 {
    outputs_agree(a, b, survey, steps, count - 1)
    step = steps[count - 1]

    same_inputs_give_the_same(a, b, survey, step)
  }
}

// The pixels and the known positions settle everything else.
pub proof fn solution_is_unique(a: State, b: State, survey: Survey, steps: [Step]) {
  require a.is_solved_by(survey, steps), b.is_solved_by(survey, steps)
  require every slot: Slot { is_output(survey, steps, slot) or a.agrees_on(b, slot) }

  claim a == b

  outputs_agree(a, b, survey, steps, steps.size)
  slots_make_a_state(a, b)
}

proof fn slots_make_a_state(a: State, b: State) {
  require every slot: Slot { a.agrees_on(b, slot) }

  claim a == b

  prove every at in 0..=a.pixels.size { a.pixels.get(at) == b.pixels.get(at) } by {
    prove a.agrees_on(b, :pixel(at))
  }

  prove every at in 0..=a.mappings.size { a.mappings.get(at) == b.mappings.get(at) } by {
    prove a.agrees_on(b, :mapping(at))
  }

  prove every at in 0..=a.places.size { a.places.get(at) == b.places.get(at) } by {
    prove a.agrees_on(b, :place(at))
  }

  items_make_a_list(a.pixels, b.pixels)
  items_make_a_list(a.mappings, b.mappings)
  items_make_a_list(a.places, b.places)
}

proof fn items_make_a_list<T: Exact>(a: [T], b: [T]) {
  require every at in 0..=a.size { a.get(at) == b.get(at) }

  claim a == b

  prove a.get(min(a.size, b.size)) == b.get(min(a.size, b.size))
}

pub proof fn solved_state_is_kept(state: State, survey: Survey, steps: [Step]) {
  require state.is_solved_by(survey, steps)

  claim state.after_steps(survey, steps) == state
}
