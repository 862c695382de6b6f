part of chain

spec fn Frame.is_complete(self, survey: Survey, places: Places) -> Bool {
  @has_its_own_clicks(survey)
    and @places_all_it_can(survey, places)
    and @has_none_in_line(survey, places)
}

spec fn Layout.has_sound_frames(self, survey: Survey) -> Bool {
  opaque
  recover_the_truth(survey, @places)
    and @is_exact(survey)
    and @keeps_known(survey)
    and @invents_nothing(survey)
    and @uses_every_reference(survey)
    and every frame in @frames {
      frame.is_complete(survey, @places) and frame.mapping.is_invertible()
    }
}

// All that `lay_out` keeps true as it adds each photo.
spec fn Layout.is_sound(self, survey: Survey) -> Bool {
  @has_sound_frames(survey)
    and @has_every_step(survey)
    and is_built_by(@state(survey), survey, @steps)
    and misses_are_true(@state(survey), survey, @missed.items)
}

spec fn Frame.has_the_references(self, survey: Survey, places: Places) -> Bool {
  every id: ClickId {
    (@corners.has(id) or @checks.has(id))
      == (survey.photo_of(id) == Int(@photo) and place_of(survey, places, id) is not none)
  }
}

proof fn frame_stays_complete(frame: Frame, survey: Survey, before: Places, after: Places) {
  require frame.is_complete(survey, before), keeps_places(before, after)

  claim frame.is_complete(survey, after)
}

proof fn frames_stay_sound(before: Layout, after: Layout, survey: Survey, added: Frame) {
  require before.has_sound_frames(survey), after.frames == before.frames + [added]
  require keeps_places(before.places, after.places)
  require added.is_complete(survey, after.places), added.has_the_references(survey, before.places)
  require every id in added.corners { added.fits(survey, before.places, id) }
  require every id in added.measured { added.fits(survey, after.places, id) }
  require every at, place in after.places.items {
    place == before.places.items[at] or added.measures(survey, at)
  }

  claim after.has_sound_frames(survey)

  references_stay_used(before, after, survey, added)
  prove every truth: Truth {
    if truth.is_shown_by(survey) {
      every at, place in after.places.items { truth.agrees_with(at, place) }
    }
  } by {
    frame_finds_the_truth(added, survey, after.places, truth)
  }

  frame_is_invertible(added, survey, after.places)
  prove after.is_exact(survey)
  prove every frame in before.frames { frame.is_complete(survey, after.places) } by {
    frame_stays_complete(frame, survey, before.places, after.places)
  }
}

proof fn frame_is_invertible(frame: Frame, survey: Survey, places: Places) {
  require frame.has_none_in_line(survey, places),
    every id in frame.corners { frame.fits(survey, places, id) }

  claim frame.mapping.is_invertible()

  if quad_in_photo(survey, frame.corners) is some(in_photo)
      and quad_on_slab(survey, places, frame.corners) is some(on_slab) {
    four_points_make_it_invertible(frame.mapping, in_photo, on_slab)
  }
}

proof fn frame_finds_the_truth(frame: Frame, survey: Survey, places: Places, truth: Truth) {
  require truth.is_shown_by(survey), frame.is_complete(survey, places)
  require every id in frame.measured { frame.fits(survey, places, id) }
  require every id in frame.corners {
    frame.fits(survey, places, id)
      and truth.agrees_with(survey.landmark_of(id), place_of(survey, places, id))
  }

  claim every id in frame.measured {
    truth.agrees_with(survey.landmark_of(id), place_of(survey, places, id))
  }

  prove every id in frame.corners { survey.photo_of(id) == Int(frame.photo) }
  prove every id in frame.measured { survey.photo_of(id) == Int(frame.photo) }

  [a, b, c, d] = frame.corners
  real: Quad = [
    truth.places[survey.landmark_of(a)],
    truth.places[survey.landmark_of(b)],
    truth.places[survey.landmark_of(c)],
    truth.places[survey.landmark_of(d)],
  ]
  camera = truth.cameras[survey.photo_of(a)]
  if quad_in_photo(survey, frame.corners) is some(in_photo)
      and quad_on_slab(survey, places, frame.corners) is some(on_slab) {
    prove every at in 0..4 {
      camera.takes(in_photo[at], real[at]) and real[at].is_at(on_slab[at])
    }

    four_points_settle_it(frame.mapping, camera, in_photo, on_slab)
    prove every id in frame.measured {
      truth.agrees_with(survey.landmark_of(id), place_of(survey, places, id))
    } by {
      if place_of(survey, places, id) is some(place) {
        lands_at_one_place(
          frame.mapping,
          survey.clicks[id].pixel,
          truth.places[survey.landmark_of(id)],
          place,
        )
      }
    }
  }
}

proof fn references_stay_used(before: Layout, after: Layout, survey: Survey, added: Frame) {
  require before.is_exact(survey), before.keeps_known(survey), before.uses_every_reference(survey)
  require after.frames == before.frames + [added], added.has_the_references(survey, before.places)

  claim after.uses_every_reference(survey)
}

pub spec fn is_filled(state: State, slot: Slot) -> Bool {
  match slot {
    :pixel(_) => true
    :mapping(photo) => state.mapping(photo) is not none
    :place(landmark) => state.place(landmark) is not none
  }
}

// A step that fills an empty slot can't then disturb an earlier one.
spec fn is_built_by(state: State, survey: Survey, steps: [Step]) -> Bool {
  opaque
  state.is_solved_by(survey, steps) and every step in steps {
    every slot: Slot {
      if step.touches(survey, slot) { is_filled(state, slot) }
    }
  }
}

spec fn is_miss(state: State, survey: Survey, id: ClickId) -> Bool {
  state.mapping(survey.photo_of(id)) is not none and state.landing(survey, id) is none
}

spec fn misses_are_true(state: State, survey: Survey, missed: [List<ClickId>]) -> Bool {
  opaque
  every clicks in missed {
    every id in clicks { is_miss(state, survey, id) }
  }
}

proof fn filling_a_slot(state: State, survey: Survey, layout: Layout, step: Step) {
  spec next = state.after_step(survey, step)

  require is_built_by(state, survey, layout.steps),
    misses_are_true(state, survey, layout.missed.items)
  require every slot: Slot {
    if step.reads(survey, slot) { is_filled(state, slot) }
  }

  require not is_filled(state, step.output(survey)), is_filled(next, step.output(survey))

  claim is_built_by(next, survey, layout.steps + [step]),
    misses_are_true(next, survey, layout.missed.items)

  one_more_step(state, survey, layout.steps, step)

  prove every id: ClickId {
    if is_miss(state, survey, id) { is_miss(next, survey, id) }
  }
}

// The state while `frame` is being filled in.
spec fn Layout.state_with(self, survey: Survey, frame: Frame) -> State {
  state = @state(survey)
  State { ..state, mappings: with_slot(state.mappings, Int(frame.photo), some(frame.mapping)) }
}

spec fn Layout.is_recording(self, survey: Survey, frame: Frame) -> Bool {
  opaque
  Int(frame.photo) < survey.photos.size
    and @has_every_step(survey)
    and frame.has_its_steps(survey, self)
    and is_built_by(@state_with(survey, frame), survey, @steps)
    and misses_are_true(@state_with(survey, frame), survey, @missed.items)
}

proof fn solving_is_recorded(before: Layout, after: Layout, survey: Survey, frame: Frame) {
  spec state = before.state(survey)
  spec step = Step.solve(frame.photo, frame.corners)

  require before.has_every_step(survey),
    is_built_by(state, survey, before.steps),
    misses_are_true(state, survey, before.missed.items)
  require Int(frame.photo) < survey.photos.size,
    every each in before.frames { each.photo != frame.photo }
  require frame.measured.is_empty(), frame.missed.is_empty()
  require quad_in_photo(survey, frame.corners) is some(in_photo)
    and quad_on_slab(survey, before.places, frame.corners) is some(on_slab)
    and solution(in_photo, on_slab) == frame.mapping
  require after == Layout { ..before, steps: after.steps }, after.steps == before.steps + [step]

  claim after.is_recording(survey, frame)

  prove state.solution(survey, frame.corners) == frame.mapping
  filling_a_slot(state, survey, before, step)
}

proof fn place_is_recorded(
  before: Layout,
  after: Layout,
  survey: Survey,
  frame: Frame,
  grown: Frame,
  id: ClickId,
) {
  spec landmark = survey.landmark_of(id)

  require before.is_recording(survey, frame), survey.photo_of(id) == Int(frame.photo)
  require before.places.items.get(landmark) == some(none), landmark < before.missed.items.size
  require frame.mapping.apply(survey.clicks[id].pixel) is some(place)
    and after.places.items == before.places.items.with_item_at(landmark, some(place))
  require after.steps == before.steps + [:measure(id, before.missed.items[landmark])]
  require after.frames == before.frames, after.missed.items == before.missed.items
  require grown == Frame { ..frame, measured: grown.measured },
    grown.measured == frame.measured + [id]

  claim after.is_recording(survey, grown)

  (state, missed) = (before.state_with(survey, frame), before.missed.items[landmark])
  step = Step.measure(id, missed)
  prove every each in missed { is_miss(state, survey, each) }
  prove state.landing(survey, id) == after.places.items[landmark]
  prove state.first_landing(survey, missed + [id]) == state.landing(survey, id)
  prove state.after_step(survey, step) == after.state_with(survey, grown)
  filling_a_slot(state, survey, before, step)
  prove every each in after.frames { each.has_its_steps(survey, after) } by {
    prove each.has_its_steps(survey, before)
  }

  prove grown.has_its_steps(survey, after) by { prove frame.has_its_steps(survey, before) }
}

proof fn miss_is_recorded(
  before: Layout,
  after: Layout,
  survey: Survey,
  frame: Frame,
  grown: Frame,
  id: ClickId,
) {
  spec landmark = survey.landmark_of(id)

  require before.is_recording(survey, frame), survey.photo_of(id) == Int(frame.photo)
  require before.places.items.get(landmark) == some(none), landmark < before.missed.items.size
  require frame.mapping.apply(survey.clicks[id].pixel) is none
  require after.missed.items
    == before.missed.items.with_item_at(landmark, before.missed.items[landmark] + [id])
  require after == Layout { ..before, missed: after.missed }
  require grown == Frame { ..frame, missed: grown.missed }, grown.missed == frame.missed + [id]

  claim after.is_recording(survey, grown)

  state = before.state_with(survey, frame)
  prove misses_are_true(state, survey, after.missed.items)
  prove every each in after.frames { each.has_its_steps(survey, after) }
}

proof fn frame_is_recorded(before: Layout, after: Layout, survey: Survey, frame: Frame) {
  require before.is_recording(survey, frame)
  require after == Layout { ..before, frames: after.frames },
    after.frames == before.frames + [frame]

  claim after.has_every_step(survey)
  claim is_built_by(after.state(survey), survey, after.steps),
    misses_are_true(after.state(survey), survey, after.missed.items)
}
