part of chain

spec fn are_in_file_order(photos: [PhotoId]) -> Bool {
  every at, photo in photos {
    every earlier in 0..at { Int(photos[earlier]) < Int(photo) }
  }
}

// Each step that measures is one of these frames'.
spec fn are_measured_by(steps: [Step], survey: Survey, frames: [Frame]) -> Bool {
  every step in steps {
    if step is :measure(click, _) {
      any frame in frames { frame.measures(survey, survey.landmark_of(click)) }
    }
  }
}

spec fn Layout.is_planned(self, survey: Survey) -> Bool {
  opaque
  is_run(@frames, survey, @places)
    and are_measured_by(@steps, survey, @frames)
    and @placed_by.items.size == survey.landmarks.size
    and every at, photo in @placed_by.items { photo == placer(survey, @frames, at) }
}

// What `measure` does with one click.
spec fn Layout.has_tried(
  self,
  before: Layout,
  survey: Survey,
  frame: Frame,
  earlier: Frame,
  id: ClickId,
) -> Bool {
  opaque
  (landmark, landed) = (survey.landmark_of(id), landing(survey, earlier.mapping, id))
  if not (0 <= landmark < before.places.items.size) { return false }
  if before.places.items[landmark] is not none { return self == before and frame == earlier }
  if landed is none {
    return self == Layout { ..before, missed: @missed }
      and frame == Frame { ..earlier, missed: frame.missed }
      and frame.missed == earlier.missed + [id]
  }

  @places.items == before.places.items.with_item_at(landmark, landed)
    and @placed_by.items == with_slot(before.placed_by.items, landmark, some(earlier.photo))
    and @steps.last() is some(step)
    and step is :measure(click, _)
    and click == id
    and @steps == before.steps + [step]
    and frame == Frame { ..earlier, measured: frame.measured }
    and frame.measured == earlier.measured + [id]
}

// What the clicks that `finish` has tried so far have done.
spec fn Layout.has_measured(
  self,
  before: Layout,
  survey: Survey,
  frame: Frame,
  solved: Frame,
) -> Bool {
  opaque
  frame == Frame { ..solved, measured: frame.measured, missed: frame.missed }
    and lands_as_listed(frame, survey, @places, frame.mapping)
    and (every id in frame.measured { place_of(survey, before.places, id) is none })
    and (every id in frame.missed { place_of(survey, before.places, id) is none })
    and keeps_places(before.places, @places)
    and (every at, place in @places.items {
      place == before.places.items[at] or frame.measures(survey, at)
    })
    and @placed_by.items.size == before.placed_by.items.size
    and (every at, photo in @placed_by.items {
      photo
        == if frame.measures(survey, at) { some(frame.photo) } else { before.placed_by.items[at] }
    })
    and every step in @steps {
      if step is :measure(click, _) {
        before.steps.has(step) or frame.measures(survey, survey.landmark_of(click))
      }
    }
}

proof fn measuring_goes_on(
  start: Layout,
  solved: Frame,
  before: Layout,
  earlier: Frame,
  after: Layout,
  frame: Frame,
  survey: Survey,
  id: ClickId,
) {
  require before.has_measured(start, survey, earlier, solved),
    after.has_tried(before, survey, frame, earlier, id)

  claim after.has_measured(start, survey, frame, solved)

  landmark = survey.landmark_of(id)
  if before.places.items[landmark] is none {
    if landing(survey, earlier.mapping, id) is not none {
      prove every at: Int {
        frame.measures(survey, at) == (earlier.measures(survey, at) or at == landmark)
      }
    }
  }
}

proof fn references_have_places(layout: Layout, survey: Survey) {
  require layout.has_sound_frames(survey)

  claim every at: Int {
    is_reference(survey, layout.frames, at) == (layout.places.items.get(at) is some(some(_)))
  }
}

proof fn references_are_listed(layout: Layout, survey: Survey, clicks: [ClickId]) {
  spec placed = clicks.filter(id => place_of(survey, layout.places, id) is not none)
  spec listed = references_among(survey, layout.frames, clicks)

  require layout.has_sound_frames(survey)

  claim listed == placed.map(click => Reference {
    click,
    placed_by: placer(survey, layout.frames, survey.landmark_of(click)),
  })

  claim listed.size == clicks.count(id => place_of(survey, layout.places, id) is not none)

  references_have_places(layout, survey)
  if clicks.last() is some(click) {
    earlier = clicks[..clicks.size - 1]
    references_are_listed(layout, survey, earlier)
  }
}

spec fn Layout.has_four_for(self, survey: Survey, photo: PhotoId) -> Bool {
  survey.photos.get(Int(photo)) is some(taken)
    and taken.clicks.count(id => place_of(survey, @places, id) is not none) >= 4
}

proof fn first_ready_is_next(layout: Layout, survey: Survey, waiting: [PhotoId], ready: Int) {
  require layout.has_sound_frames(survey), are_in_file_order(waiting), 0 <= ready < waiting.size
  require every at in 0..survey.photos.size {
    layout.frames.count(frame => Int(frame.photo) == at) + waiting.count(each => Int(each) == at)
      == 1
  }

  require layout.has_four_for(survey, waiting[ready]),
    every at in 0..ready { not layout.has_four_for(survey, waiting[at]) }

  claim is_next(survey, layout.frames, waiting[ready])

  next = Int(waiting[ready])
  references_are_listed(layout, survey, survey.photos[next].clicks)
  prove waiting.count(each => Int(each) == next) > 0
  prove every other in 0..next { not is_ready(survey, layout.frames, other) } by {
    references_are_listed(layout, survey, survey.photos[other].clicks)
  }
}

proof fn plan_grows(
  before: Layout,
  unfinished: Layout,
  after: Layout,
  survey: Survey,
  solved: Frame,
) {
  require before.has_sound_frames(survey), before.is_planned(survey), after.has_sound_frames(survey)
  require unfinished == Layout { ..before, steps: unfinished.steps },
    unfinished.steps == before.steps + [:solve(solved.photo, solved.corners)]
  require is_next(survey, before.frames, solved.photo),
    are_the_candidates(solved.candidates, survey, before.frames, solved.photo)
  require solved.four.corners(solved.candidates) == solved.corners,
    solved.four.is_best(survey, before.places, solved.candidates)
  require mapping_for(survey, before.places, solved.corners) == solved.mapping,
    solved.has_the_references(survey, before.places)
  require after.frames.last() is some(added)
    and after.frames == before.frames + [added]
    and after.has_measured(unfinished, survey, added, solved)

  claim after.is_planned(survey)

  added = after.frames[after.frames.size - 1]
  references_have_places(before, survey)
  prove added.has_its_own_clicks(survey)
  prove every id: ClickId {
    is_reference(survey, before.frames, survey.landmark_of(id))
      == (place_of(survey, before.places, id) is not none)
  }

  run_grows(before.frames, added, survey, before.places, after.places)
}

pub proof fn replay_can_start(layout: Layout, survey: Survey) {
  spec state = layout.state(survey)

  require layout.can_be_replayed(survey)

  claim layout.is_solved(survey) and layout.frames.size == survey.photos.size
  claim every step in layout.steps { is_filled(state, step.output(survey)) }
  claim every clicks in layout.missed.items {
    every id in clicks { state.landing(survey, id) is none }
  }

  claim every frame in layout.frames { frame.four.is_best(survey, layout.places, frame.candidates) }
}

// If the steps are done again with other pixels, and no choice is upset, that's a run on those.
pub proof fn replay_is_a_run(
  layout: Layout,
  survey: Survey,
  slipped: Survey,
  start: State,
  places: Places,
) {
  spec state = start.after_steps(survey, layout.steps)

  require layout.can_be_replayed(survey), have_the_same_clicks(survey, slipped)
  require start == State { ..layout.state(survey), pixels: pixels_in(slipped) },
    places.items == state.places
  require every step in layout.steps { is_filled(state, step.output(survey)) }
  require every clicks in layout.missed.items {
    every id in clicks { state.landing(survey, id) is none }
  }

  require every frame in layout.frames { frame.four.is_unbeaten(slipped, places, frame.candidates) }

  claim is_run(layout.frames, slipped, places)

  prove layout.is_planned(survey) and layout.has_every_step(survey)
  turns_ignore_pixels(layout.frames, survey, slipped)
  steps_are_obeyed(start, survey, layout.steps)
  steps_change_their_outputs(start, survey, layout.steps)
  prove every at, place in places.items {
    place == survey.landmarks[at].known or any frame in layout.frames { frame.measures(survey, at) }
  } by {
    prove is_output(survey, layout.steps, :place(at)) or start.agrees_on(state, :place(at))
  }

  prove every at, frame in layout.frames { stands(frame, slipped, places) } by {
    prove follows(frame, survey, layout.frames[..at])
    replayed_frame_stands(frame, layout, survey, slipped, state, places)
  }
}

proof fn replayed_frame_stands(
  frame: Frame,
  layout: Layout,
  survey: Survey,
  slipped: Survey,
  state: State,
  places: Places,
) {
  require have_the_same_clicks(survey, slipped),
    state.pixels == pixels_in(slipped),
    places.items == state.places
  require frame.has_its_steps(survey, layout), frame.four.corners(frame.candidates) == frame.corners
  require every id: ClickId {
    if frame.measured.has(id) or frame.missed.has(id) { survey.photo_of(id) == Int(frame.photo) }
  }

  require every step in layout.steps {
    state.obeys(survey, step) and is_filled(state, step.output(survey))
  }

  require every clicks in layout.missed.items {
    every id in clicks { state.landing(survey, id) is none }
  }

  require frame.four.is_unbeaten(slipped, places, frame.candidates)

  claim stands(frame, slipped, places)

  step = Step.solve(frame.photo, frame.corners)
  prove state.obeys(survey, step) and is_filled(state, step.output(survey))

  if state.mapping(Int(frame.photo)) is some(mapping) {
    prove every id: ClickId {
      if survey.photo_of(id) == Int(frame.photo) {
        landing(slipped, mapping, id) == state.landing(survey, id)
      }
    }

    prove every id in frame.missed { landing(slipped, mapping, id) is none }
    prove every id in frame.measured {
      landing(slipped, mapping, id) is not none
        and place_of(slipped, places, id) == landing(slipped, mapping, id)
    } by {
      missed = layout.missed.items[survey.landmark_of(id)]
      prove state.obeys(survey, :measure(id, missed))
        and is_filled(state, :place(survey.landmark_of(id)))
    }
  }
}
