part of refit

// No other photo clicks the landmark.
spec fn is_lone(survey: Survey, id: ClickId) -> Bool {
  opaque
  every other: ClickId {
    if survey.landmark_of(other) == survey.landmark_of(id) {
      survey.photo_of(other) == survey.photo_of(id)
    }
  }
}

spec fn tries_each_landmark_once(frame: Frame, survey: Survey) -> Bool {
  (every id in frame.measured { not frame.missed.has(id) })
    and every a in frame.measured + frame.missed {
      every b in frame.measured + frame.missed {
        a == b or survey.landmark_of(a) != survey.landmark_of(b)
      }
    }
}

// These clicks have put their landmarks where they land, and only lone ones have crossed the
// horizon.
spec fn are_measured(
  clicks: [ClickId],
  frame: Frame,
  survey: Survey,
  mapping: Mapping,
  before: Places,
  after: Places,
) -> Bool {
  after.items.size == before.items.size
    and (every id in clicks {
      ((landing(survey, mapping, id) is not none) == frame.measured.has(id) or is_lone(survey, id))
        and if sets_a_place(id, frame, survey, mapping) {
          place_of(survey, after, id) == landing(survey, mapping, id)
        }
    })
    and every at, place in after.items {
      place == before.items[at] or any id in clicks {
        survey.landmark_of(id) == at and sets_a_place(id, frame, survey, mapping)
      }
    }
}

spec fn sets_a_place(id: ClickId, frame: Frame, survey: Survey, mapping: Mapping) -> Bool {
  frame.measured.has(id) or landing(survey, mapping, id) is not none
}

spec fn is_refit(frame: Frame, survey: Survey, before: Places, after: Places) -> Bool {
  opaque
  any four: Four { is_refit_by(four, frame, survey, before, after) }
}

spec fn is_refit_by(
  four: Four,
  frame: Frame,
  survey: Survey,
  before: Places,
  after: Places,
) -> Bool {
  four.is_best(survey, before, frame.candidates)
    and four.corners(frame.candidates) is some(corners)
    and mapping_for(survey, before, corners) is some(mapping)
    and are_measured(frame.measured + frame.missed, frame, survey, mapping, before, after)
}

spec fn are_refitted(layout: Layout, count: Int, survey: Survey, places: Places) -> Bool {
  opaque
  0 <= count <= layout.frames.size
    and layout.frames.size == survey.photos.size
    and are_in_turn(layout.frames, survey)
    and only_adds_measured(layout.frames, survey, layout.places)
    and survey.is_linked()
    and every fresh: Layout {
      if is_whole_run(fresh, survey) {
        keep_pace(
          survey,
          layout.frames[..count],
          layout.places,
          fresh.frames[..count],
          fresh.places,
          places,
        )
      }
    }
}

// The same photos are solved, and they leave the rest the same references.
spec fn leave_the_same(survey: Survey, ours: [Frame], theirs: [Frame]) -> Bool {
  opaque
  ours.size == theirs.size
    and (every at in 0..ours.size { ours[at].photo == theirs[at].photo })
    and every id: ClickId {
      if every frame in ours { Int(frame.photo) != survey.photo_of(id) } {
        are_placed_alike(survey, ours, theirs, survey.landmark_of(id))
      }
    }
}

spec fn are_placed_alike(survey: Survey, ours: [Frame], theirs: [Frame], landmark: Int) -> Bool {
  is_reference(survey, ours, landmark) == is_reference(survey, theirs, landmark)
    and placer(survey, ours, landmark) == placer(survey, theirs, landmark)
}

// `places` has what their frames have placed. Other points are as they were, or lost if ours placed
// them.
spec fn keep_pace(
  survey: Survey,
  ours: [Frame],
  here: Places,
  theirs: [Frame],
  there: Places,
  places: Places,
) -> Bool {
  opaque
  leave_the_same(survey, ours, theirs)
    and places.items.size == survey.landmarks.size
    and here.items.size == survey.landmarks.size
    and there.items.size == survey.landmarks.size
    and every at, place in places.items {
      if is_reference(survey, theirs, at) {
        place == there.items[at]
      } else if is_reference(survey, ours, at) {
        place is none
      } else {
        place == here.items[at]
      }
    }
}

proof fn refit_can_start(survey: Survey, layout: Layout, slip: Slip, slipped: Survey) {
  require survey.is_linked(), layout.can_be_replayed(survey), slip.makes(survey, slipped)

  claim are_refitted(layout, 0, slipped, layout.places)
  claim every frame in layout.frames { tries_each_landmark_once(frame, slipped) }

  prove is_whole_run(layout, survey)

  turns_ignore_pixels(layout.frames, survey, slipped)
  prove every fresh: Layout {
    if is_whole_run(fresh, slipped) {
      keep_pace(
        slipped,
        layout.frames[..0],
        layout.places,
        fresh.frames[..0],
        fresh.places,
        layout.places,
      )
    }
  } by {
    known_points_stay(fresh.frames, slipped, fresh.places)
  }

  prove every at, frame in layout.frames { tries_each_landmark_once(frame, slipped) } by {
    prove every id in frame.measured { not frame.missed.has(id) }
    prove follows(frame, slipped, layout.frames[..at])
    prove every id in frame.measured + frame.missed { slipped.photo_of(id) == Int(frame.photo) }
  }
}

proof fn candidates_are_its_own(frame: Frame, survey: Survey, earlier: [Frame]) {
  require survey.is_linked(), follows(frame, survey, earlier)

  claim every each in frame.candidates { survey.photo_of(each.click) == Int(frame.photo) }

  listed = references_among(survey, earlier, survey.photos[Int(frame.photo)].clicks)
  prove are_drawn_from(frame.candidates, listed)
}

proof fn same_turn(frame: Frame, survey: Survey, ours: [Frame], theirs: [Frame]) {
  require survey.is_linked(), leave_the_same(survey, ours, theirs), follows(frame, survey, ours)

  claim follows(frame, survey, theirs)

  prove every photo in 0..survey.photos.size {
    is_ready(survey, ours, photo) == is_ready(survey, theirs, photo)
  }

  prove is_ready(survey, ours, Int(frame.photo))

  candidates_are_its_own(frame, survey, ours)
}

// Their next frame is for the same photo, and has the mapping that the refit found.
proof fn same_mapping(
  survey: Survey,
  theirs: [Frame],
  our: Frame,
  their: Frame,
  four: Four,
  before: Places,
  there: Places,
) {
  require follows(our, survey, theirs), follows(their, survey, theirs), stands(their, survey, there)
  require agree_on_references(survey, theirs, before, there),
    four.is_best(survey, before, our.candidates)

  claim our.photo == their.photo and four.corners(our.candidates) == their.corners
  claim mapping_for(survey, before, their.corners) is some(mapping)
    and lands_as_listed(their, survey, there, mapping)

  prove our.photo == their.photo
  prove our.candidates == their.candidates

  same_four(their, survey, theirs, before, there)
  best_is_unique(four, their.four, survey, before, our.candidates)
}

proof fn pace_is_kept(
  survey: Survey,
  ours: [Frame],
  our: Frame,
  here: Places,
  theirs: [Frame],
  their: Frame,
  there: Places,
  before: Places,
  after: Places,
) {
  require survey.is_linked(),
    keep_pace(survey, ours, here, theirs, there, before),
    is_refit(our, survey, before, after)
  require follows(our, survey, ours), follows(their, survey, theirs), stands(their, survey, there)

  claim keep_pace(survey, ours + [our], here, theirs + [their], there, after)

  same_turn(our, survey, ours, theirs)
  prove every four: Four {
    if is_refit_by(four, our, survey, before, after) {
      keep_pace(survey, ours + [our], here, theirs + [their], there, after)
    }
  } by {
    same_mapping(survey, theirs, our, their, four, before, there)
    if mapping_for(survey, before, their.corners) is some(mapping) {
      prove tries_the_rest(our, survey, ours)
        and tries_the_rest(our, survey, theirs)
        and tries_the_rest(their, survey, theirs)
      only_lone_ones_differ(survey, ours, our, theirs, their)
      places_keep_pace(survey, ours, our, here, theirs, their, there, before, after, mapping)
    }
  }
}

proof fn only_lone_ones_differ(
  survey: Survey,
  ours: [Frame],
  our: Frame,
  theirs: [Frame],
  their: Frame,
) {
  require leave_the_same(survey, ours, theirs), our.photo == their.photo
  require every id: ClickId {
    if our.measured.has(id) != their.measured.has(id) {
      is_lone(survey, id) and survey.photo_of(id) == Int(our.photo)
    }
  }

  claim leave_the_same(survey, ours + [our], theirs + [their])

  prove every id: ClickId {
    if survey.photo_of(id) != Int(our.photo) {
      our.measures(survey, survey.landmark_of(id)) == their.measures(survey, survey.landmark_of(id))
    }
  }
}

proof fn places_keep_pace(
  survey: Survey,
  ours: [Frame],
  our: Frame,
  here: Places,
  theirs: [Frame],
  their: Frame,
  there: Places,
  before: Places,
  after: Places,
  mapping: Mapping,
) {
  require keep_pace(survey, ours, here, theirs, there, before),
    leave_the_same(survey, ours + [our], theirs + [their])
  require our.photo == their.photo,
    tries_the_rest(our, survey, theirs),
    tries_the_rest(their, survey, theirs)
  require lands_as_listed(their, survey, there, mapping)
  require are_measured(our.measured + our.missed, our, survey, mapping, before, after)

  claim keep_pace(survey, ours + [our], here, theirs + [their], there, after)

  prove every at, place in after.items {
    if their.measures(survey, at) { place == there.items[at] }
  }

  prove every at, place in after.items {
    if our.measures(survey, at) and not their.measures(survey, at) {
      place is none and not is_reference(survey, theirs, at)
    }
  }

  prove every at: Int {
    is_reference(survey, ours + [our], at)
        == (is_reference(survey, ours, at) or our.measures(survey, at))
      and is_reference(survey, theirs + [their], at)
        == (is_reference(survey, theirs, at) or their.measures(survey, at))
  }
}

proof fn next_frames_keep_pace(
  layout: Layout,
  at: Int,
  survey: Survey,
  before: Places,
  after: Places,
  fresh: Layout,
) {
  require 0 <= at < layout.frames.size,
    are_refitted(layout, at, survey, before),
    is_whole_run(fresh, survey)
  require is_refit(layout.frames[at], survey, before, after)

  claim at < fresh.frames.size
    and keep_pace(
      survey,
      layout.frames[..at + 1],
      layout.places,
      fresh.frames[..at + 1],
      fresh.places,
      after,
    )

  (ours, theirs) = (layout.frames, fresh.frames)
  pace_is_kept(
    survey,
    ours[..at],
    ours[at],
    layout.places,
    theirs[..at],
    theirs[at],
    fresh.places,
    before,
    after,
  )
}

proof fn one_more_photo(layout: Layout, at: Int, survey: Survey, before: Places, after: Places) {
  require 0 <= at < layout.frames.size, are_refitted(layout, at, survey, before)
  require every fresh: Layout {
    if is_whole_run(fresh, survey) { is_refit(layout.frames[at], survey, before, after) }
  }

  claim are_refitted(layout, at + 1, survey, after)

  prove every fresh: Layout {
    if is_whole_run(fresh, survey) {
      keep_pace(
        survey,
        layout.frames[..at + 1],
        layout.places,
        fresh.frames[..at + 1],
        fresh.places,
        after,
      )
    }
  } by {
    next_frames_keep_pace(layout, at, survey, before, after, fresh)
  }
}

proof fn unreached_photo_is_kept(
  survey: Survey,
  layout: Layout,
  at: Int,
  slip: Slip,
  slipped: Survey,
  places: Places,
) {
  require 0 <= at < layout.frames.size, survey.is_linked(), layout.can_be_replayed(survey)
  require slip.makes(survey, slipped), are_refitted(layout, at, slipped, places)
  require survey.photo_of(slip.click) != Int(layout.frames[at].photo)
  require every each in layout.frames[at].candidates {
    place_of(survey, places, each.click) == place_of(survey, layout.places, each.click)
  }

  claim are_refitted(layout, at + 1, slipped, places)

  (frame, earlier) = (layout.frames[at], layout.frames[..at])
  candidates_are_its_own(frame, survey, earlier)
  prove every id in frame.measured + frame.missed { survey.photo_of(id) == Int(frame.photo) }

  prove every fresh: Layout {
    if is_whole_run(fresh, slipped) { is_refit(frame, slipped, places, places) }
  } by {
    later_points_are_unmoved(
      slipped,
      earlier,
      frame,
      layout.places,
      fresh.frames[..at],
      fresh.places,
      places,
    )
    same_inputs_need_no_refit(frame, survey, layout.places, slipped, places)
  }

  one_more_photo(layout, at, slipped, places, places)
}

proof fn later_points_are_unmoved(
  survey: Survey,
  ours: [Frame],
  our: Frame,
  here: Places,
  theirs: [Frame],
  there: Places,
  places: Places,
) {
  require survey.is_linked(),
    keep_pace(survey, ours, here, theirs, there, places),
    follows(our, survey, ours)

  claim every id in our.measured { place_of(survey, places, id) == place_of(survey, here, id) }
}

proof fn same_inputs_need_no_refit(
  frame: Frame,
  a: Survey,
  here: Places,
  b: Survey,
  places: Places,
) {
  require stands(frame, a, here), frame.four.corners(frame.candidates) == frame.corners
  require every id in frame.measured + frame.missed {
    a.clicks.get(Int(id)) == b.clicks.get(Int(id))
  }

  require every id in frame.measured { place_of(a, here, id) == place_of(b, places, id) }
  require every each in frame.candidates {
    a.clicks.get(Int(each.click)) == b.clicks.get(Int(each.click))
      and place_of(a, here, each.click) == place_of(b, places, each.click)
  }

  claim is_refit(frame, b, places, places)

  candidates = frame.candidates
  prove every four: Four {
    four.standing(a, candidates) == four.standing(b, candidates)
      and four.can_be_used(a, here, candidates) == four.can_be_used(b, places, candidates)
  }

  prove every four: Four {
    four.is_better(frame.four, a, candidates) == four.is_better(frame.four, b, candidates)
  }

  prove frame.four.is_best(b, places, candidates)
  prove mapping_for(a, here, frame.corners) == mapping_for(b, places, frame.corners)
  prove is_refit_by(frame.four, frame, b, places, places)
}

proof fn all_are_refitted(layout: Layout, survey: Survey, places: Places) {
  require are_refitted(layout, layout.frames.size, survey, places)

  claim every fresh: Layout {
    if is_whole_run(fresh, survey) { fresh.places.items == places.items }
  }
}
