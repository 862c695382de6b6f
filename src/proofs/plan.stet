part of plan

// The two lists of frames leave the next photo the same things to go on.
spec fn are_alike(a: Survey, ours: [Frame], b: Survey, theirs: [Frame]) -> Bool {
  ours.size == theirs.size
    and (every at in 0..ours.size { ours[at].photo == theirs[at].photo })
    and every landmark: Int {
      is_reference(a, ours, landmark) == is_reference(b, theirs, landmark)
        and placer(a, ours, landmark) == placer(b, theirs, landmark)
    }
}

proof fn same_references(a: Survey, ours: [Frame], b: Survey, theirs: [Frame], clicks: [ClickId]) {
  require have_the_same_clicks(a, b), are_alike(a, ours, b, theirs)

  claim references_among(a, ours, clicks) == references_among(b, theirs, clicks)

  if clicks.last() is some(click) {
    same_references(a, ours, b, theirs, clicks[..clicks.size - 1])
  }
}

proof fn same_past_same_turn(frame: Frame, a: Survey, ours: [Frame], b: Survey, theirs: [Frame]) {
  require have_the_same_clicks(a, b), are_alike(a, ours, b, theirs), follows(frame, a, ours)

  claim follows(frame, b, theirs)

  prove every photo in 0..a.photos.size {
    is_ready(a, ours, photo) == is_ready(b, theirs, photo)
  } by {
    same_references(a, ours, b, theirs, a.photos[photo].clicks)
  }
}

pub spec fn agree_on_references(
  survey: Survey,
  frames: [Frame],
  here: Places,
  there: Places,
) -> Bool {
  every at: Int {
    if is_reference(survey, frames, at) { here.items.get(at) == there.items.get(at) }
  }
}

// What a frame makes of the places depends only on those of its references.
pub proof fn same_four(
  frame: Frame,
  survey: Survey,
  earlier: [Frame],
  here: Places,
  there: Places,
) {
  require follows(frame, survey, earlier), agree_on_references(survey, earlier, here, there)

  claim frame.four.is_best(survey, here, frame.candidates)
    == frame.four.is_best(survey, there, frame.candidates)
  claim mapping_for(survey, here, frame.corners) == mapping_for(survey, there, frame.corners)

  prove every candidate in frame.candidates {
    place_of(survey, here, candidate.click) == place_of(survey, there, candidate.click)
  }

  prove every four: Four {
    four.can_be_used(survey, here, frame.candidates)
      == four.can_be_used(survey, there, frame.candidates)
  }
}

proof fn frames_agree(
  survey: Survey,
  earlier: [Frame],
  our: Frame,
  here: Places,
  their: Frame,
  there: Places,
) {
  require follows(our, survey, earlier), follows(their, survey, earlier)
  require stands(our, survey, here), stands(their, survey, there)
  require agree_on_references(survey, earlier, here, there)

  claim our.photo == their.photo
  claim every id: ClickId { our.measured.has(id) == their.measured.has(id) }
  claim every id in our.measured {
    place_of(survey, here, id) is not none
      and place_of(survey, here, id) == place_of(survey, there, id)
  }

  prove our.photo == their.photo
  prove our.candidates == their.candidates

  same_four(our, survey, earlier, here, there)
  best_is_unique(our.four, their.four, survey, there, our.candidates)
  prove every id: ClickId {
    (our.measured.has(id) or our.missed.has(id)) == (their.measured.has(id) or their.missed.has(id))
  } by {
    prove tries_the_rest(our, survey, earlier) and tries_the_rest(their, survey, earlier)
  }

  if mapping_for(survey, here, our.corners) is some(mapping) {
    prove lands_as_listed(our, survey, here, mapping)
      and lands_as_listed(their, survey, there, mapping)
  }
}

pub proof fn known_points_stay(frames: [Frame], survey: Survey, places: Places) {
  require are_in_turn(frames, survey), only_adds_measured(frames, survey, places)

  claim places.items.size == survey.landmarks.size
  claim every at, landmark in survey.landmarks {
    if landmark.known is not none { places.items[at] == landmark.known }
  }
}

proof fn starts_agree(
  survey: Survey,
  ours: [Frame],
  here: Places,
  theirs: [Frame],
  there: Places,
  count: Int,
) {
  require is_run(ours, survey, here),
    is_run(theirs, survey, there),
    0 <= count <= ours.size,
    ours.size == theirs.size

  claim are_alike(survey, ours[..count], survey, theirs[..count])
  claim agree_on_references(survey, ours[..count], here, there)

  if count == 0 {
    known_points_stay(ours, survey, here)
    known_points_stay(theirs, survey, there)
  } else {
    at = count - 1
    starts_agree(survey, ours, here, theirs, there, at)
    next_ones_agree(survey, ours[..at], ours[at], here, theirs[..at], theirs[at], there)
  }
}

proof fn next_ones_agree(
  survey: Survey,
  ours: [Frame],
  our: Frame,
  here: Places,
  theirs: [Frame],
  their: Frame,
  there: Places,
) {
  require are_alike(survey, ours, survey, theirs), agree_on_references(survey, ours, here, there)
  require follows(our, survey, ours), follows(their, survey, theirs)
  require stands(our, survey, here), stands(their, survey, there)

  claim are_alike(survey, ours + [our], survey, theirs + [their])
  claim agree_on_references(survey, ours + [our], here, there)

  same_past_same_turn(their, survey, theirs, survey, ours)
  frames_agree(survey, ours, our, here, their, there)
  prove every landmark: Int {
    our.measures(survey, landmark) == their.measures(survey, landmark)
  }
}

// A run stays one as a frame is added that measures only new landmarks.
pub proof fn run_grows(
  frames: [Frame],
  added: Frame,
  survey: Survey,
  before: Places,
  after: Places,
) {
  require is_run(frames, survey, before), follows(added, survey, frames)
  require added.four.is_best(survey, before, added.candidates)
  require mapping_for(survey, before, added.corners) == added.mapping,
    lands_as_listed(added, survey, after, added.mapping)
  require after.items.size == before.items.size
  require every at, place in after.items { place == before.items[at] or added.measures(survey, at) }

  claim is_run(frames + [added], survey, after)

  all = frames + [added]

  prove only_adds_measured(all, survey, after)
  prove tries_the_rest(added, survey, frames)
  same_four(added, survey, frames, before, after)
  prove every at, frame in frames { stands(frame, survey, after) } by {
    frame_still_stands(frames, at, survey, before, after)
  }
}

proof fn frame_still_stands(
  frames: [Frame],
  at: Int,
  survey: Survey,
  before: Places,
  after: Places,
) {
  require 0 <= at < frames.size, are_in_turn(frames, survey), stands(frames[at], survey, before)
  require agree_on_references(survey, frames, before, after)

  claim stands(frames[at], survey, after)

  frame = frames[at]

  same_four(frame, survey, frames[..at], before, after)
  prove every id in frame.measured { place_of(survey, before, id) == place_of(survey, after, id) }
}
