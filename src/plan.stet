// What a run chooses: the order of the photos, their fours, and which clicks they measure. These
// rules leave no freedom, so claims can say what a fresh run would do without making one.
part proofs/plan

import ./chain { Frame, Layout, is_reference }
import ./four { Candidate, Four, Reference, best_is_unique, candidates_among, in_groups }
import ./mapping { Mapping }
import ./places { Places, place_of, quad_in_photo, quad_on_slab }
import ./point { Point }
import ./step { solution }
import ./survey { ClickId, PhotoId, Survey }

// The photo that measured the landmark, if one of these did.
pub spec fn placer(survey: Survey, frames: [Frame], landmark: Int) -> PhotoId? {
  frame = frames.last() else return none
  if frame.measures(survey, landmark) { return frame.photo }
  placer(survey, frames[..frames.size - 1], landmark)
}

// Those of the clicks that are references once the `earlier` frames are solved.
pub spec fn references_among(
  survey: Survey,
  earlier: [Frame],
  clicks: [ClickId],
) -> List<Reference> {
  claim result.size <= clicks.size and every reference in result { clicks.has(reference.click) }

  click = clicks.last() else return []
  before = references_among(survey, earlier, clicks[..clicks.size - 1])
  landmark = survey.landmark_of(click)
  if not is_reference(survey, earlier, landmark) { return before }
  before + [Reference { click, placed_by: placer(survey, earlier, landmark) }]
}

pub spec fn are_drawn_from(candidates: [Candidate], references: [Reference]) -> Bool {
  opaque
  references.size <= Size.max_items() and candidates_among(in_groups(references)) == candidates
}

pub spec fn is_ready(survey: Survey, earlier: [Frame], photo: Int) -> Bool {
  opaque
  survey.photos.get(photo) is some(taken)
    and references_among(survey, earlier, taken.clicks).size >= 4
    and every frame in earlier { Int(frame.photo) != photo }
}

pub spec fn is_next(survey: Survey, earlier: [Frame], photo: PhotoId) -> Bool {
  opaque
  is_ready(survey, earlier, Int(photo))
    and every other in 0..Int(photo) { not is_ready(survey, earlier, other) }
}

pub spec fn are_the_candidates(
  candidates: [Candidate],
  survey: Survey,
  earlier: [Frame],
  photo: PhotoId,
) -> Bool {
  opaque
  survey.photos.get(Int(photo)) is some(taken)
    and are_drawn_from(candidates, references_among(survey, earlier, taken.clicks))
    and every candidate in candidates {
      is_reference(survey, earlier, survey.landmark_of(candidate.click))
    }
}

pub spec fn tries_the_rest(frame: Frame, survey: Survey, earlier: [Frame]) -> Bool {
  opaque
  every id: ClickId {
    (frame.measured.has(id) or frame.missed.has(id))
      == (survey.photo_of(id) == Int(frame.photo)
        and not is_reference(survey, earlier, survey.landmark_of(id)))
  }
}

// These rules look at which points are clicked in which photos, and at no pixel.
pub spec fn follows(frame: Frame, survey: Survey, earlier: [Frame]) -> Bool {
  opaque
  is_next(survey, earlier, frame.photo)
    and are_the_candidates(frame.candidates, survey, earlier, frame.photo)
    and frame.four.corners(frame.candidates) == frame.corners
    and tries_the_rest(frame, survey, earlier)
}

pub spec fn are_in_turn(frames: [Frame], survey: Survey) -> Bool {
  opaque
  every at, frame in frames { follows(frame, survey, frames[..at]) }
}

pub spec fn mapping_for(survey: Survey, places: Places, corners: [ClickId; 4]) -> Mapping? {
  opaque
  solution(try quad_in_photo(survey, corners), try quad_on_slab(survey, places, corners))
}

pub spec fn landing(survey: Survey, mapping: Mapping, click: ClickId) -> Point? {
  opaque
  mapping.apply((try survey.clicks.get(Int(click))).pixel)
}

pub spec fn lands_as_listed(
  frame: Frame,
  survey: Survey,
  places: Places,
  mapping: Mapping,
) -> Bool {
  (every id in frame.missed { landing(survey, mapping, id) is none })
    and every id in frame.measured {
      landing(survey, mapping, id) is not none
        and place_of(survey, places, id) == landing(survey, mapping, id)
    }
}

// With these pixels and places, the frame's four is the best, and measures just what the frame
// lists.
pub spec fn stands(frame: Frame, survey: Survey, places: Places) -> Bool {
  opaque
  frame.four.is_best(survey, places, frame.candidates)
    and mapping_for(survey, places, frame.corners) is some(mapping)
    and lands_as_listed(frame, survey, places, mapping)
}

pub spec fn only_adds_measured(frames: [Frame], survey: Survey, places: Places) -> Bool {
  opaque
  places.items.size == survey.landmarks.size and every at, place in places.items {
    place == survey.landmarks[at].known or any frame in frames { frame.measures(survey, at) }
  }
}

// The frames make the choices that the rules call for, and lead to these places.
pub spec fn is_run(frames: [Frame], survey: Survey, places: Places) -> Bool {
  are_in_turn(frames, survey)
    and only_adds_measured(frames, survey, places)
    and every frame in frames { stands(frame, survey, places) }
}

// The layout is a run that has solved every photo.
pub spec fn is_whole_run(layout: Layout, survey: Survey) -> Bool {
  layout.frames.size == survey.photos.size and is_run(layout.frames, survey, layout.places)
}

pub proof fn runs_agree(
  survey: Survey,
  ours: [Frame],
  here: Places,
  theirs: [Frame],
  there: Places,
) {
  require is_run(ours, survey, here), is_run(theirs, survey, there), ours.size == theirs.size

  claim here.items == there.items

  // By induction: the same past gives the same next photo, candidates, four and places.
  starts_agree(survey, ours, here, theirs, there, ours.size)
}

// The surveys differ only in their pixels.
pub spec fn have_the_same_clicks(a: Survey, b: Survey) -> Bool {
  opaque
  a == Survey { ..b, clicks: a.clicks } and a.clicks.size == b.clicks.size and every id: ClickId {
    a.photo_of(id) == b.photo_of(id) and a.landmark_of(id) == b.landmark_of(id)
  }
}

pub proof fn turns_ignore_pixels(frames: [Frame], a: Survey, b: Survey) {
  require have_the_same_clicks(a, b), are_in_turn(frames, a)

  claim are_in_turn(frames, b)

  prove every at, frame in frames { follows(frame, b, frames[..at]) } by {
    same_past_same_turn(frame, a, frames[..at], b, frames[..at])
  }
}
