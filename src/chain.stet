// Lays every photo out on the slab. A photo is solved from points that are known, or that an
// earlier photo has placed, and then it places its other points.
part proofs/chain, proofs/choices

import ./four { Candidate, Four, Reference, best_four, candidates_among, first_four, in_groups }
import ./mapping {
  Mapping, Quad, four_points_make_it_invertible, four_points_settle_it, has_three_in_line,
  lands_at_one_place, solve,
}
import ./places { Places, pixels_of, place_of, places_of, quad_in_photo, quad_on_slab, references }
import ./plan {
  are_the_candidates, follows, have_the_same_clicks, is_next, is_ready, is_run, landing,
  lands_as_listed, mapping_for, placer, references_among, run_grows, stands, turns_ignore_pixels,
}
import ./point { Point }
import ./refusals { refused, too_few_references }
import ./step {
  Slot, State, Step, is_output, one_more_step, solution, steps_are_obeyed,
  steps_change_their_outputs, with_slot,
}
import ./survey { ClickId, LandmarkId, PhotoId, Survey }

// A solved photo. Each of its clicks is in just one of `corners`, `checks`, `measured` and
// `missed`. A further reference is in `checks` even if it's clicked beyond the horizon.
pub data Frame {
  photo: PhotoId,
  mapping: Mapping,
  candidates: List<Candidate>,
  four: Four,                    // Where the corners are among the candidates.
  corners: [ClickId; 4],         // The references that define the mapping.
  checks: List<ClickId>,         // Any further references.
  measured: List<ClickId> = [],  // The clicks that placed a landmark.
  missed: List<ClickId> = [],    // Those that would have, but for the horizon.
}

// The frames and steps are in the order they were solved, so each depends only on earlier ones.
pub data Layout {
  frames: List<Frame>,
  steps: List<Step>,
  places: Places,
  placed_by: SideTable<LandmarkId, PhotoId?>,  // None for a known landmark.
  // The clicks that the horizon kept from placing it.
  missed: SideTable<LandmarkId, List<ClickId>>,
}

// The frame's mapping takes this click exactly to its landmark's place.
pub spec fn Frame.fits(self, survey: Survey, places: Places, id: ClickId) -> Bool {
  survey.clicks.get(Int(id)) is some(click)
    and places.items.get(Int(click.landmark)) is some(some(place))
    and @mapping.takes(click.pixel, place)
}

// No place that's in `before` has changed.
spec fn keeps_places(before: Places, after: Places) -> Bool {
  before.items.size == after.items.size and every at in 0..before.items.size {
    if before.items[at] is not none { after.items[at] == before.items[at] }
  }
}

pub spec fn Layout.is_exact(self, survey: Survey) -> Bool {
  every frame in @frames {
    (every id in frame.corners { frame.fits(survey, @places, id) })
      and (every id in frame.measured { frame.fits(survey, @places, id) })
  }
}

pub spec fn Layout.keeps_known(self, survey: Survey) -> Bool {
  @places.items.size == survey.landmarks.size and every at, landmark in survey.landmarks {
    if landmark.known is not none { @places.items[at] == landmark.known }
  }
}

pub spec fn Frame.measures(self, survey: Survey, landmark: Int) -> Bool {
  any id in @measured {
    survey.clicks.get(Int(id)) is some(click) and Int(click.landmark) == landmark
  }
}

pub spec fn Layout.invents_nothing(self, survey: Survey) -> Bool {
  every at, place in @places.items {
    place is none
      or (survey.landmarks.get(at) is some(landmark) and landmark.known is not none)
      or any frame in @frames { frame.measures(survey, at) }
  }
}

pub spec fn Frame.has_none_in_line(self, survey: Survey, places: Places) -> Bool {
  opaque
  quad_in_photo(survey, @corners) is some(in_photo)
    and quad_on_slab(survey, places, @corners) is some(on_slab)
    and not has_three_in_line(in_photo)
    and not has_three_in_line(on_slab)
}

pub spec fn Layout.solves_each_photo_once(self, survey: Survey) -> Bool {
  @frames.size == survey.photos.size and every photo in 0..survey.photos.size {
    @frames.count(frame => Int(frame.photo) == photo) == 1
  }
}

// The frame lists all its photo's clicks, and no others.
pub spec fn Frame.has_its_own_clicks(self, survey: Survey) -> Bool {
  opaque
  every id: ClickId {
    (survey.photo_of(id) == Int(@photo))
      == (@corners.has(id) or @checks.has(id) or @measured.has(id) or @missed.has(id))
  }
}

pub spec fn Frame.is_on_slab(self, survey: Survey, id: ClickId) -> Bool {
  survey.clicks.get(Int(id)) is some(click) and @mapping.side(click.pixel) > 0
}

// Only the horizon keeps a click from giving its landmark a place.
pub spec fn Frame.places_all_it_can(self, survey: Survey, places: Places) -> Bool {
  opaque
  (every id in @missed { not @is_on_slab(survey, id) }) and every id: ClickId {
    if survey.photo_of(id) == Int(@photo) {
      @missed.has(id) or place_of(survey, places, id) is not none
    }
  }
}

// A click on a point that's known, or that an earlier photo measured, is a corner or a check.
pub spec fn Layout.uses_every_reference(self, survey: Survey) -> Bool {
  opaque
  every at, frame in @frames {
    every id: ClickId {
      if survey.photo_of(id) == Int(frame.photo)
          and is_reference(survey, @frames[..at], survey.landmark_of(id)) {
        frame.corners.has(id) or frame.checks.has(id)
      }
    }
  }
}

pub spec fn is_reference(survey: Survey, earlier: [Frame], landmark: Int) -> Bool {
  (survey.landmarks.get(landmark) is some(named) and named.known is not none)
    or any frame in earlier { frame.measures(survey, landmark) }
}

// Each photo's mapping, if it has a frame.
pub spec fn mappings_in(survey: Survey, frames: [Frame]) -> List<Mapping?> {
  claim result.size == survey.photos.size
  claim every photo, mapping in result {
    (mapping is not none) == any frame in frames { Int(frame.photo) == photo }
  }

  frame = frames.last() else return survey.photos.map(_ => no_mapping())
  with_slot(mappings_in(survey, frames[..frames.size - 1]), Int(frame.photo), some(frame.mapping))
}

spec fn no_mapping() -> Mapping? { none }

pub spec fn pixels_in(survey: Survey) -> List<Point> { survey.clicks.map(click => click.pixel) }

pub spec fn Layout.state(self, survey: Survey) -> State {
  State { pixels: pixels_in(survey), mappings: mappings_in(survey, @frames), places: @places.items }
}

pub spec fn Layout.is_solved(self, survey: Survey) -> Bool {
  @state(survey).is_solved_by(survey, @steps)
}

// Every frame and every measured click has its step.
spec fn Layout.has_every_step(self, survey: Survey) -> Bool {
  opaque
  every frame in @frames { frame.has_its_steps(survey, self) }
}

spec fn Frame.has_its_steps(self, survey: Survey, layout: Layout) -> Bool {
  opaque
  layout.steps.has(:solve(@photo, @corners))
    and (every id in @missed {
      layout.missed.items.get(survey.landmark_of(id)) is some(missed) and missed.has(id)
    })
    and every id in @measured {
      place_of(survey, layout.places, id) is not none
        and layout.missed.items.get(survey.landmark_of(id)) is some(missed)
        and layout.steps.has(:measure(id, missed))
    }
}

// Where each landmark really is, and how each photo's camera really maps pixels to the slab.
pub spec data Truth { places: List<Point>, cameras: List<Mapping> }

pub spec fn Truth.agrees_with(self, landmark: Int, place: Point?) -> Bool {
  found = place else return true
  @places.get(landmark) is some(real) and real.is_at(found)
}

// Every known position and every click is free of error.
pub spec fn Truth.is_shown_by(self, survey: Survey) -> Bool {
  opaque
  (every at, landmark in survey.landmarks { @agrees_with(at, landmark.known) })
    and every click in survey.clicks {
      @cameras.get(Int(click.photo)) is some(camera)
        and @places.get(Int(click.landmark)) is some(place)
        and camera.takes(click.pixel, place)
    }
}

pub spec fn recover_the_truth(survey: Survey, places: Places) -> Bool {
  opaque
  every truth: Truth {
    if truth.is_shown_by(survey) {
      every at, place in places.items { truth.agrees_with(at, place) }
    }
  }
}

// All that it takes to tell whether the steps, done again, still make a run.
pub spec fn Layout.can_be_replayed(self, survey: Survey) -> Bool {
  opaque
  @is_sound(survey) and @is_planned(survey) and @frames.size == survey.photos.size
}

pub fn lay_out(survey: Survey) -> Layout {
  proved require survey.is_linked()

  // In every photo of a chain, the four defining clicks and each measured one are on the slab's
  // side of the horizon, and land exactly on their landmarks' final places.
  claim if succeeds { result.is_exact(survey) }

  // A known position is never changed, and any other place comes from one of those clicks.
  claim if succeeds {
    result.keeps_known(survey) and result.invents_nothing(survey)
  }

  // No photo and no click is left out, and a click on the slab's side gets its landmark a place.
  claim if succeeds { result.solves_each_photo_once(survey) }
  claim if succeeds { result.uses_every_reference(survey) }
  claim if succeeds {
    every frame in result.frames {
      frame.has_its_own_clicks(survey) and frame.places_all_it_can(survey, result.places)
    }
  }

  // No photo is solved from four points of which three are on one line.
  claim if succeeds {
    every frame in result.frames { frame.has_none_in_line(survey, result.places) }
  }

  claim if succeeds {
    every frame in result.frames { frame.mapping.is_invertible() }
  }

  // From clicks with no error, every place is the real one, at any slant and down any chain.
  claim if succeeds { recover_the_truth(survey, result.places) }

  // The steps give exactly these mappings and places.
  claim if succeeds { result.has_every_step(survey) }
  claim if succeeds { result.is_solved(survey) }

  // The photos are taken in turn, and each is defined by the best usable four of its candidates.
  claim if succeeds { is_run(result.frames, survey, result.places) }
  claim if succeeds { result.can_be_replayed(survey) }

  // A survey is refused only if a photo has no usable four, or lacks references.
  claim fails == (solve failed _ or too_few_references called)
  claim (solve failed _) == (best_four returned none)

  var layout = Layout {
    frames: [],
    steps: [],
    places: Places.filled_by(survey.landmarks, each => each.known),
    placed_by: SideTable<LandmarkId, PhotoId?>.filled(survey.landmarks, none),
    missed: SideTable<LandmarkId, List<ClickId>>.filled(survey.landmarks, []),
  }

  var waiting = List<PhotoId>()
  for photo: PhotoId, _ in survey.photos {
    invariant waiting.size == Int(photo)
    invariant every at, each in waiting { Int(each) == at }

    waiting.push(photo)
  }

  while not waiting.is_empty() {
    invariant layout.is_sound(survey)
    invariant layout.is_planned(survey) and are_in_file_order(waiting)
    invariant layout.frames.size + waiting.size == survey.photos.size

    // Each photo is either solved or waiting.
    invariant every at in 0..survey.photos.size {
      layout.frames.count(frame => Int(frame.photo) == at) + waiting.count(each => Int(each) == at)
        == 1
    }

    ready = waiting.find_where(photo => references(survey, layout.places, photo).size >= 4)
      else fail too_few_references(survey, layout.places, waiting)
    proof first_ready_is_next(layout, survey, waiting, ready)
    layout.add(survey, waiting.remove(ready))
  }

  layout
}

pub spec fn Layout.mapping(self, photo: PhotoId) -> Mapping? {
  opaque
  @frames[try @frames.find_where(frame => frame.photo == photo)].mapping
}

pub fn Layout.mapping_of(self, photo: PhotoId) -> Mapping {
  claim @mapping(photo) == result

  frame = @frames.first_where(frame => frame.photo == photo) else panic("every photo is solved")
  frame.mapping
}

fn Layout.add(edit self, survey: Survey, photo: PhotoId) {
  proved require survey.is_linked(), @is_sound(survey)
  proved require @frames.count(frame => Int(frame.photo) == Int(photo)) == 0
  proved require @is_planned(survey), is_next(survey, @frames, photo)

  claim if succeeds { @is_sound(survey) and @is_planned(survey) }
  claim if succeeds {
    @frames.last() is some(added) and added.photo == photo and @frames == old @frames + [added]
  }

  claim fails == (solve failed _)
  claim fails == (best_four returned none)

  (found, candidates) = @candidates(survey, photo)

  // If no four is usable, `solve` says what's wrong with the first.
  four = best_four(survey, @places, candidates) else first_four
  corners = four.clicks(candidates)
  mapping = solve(pixels_of(survey, corners), places_of(survey, @places, corners)) catch refusal {
    fail refused(survey, photo, corners, refusal)
  }

  prove four.can_be_used(survey, @places, candidates)
  checks = found.filter(id => not corners.has(id))
  var frame = Frame { photo, mapping, candidates, four, corners, checks }
  @steps.push(:solve(photo, corners))
  proof solving_is_recorded(old self, self, survey, frame)
  prove every id in corners { frame.fits(survey, @places, id) }
  prove every id: ClickId { found.has(id) == (corners.has(id) or frame.checks.has(id)) }
  prove frame.has_the_references(survey, @places)
  spec (unfinished, solved) = (self, frame)
  @finish(survey, frame)
  proof plan_grows(old self, unfinished, self, survey, solved)
}

// Returns the photo's references in the order of their groups, and the candidates among them.
fn Layout.candidates(self, survey: Survey, photo: PhotoId) -> (List<ClickId>, List<Candidate>) {
  proved require @has_sound_frames(survey), @is_planned(survey)

  claim are_the_candidates(result.1, survey, @frames, photo)
  claim survey.photos.get(Int(photo)) is some(taken) and every id: ClickId {
    result.0.has(id) == (taken.clicks.has(id) and place_of(survey, @places, id) is not none)
  }

  claim every candidate in result.1 { result.0.has(candidate.click) }

  clicks = references(survey, @places, photo)
  listed =
    clicks.map(click => Reference { click, placed_by: @placed_by[survey.clicks[click].landmark] })
  grouped = in_groups(listed)
  found = grouped.map(each => each.click)
  prove every at, id in found { clicks.has(id) } by { prove listed.has(grouped[at]) }
  candidates = candidates_among(grouped)
  proof references_are_listed(self, survey, survey.photos[photo].clicks)
  prove listed == references_among(survey, @frames, survey.photos[photo].clicks)
  (found, candidates)
}

// Measures the frame's other clicks, and adds it.
fn Layout.finish(edit self, survey: Survey, take solved: Frame) {
  proved require survey.is_linked(), @has_sound_frames(survey), @is_recording(survey, solved)
  proved require solved.has_none_in_line(survey, @places),
    solved.has_the_references(survey, @places)
  proved require every id in solved.corners { solved.fits(survey, @places, id) }
  proved require solved.measured.is_empty(), solved.missed.is_empty()

  claim @is_sound(survey)
  claim @frames.last() is some(added)
    and added.photo == old solved.photo
    and @frames == old @frames + [added]
  claim @frames.last() is some(added) and @has_measured(old self, survey, added, old solved)

  var frame = solved
  clicks = survey.photos[frame.photo].clicks
  prove every id: ClickId { clicks.has(id) == (survey.photo_of(id) == Int(frame.photo)) }
  for done, id in clicks {
    invariant @is_recording(survey, frame)
    invariant keeps_places(old @places, @places)

    // Only this frame's clicks have changed anything since the start.
    invariant @has_measured(old self, survey, frame, old solved)
    invariant every each in frame.measured {
      clicks.has(each) and frame.fits(survey, @places, each)
    }

    invariant every each in frame.missed { clicks.has(each) and not frame.is_on_slab(survey, each) }

    invariant every each in clicks[..done] {
      frame.missed.has(each)
        or frame.measured.has(each)
        or place_of(survey, old @places, each) is not none
    }

    spec (earlier, earlier_frame) = (self, frame)
    @measure(survey, edit frame, id)
    proof measuring_goes_on(old self, old solved, earlier, earlier_frame, self, frame, survey, id)
  }

  prove frame.has_its_own_clicks(survey)
  prove frame.places_all_it_can(survey, @places)
  spec (unfinished, added) = (self, frame)
  @frames.push(frame)
  proof frame_is_recorded(unfinished, self, survey, added)
  proof frames_stay_sound(old self, self, survey, added)
}

// Places the click's landmark, unless it has a place already or the click is beyond the horizon.
fn Layout.measure(edit self, survey: Survey, edit frame: Frame, id: ClickId) {
  proved require @is_recording(survey, frame), survey.photo_of(id) == Int(frame.photo)

  claim @is_recording(survey, frame)
  claim @has_tried(old self, survey, frame, old frame, id)

  click = survey.clicks[id]
  if @places[click.landmark] is not none { return }
  if frame.mapping.apply(click.pixel) is some(place) {
    @places[click.landmark] = place
    @placed_by[click.landmark] = frame.photo
    @steps.push(:measure(id, @missed[click.landmark]))
    frame.measured.push(id)
    proof place_is_recorded(old self, self, survey, old frame, frame, id)
  } else {
    @missed[click.landmark].push(id)
    frame.missed.push(id)
    proof miss_is_recorded(old self, self, survey, old frame, frame, id)
  }
}
