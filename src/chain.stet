// Lays every photo out on the slab. A photo is solved from points that are known, or that an
// earlier photo has placed, and then it places its other points.
part layout, specs/chain, proofs/chain, proofs/choices

import ./four { Candidate, Four, Reference, best_four, candidates_among, first_four, in_groups }
import ./mapping {
  Mapping, Quad, four_points_make_it_invertible, four_points_settle_it, has_three_in_line,
  lands_at_one_place, solve,
}
import ./places { Places, place_of, quad_in_photo, quad_on_slab, references }
import ./plan {
  are_the_candidates, follows, have_the_same_clicks, is_next, is_ready, is_run, landing,
  lands_as_listed, mapping_for, placer, references_among, run_grows, stands, turns_ignore_pixels,
}
import ./point { Point }
import ./refusals { refused, too_few_references }
import ./step {
  Slot, State, Step, is_output, one_more_step, solution, steps_are_obeyed,
  steps_change_their_outputs, with_slot,
}
import ./survey { ClickId, LandmarkId, PhotoId, Survey }

pub fn lay_out(survey: Survey) -> Layout {
  proved require survey.is_linked()

  // In every photo of a chain, the four defining clicks and each measured one are on the slab's
  // side of the horizon, and land exactly on their landmarks' final places.
  claim if succeeds { result.is_exact(survey) }

  // A known position is never changed, and any other place comes from one of those clicks.
  claim if succeeds {
    result.keeps_known(survey) and result.invents_nothing(survey)
  }

  // No photo and no click is left out, and a click on the slab's side gets its landmark a place.
  claim if succeeds { result.solves_each_photo_once(survey) }
  claim if succeeds { result.uses_every_reference(survey) }
  claim if succeeds {
    every frame in result.frames {
      frame.has_its_own_clicks(survey) and frame.places_all_it_can(survey, result.places)
    }
  }

  // No photo is solved from four points of which three are on one line.
  claim if succeeds {
    every frame in result.frames { frame.has_none_in_line(survey, result.places) }
  }

  claim if succeeds {
    every frame in result.frames { frame.mapping.is_invertible() }
  }

  // From clicks with no error, every place is the real one, at any slant and down any chain.
  claim if succeeds { recover_the_truth(survey, result.places) }

  // The steps give exactly these mappings and places.
  claim if succeeds { result.has_every_step(survey) }
  claim if succeeds { result.is_solved(survey) }

  // The photos are taken in turn, and each is defined by the best usable four of its candidates.
  claim if succeeds { is_run(result.frames, survey, result.places) }
  claim if succeeds { result.can_be_replayed(survey) }

  // A survey is refused only if a photo has no usable four, or lacks references.
  claim fails == (solve failed _ or too_few_references called)
  claim (solve failed _) == (best_four returned none)

  var layout = Layout {
    frames: [],
    steps: [],
    places: Places.filled_by(survey.landmarks, each => each.known),
    placed_by: SideTable<LandmarkId, PhotoId?>.filled(survey.landmarks, none),
    missed: SideTable<LandmarkId, List<ClickId>>.filled(survey.landmarks, []),
  }

  var waiting = List<PhotoId>()
  for photo: PhotoId, _ in survey.photos {
    invariant waiting.size == Int(photo)
    invariant every at, each in waiting { Int(each) == at }

    waiting.push(photo)
  }

  while not waiting.is_empty() {
    // The photos so far make a run, and the rest wait in the file's order.
    invariant layout.is_sound(survey)
    invariant layout.is_planned(survey) and are_in_file_order(waiting)
    invariant layout.frames.size + waiting.size == survey.photos.size

    // Each photo is either solved or waiting.
    invariant every at in 0..survey.photos.size {
      layout.frames.count(frame => Int(frame.photo) == at) + waiting.count(each => Int(each) == at)
        == 1
    }

    ready = waiting.find_where(photo => references(survey, layout.places, photo).size >= 4)
      else fail too_few_references(survey, layout.places, waiting)
    proof first_ready_is_next(layout, survey, waiting, ready)
    layout.add(survey, waiting.remove(ready))
  }

  layout
}

fn Layout.add(edit self, survey: Survey, photo: PhotoId) {
  proved require survey.is_linked(), @is_sound(survey)
  proved require @frames.count(frame => Int(frame.photo) == Int(photo)) == 0
  proved require @is_planned(survey), is_next(survey, @frames, photo)

  claim if succeeds { @is_sound(survey) and @is_planned(survey) }
  claim if succeeds {
    @frames.last() is some(added) and added.photo == photo and @frames == old @frames + [added]
  }

  claim fails == (solve failed _)
  claim fails == (best_four returned none)

  (found, candidates) = @candidates(survey, photo)

  // If no four is usable, `solve` says what's wrong with the first.
  four = best_four(survey, @places, candidates) else first_four
  corners = four.clicks(candidates)
  mapping = four.mapping(survey, @places, candidates) catch refusal {
    fail refused(survey, photo, corners, refusal)
  }

  prove four.can_be_used(survey, @places, candidates)
  checks = found.filter(id => not corners.has(id))
  var frame = Frame { photo, mapping, candidates, four, corners, checks }
  @steps.push(:solve(photo, corners))
  proof solving_is_recorded(old self, self, survey, frame)
  prove every id: ClickId { found.has(id) == (corners.has(id) or frame.checks.has(id)) }
  prove frame.has_the_references(survey, @places)
  spec (unfinished, solved) = (self, frame)
  @finish(survey, frame)
  proof plan_grows(old self, unfinished, self, survey, solved)
}

// Returns the photo's references in the order of their groups, and the candidates among them.
fn Layout.candidates(self, survey: Survey, photo: PhotoId) -> (List<ClickId>, List<Candidate>) {
  proved require @has_sound_frames(survey), @is_planned(survey)

  claim are_the_candidates(result.1, survey, @frames, photo)
  claim survey.photos.get(Int(photo)) is some(taken) and every id: ClickId {
    result.0.has(id) == (taken.clicks.has(id) and place_of(survey, @places, id) is not none)
  }

  claim every candidate in result.1 { result.0.has(candidate.click) }

  clicks = references(survey, @places, photo)
  listed =
    clicks.map(click => Reference { click, placed_by: @placed_by[survey.clicks[click].landmark] })
  grouped = in_groups(listed)
  found = grouped.map(each => each.click)
  prove every at, id in found { clicks.has(id) } by { prove listed.has(grouped[at]) }
  candidates = candidates_among(grouped)
  proof references_are_listed(self, survey, survey.photos[photo].clicks)
  prove listed == references_among(survey, @frames, survey.photos[photo].clicks)
  (found, candidates)
}

// Measures the frame's other clicks, and adds it.
fn Layout.finish(edit self, survey: Survey, take solved: Frame) {
  proved require survey.is_linked(), @has_sound_frames(survey), @is_recording(survey, solved)
  proved require solved.has_none_in_line(survey, @places),
    solved.has_the_references(survey, @places)
  proved require every id in solved.corners { solved.fits(survey, @places, id) }
  proved require solved.measured.is_empty(), solved.missed.is_empty()

  claim @is_sound(survey)
  claim @frames.last() is some(added)
    and added.photo == old solved.photo
    and @frames == old @frames + [added]
  claim @frames.last() is some(added) and @has_measured(old self, survey, added, old solved)

  var frame = solved
  clicks = survey.photos[frame.photo].clicks
  prove every id: ClickId { clicks.has(id) == (survey.photo_of(id) == Int(frame.photo)) }
  for done, id in clicks {
    invariant @is_recording(survey, frame)
    invariant keeps_places(old @places, @places)

    // Only this frame's clicks have changed anything since the start.
    invariant @has_measured(old self, survey, frame, old solved)
    invariant every each in frame.measured {
      clicks.has(each) and frame.fits(survey, @places, each)
    }

    invariant every each in frame.missed { clicks.has(each) and not frame.is_on_slab(survey, each) }

    invariant every each in clicks[..done] {
      frame.missed.has(each)
        or frame.measured.has(each)
        or place_of(survey, old @places, each) is not none
    }

    spec (earlier, earlier_frame) = (self, frame)
    @measure(survey, edit frame, id)
    proof measuring_goes_on(old self, old solved, earlier, earlier_frame, self, frame, survey, id)
  }

  prove frame.has_its_own_clicks(survey)
  prove frame.places_all_it_can(survey, @places)
  spec (unfinished, added) = (self, frame)
  @frames.push(frame)
  proof frame_is_recorded(unfinished, self, survey, added)
  proof frames_stay_sound(old self, self, survey, added)
}

// Places the click's landmark, unless it has a place already or the click is beyond the horizon.
fn Layout.measure(edit self, survey: Survey, edit frame: Frame, id: ClickId) {
  proved require @is_recording(survey, frame), survey.photo_of(id) == Int(frame.photo)

  claim @is_recording(survey, frame)
  claim @has_tried(old self, survey, frame, old frame, id)

  click = survey.clicks[id]
  if @places[click.landmark] is not none { return }
  if frame.mapping.apply(click.pixel) is some(place) {
    @places[click.landmark] = place
    @placed_by[click.landmark] = frame.photo
    @steps.push(:measure(id, @missed[click.landmark]))
    frame.measured.push(id)
    proof place_is_recorded(old self, self, survey, old frame, frame, id)
  } else {
    @missed[click.landmark].push(id)
    frame.missed.push(id)
    proof miss_is_recorded(old self, self, survey, old frame, frame, id)
  }
}
