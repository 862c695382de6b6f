// What a fresh run gives after a slip, for the cost of just the photos that the slip reaches.
// Unless a shared landmark crosses a horizon, the photos keep their order and their candidates.
part proofs/refit

import ./chain { Frame, Layout, is_reference }
import ./four { Four, best_four, best_is_unique }
import ./mapping { Mapping }
import ./places { Places, place_of }
import ./plan {
  agree_on_references, are_drawn_from, are_in_turn, follows, is_ready, is_whole_run,
  known_points_stay, landing, lands_as_listed, mapping_for, only_adds_measured, placer,
  references_among, same_four, stands, tries_the_rest, turns_ignore_pixels,
}
import ./slips { Slip }
import ./survey { ClickId, Survey }

// Returns none if a shared landmark crosses a horizon, or if a photo has no usable four.
pub fn refit(survey: Survey, layout: Layout, slip: Slip, slipped: Survey) -> Places? {
  proved require survey.is_linked(), layout.can_be_replayed(survey), slip.makes(survey, slipped)

  // Any run that follows the rules after the slip puts every point just there.
  claim if result is some(places) {
    every fresh: Layout {
      if is_whole_run(fresh, slipped) { fresh.places.items == places.items }
    }
  }

  proof refit_can_start(survey, layout, slip, slipped)
  var places = layout.places
  for done, frame in layout.frames {
    // The photos so far have put their points where any run does, and no other point has moved.
    invariant are_refitted(layout, done, slipped, places)

    spec before = places
    if is_reached(frame, survey, layout, slip, places) {
      places = try refit_photo(frame, slipped, places)
      proof one_more_photo(layout, done, slipped, before, places)
    } else {
      proof unreached_photo_is_kept(survey, layout, done, slip, slipped, places)
    }
  }

  proof all_are_refitted(layout, slipped, places)
  places
}

fn is_reached(frame: Frame, survey: Survey, layout: Layout, slip: Slip, places: Places) -> Bool {
  frame.photo == survey.clicks[slip.click].photo or frame.candidates.any(candidate => {
    landmark = survey.clicks[candidate.click].landmark
    places[landmark] != layout.places[landmark]
  })
}

// Chooses the photo's four again, and measures the clicks that aren't references.
fn refit_photo(frame: Frame, survey: Survey, take before: Places) -> Places? {
  proved require tries_each_landmark_once(frame, survey)

  claim if result is some(after) { is_refit(frame, survey, old before, after) }

  var places = before
  four = try best_four(survey, places, frame.candidates)
  mapping = four.mapping(survey, places, frame.candidates) catch _ {
    panic("the best four is usable")
  }

  tried = frame.measured + frame.missed
  for done, id in tried {
    invariant are_measured(tried[..done], frame, survey, mapping, old before, places)

    click = survey.clicks[id]
    (place, was_measured) = (mapping.apply(click.pixel), done < frame.measured.size)
    if (place is not none) != was_measured and is_shared(survey, id) { return none }

    // A landmark that this photo still misses keeps any place that another photo gave it.
    if was_measured or place is not none { places[click.landmark] = place }
  }

  places
}

fn is_shared(survey: Survey, id: ClickId) -> Bool {
  claim result or is_lone(survey, id)

  click = survey.clicks[id]
  survey.clicks.any(other => other.landmark == click.landmark and other.photo != click.photo)
}
