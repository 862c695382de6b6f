// What the claims say of a layout.
part of chain

// The frame's mapping takes this click exactly to its landmark's place.
pub spec fn Frame.fits(self, survey: Survey, places: Places, id: ClickId) -> Bool {
  survey.clicks.get(Int(id)) is some(click)
    and places.items.get(Int(click.landmark)) is some(some(place))
    and @mapping.takes(click.pixel, place)
}

// No place that's in `before` has changed.
spec fn keeps_places(before: Places, after: Places) -> Bool {
  before.items.size == after.items.size and every at in 0..before.items.size {
    if before.items[at] is not none { after.items[at] == before.items[at] }
  }
}

pub spec fn Layout.is_exact(self, survey: Survey) -> Bool {
  every frame in @frames {
    (every id in frame.corners { frame.fits(survey, @places, id) })
      and (every id in frame.measured { frame.fits(survey, @places, id) })
  }
}

pub spec fn Layout.keeps_known(self, survey: Survey) -> Bool {
  @places.items.size == survey.landmarks.size and every at, landmark in survey.landmarks {
    if landmark.known is not none { @places.items[at] == landmark.known }
  }
}

pub spec fn Frame.measures(self, survey: Survey, landmark: Int) -> Bool {
  any id in @measured {
    survey.clicks.get(Int(id)) is some(click) and Int(click.landmark) == landmark
  }
}

pub spec fn Layout.invents_nothing(self, survey: Survey) -> Bool {
  every at, place in @places.items {
    place is none
      or (survey.landmarks.get(at) is some(landmark) and landmark.known is not none)
      or any frame in @frames { frame.measures(survey, at) }
  }
}

pub spec fn Frame.has_none_in_line(self, survey: Survey, places: Places) -> Bool {
  opaque
  quad_in_photo(survey, @corners) is some(in_photo)
    and quad_on_slab(survey, places, @corners) is some(on_slab)
    and not has_three_in_line(in_photo)
    and not has_three_in_line(on_slab)
}

pub spec fn Layout.solves_each_photo_once(self, survey: Survey) -> Bool {
  @frames.size == survey.photos.size and every photo in 0..survey.photos.size {
    @frames.count(frame => Int(frame.photo) == photo) == 1
  }
}

// The frame lists all its photo's clicks, and no others.
pub spec fn Frame.has_its_own_clicks(self, survey: Survey) -> Bool {
  opaque
  every id: ClickId {
    (survey.photo_of(id) == Int(@photo))
      == (@corners.has(id) or @checks.has(id) or @measured.has(id) or @missed.has(id))
  }
}

pub spec fn Frame.is_on_slab(self, survey: Survey, id: ClickId) -> Bool {
  survey.clicks.get(Int(id)) is some(click) and @mapping.side(click.pixel) > 0
}

// Only the horizon keeps a click from giving its landmark a place.
pub spec fn Frame.places_all_it_can(self, survey: Survey, places: Places) -> Bool {
  opaque
  (every id in @missed { not @is_on_slab(survey, id) }) and every id: ClickId {
    if survey.photo_of(id) == Int(@photo) {
      @missed.has(id) or place_of(survey, places, id) is not none
    }
  }
}

// A click on a point that's known, or that an earlier photo measured, is a corner or a check.
pub spec fn Layout.uses_every_reference(self, survey: Survey) -> Bool {
  opaque
  every at, frame in @frames {
    every id: ClickId {
      if survey.photo_of(id) == Int(frame.photo)
          and is_reference(survey, @frames[..at], survey.landmark_of(id)) {
        frame.corners.has(id) or frame.checks.has(id)
      }
    }
  }
}

pub spec fn is_reference(survey: Survey, earlier: [Frame], landmark: Int) -> Bool {
  (survey.landmarks.get(landmark) is some(named) and named.known is not none)
    or any frame in earlier { frame.measures(survey, landmark) }
}

// Each photo's mapping, if it has a frame.
pub spec fn mappings_in(survey: Survey, frames: [Frame]) -> List<Mapping?> {
  claim result.size == survey.photos.size
  claim every photo, mapping in result {
    (mapping is not none) == any frame in frames { Int(frame.photo) == photo }
  }

  frame = frames.last() else return survey.photos.map(_ => no_mapping())
  with_slot(mappings_in(survey, frames[..frames.size - 1]), Int(frame.photo), some(frame.mapping))
}

spec fn no_mapping() -> Mapping? { none }

pub spec fn pixels_in(survey: Survey) -> List<Point> { survey.clicks.map(click => click.pixel) }

pub spec fn Layout.state(self, survey: Survey) -> State {
  State { pixels: pixels_in(survey), mappings: mappings_in(survey, @frames), places: @places.items }
}

pub spec fn Layout.is_solved(self, survey: Survey) -> Bool {
  @state(survey).is_solved_by(survey, @steps)
}

// Every frame and every measured click has its step.
spec fn Layout.has_every_step(self, survey: Survey) -> Bool {
  opaque
  every frame in @frames { frame.has_its_steps(survey, self) }
}

spec fn Frame.has_its_steps(self, survey: Survey, layout: Layout) -> Bool {
  opaque
  layout.steps.has(:solve(@photo, @corners))
    and (every id in @missed {
      layout.missed.items.get(survey.landmark_of(id)) is some(missed) and missed.has(id)
    })
    and every id in @measured {
      place_of(survey, layout.places, id) is not none
        and layout.missed.items.get(survey.landmark_of(id)) is some(missed)
        and layout.steps.has(:measure(id, missed))
    }
}

// Where each landmark really is, and how each photo's camera really maps pixels to the slab.
pub spec data Truth { places: List<Point>, cameras: List<Mapping> }

pub spec fn Truth.agrees_with(self, landmark: Int, place: Point?) -> Bool {
  found = place else return true
  @places.get(landmark) is some(real) and real.is_at(found)
}

// Every known position and every click is free of error.
pub spec fn Truth.is_shown_by(self, survey: Survey) -> Bool {
  opaque
  (every at, landmark in survey.landmarks { @agrees_with(at, landmark.known) })
    and every click in survey.clicks {
      @cameras.get(Int(click.photo)) is some(camera)
        and @places.get(Int(click.landmark)) is some(place)
        and camera.takes(click.pixel, place)
    }
}

pub spec fn recover_the_truth(survey: Survey, places: Places) -> Bool {
  opaque
  every truth: Truth {
    if truth.is_shown_by(survey) {
      every at, place in places.items { truth.agrees_with(at, place) }
    }
  }
}

// All that it takes to tell whether the steps, done again, still make a run.
pub spec fn Layout.can_be_replayed(self, survey: Survey) -> Bool {
  opaque
  @is_sound(survey) and @is_planned(survey) and @frames.size == survey.photos.size
}

pub spec fn Layout.mapping(self, photo: PhotoId) -> Mapping? {
  opaque
  @frames[try @frames.find_where(frame => frame.photo == photo)].mapping
}
