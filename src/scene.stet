// A working copy of a layout's numbers, in which a click can be moved to see what follows.
import ./chain { Frame, Layout, Places }
import ./mapping { Mapping, solve }
import ./point { Point }
import ./survey { ClickId, LandmarkId, PhotoId, Survey }

// A mapping or a place is none if it can't be worked out from the pixels as they now are.
pub data Scene {
  pixels: SideTable<ClickId, Point>,
  mappings: SideTable<PhotoId, Mapping?>,
  places: Places,
}

// All that depends on one click. Only this has to be worked out again when the click moves.
pub type Reach {
  pub readonly click: ClickId,
  pub readonly photos: Set<PhotoId> = Set(),
  pub readonly landmarks: Set<LandmarkId> = Set(),
  steps: List<Step> = [],
}

type Step = solve(photo: PhotoId, corners: [ClickId; 4]) | measure(ClickId)

pub fn Scene.new(survey: Survey, layout: Layout) -> Scene {
  var mappings = SideTable<PhotoId, Mapping?>.filled(survey.photos, none)
  for frame in layout.frames { mappings[frame.photo] = frame.mapping }
  Scene {
    pixels: SideTable<ClickId, Point>.filled_by(survey.clicks, click => click.pixel),
    mappings,
    places: layout.places,
  }
}

pub fn Reach.new(survey: Survey, frames: [Frame], click: ClickId) -> Reach {
  var reach = Reach { click }
  for frame in frames {
    if frame.corners.any(id => id == click or reach.landmarks.has(survey.clicks[id].landmark)) {
      reach.photos.add(frame.photo)
      reach.steps.push(:solve(frame.photo, frame.corners))
      for id in frame.measured { reach.add_measured(survey, id) }
    } else if frame.photo == survey.clicks[click].photo and frame.measured.has(click) {
      reach.add_measured(survey, click)
    }
  }

  reach
}

fn Reach.add_measured(edit self, survey: Survey, click: ClickId) {
  @landmarks.add(survey.clicks[click].landmark)
  @steps.push(:measure(click))
}

// Puts the reach's click at `pixel`. Every photo keeps its four defining points.
pub fn Scene.move_click(edit self, survey: Survey, reach: Reach, pixel: Point) {
  @pixels[reach.click] = pixel
  for step in reach.steps {
    match step {
      :solve(photo, corners) => @mappings[photo] = @mapping_from(survey, corners)
      :measure(id) => {
        click = survey.clicks[id]
        @places[click.landmark] = @flattened(click.photo, id)
      }
    }
  }
}

// Returns how far a reference's click is from where its photo's mapping expects it, in pixels.
pub fn Scene.gap(self, survey: Survey, id: ClickId) -> Point? {
  click = survey.clicks[id]
  expected = try (try @mappings[click.photo]).inverse().apply(try @places[click.landmark])
  @pixels[id].minus(expected)
}

fn Scene.mapping_from(self, survey: Survey, corners: [ClickId; 4]) -> Mapping? {
  [some(p), some(q), some(r), some(s)] =
    corners.map(id => @places[survey.clicks[id].landmark]) else return none
  [a, b, c, d] = corners
  solve([@pixels[a], @pixels[b], @pixels[c], @pixels[d]], [p, q, r, s]) catch _ { return none }
}

fn Scene.flattened(self, photo: PhotoId, click: ClickId) -> Point? {
  (try @mappings[photo]).apply(@pixels[click])
}
