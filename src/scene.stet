// A working copy of a layout's numbers, in which a click can be moved to see what follows.
import ./chain { Layout, Places }
import ./mapping { Mapping, solve }
import ./point { Point }
import ./step { Step }
import ./survey { ClickId, LandmarkId, PhotoId, Survey }

// A mapping or a place is none if it can't be worked out from the pixels as they now are.
pub data Scene {
  pixels: SideTable<ClickId, Point>,
  mappings: SideTable<PhotoId, Mapping?>,
  places: Places,
}

// All that depends on one click. Only this has to be worked out again when the click moves.
pub type Reach {
  pub readonly click: ClickId,
  pub readonly photos: SideTable<PhotoId, Bool>,
  pub readonly landmarks: SideTable<LandmarkId, Bool>,
  steps: List<Step> = [],
}

pub fn Scene.new(survey: Survey, layout: Layout) -> Scene {
  var mappings = SideTable<PhotoId, Mapping?>.filled(survey.photos, none)
  for frame in layout.frames { mappings[frame.photo] = frame.mapping }
  Scene {
    pixels: SideTable<ClickId, Point>.filled_by(survey.clicks, click => click.pixel),
    mappings,
    places: layout.places,
  }
}

pub fn Reach.new(survey: Survey, steps: [Step], click: ClickId) -> Reach {
  var reach = Reach {
    click,
    photos: SideTable<PhotoId, Bool>.filled(survey.photos, false),
    landmarks: SideTable<LandmarkId, Bool>.filled(survey.landmarks, false),
  }

  for step in steps {
    if reach.affects(survey, step) { reach.add(survey, step) }
  }

  reach
}

fn Reach.affects(self, survey: Survey, step: Step) -> Bool {
  match step {
    :solve(_, corners) => corners.any(id => id == @click or @landmarks[survey.clicks[id].landmark])
    :measure(click, missed) =>
      @moves_landing(survey, click) or missed.any(id => @moves_landing(survey, id))
  }
}

fn Reach.moves_landing(self, survey: Survey, id: ClickId) -> Bool {
  id == @click or @photos[survey.clicks[id].photo]
}

fn Reach.add(edit self, survey: Survey, step: Step) {
  match step {
    :solve(photo, _) => @photos[photo] = true
    :measure(click, _) => @landmarks[survey.clicks[click].landmark] = true
  }

  @steps.push(step)
}

// Puts the reach's click at `pixel`. Every photo keeps its four defining points.
pub fn Scene.move_click(edit self, survey: Survey, reach: Reach, pixel: Point) {
  @pixels[reach.click] = pixel
  for step in reach.steps { @redo(survey, step) }
}

fn Scene.redo(edit self, survey: Survey, step: Step) {
  match step {
    :solve(photo, corners) => @mappings[photo] = @mapping_from(survey, corners)
    :measure(click, missed) =>
      @places[survey.clicks[click].landmark] = @place_from(survey, click, missed)
  }
}

// Returns how far a reference's click is from where its photo's mapping expects it, in pixels.
pub fn Scene.gap(self, survey: Survey, id: ClickId) -> Point? {
  click = survey.clicks[id]
  expected = try (try @mappings[click.photo]).inverse().apply(try @places[click.landmark])
  @pixels[id].minus(expected)
}

fn Scene.mapping_from(self, survey: Survey, corners: [ClickId; 4]) -> Mapping? {
  [some(p), some(q), some(r), some(s)] =
    corners.map(id => @places[survey.clicks[id].landmark]) else return none
  [a, b, c, d] = corners
  solve([@pixels[a], @pixels[b], @pixels[c], @pixels[d]], [p, q, r, s]) catch _ { return none }
}

// A move can bring a missed click onto the slab, and then its photo is the first to place the
// point.
fn Scene.place_from(self, survey: Survey, click: ClickId, missed: [ClickId]) -> Point? {
  for id in missed {
    if @flattened(survey, id) is some(place) { return place }
  }

  @flattened(survey, click)
}

fn Scene.flattened(self, survey: Survey, click: ClickId) -> Point? {
  (try @mappings[survey.clicks[click].photo]).apply(@pixels[click])
}
