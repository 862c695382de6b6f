// A working copy of a layout's numbers, in which a click can be moved to see what follows.
part proofs/scene

import ./chain { Layout, is_filled }
import ./mapping { Mapping, solve }
import ./places { Places }
import ./point { Point }
import ./step {
  Slot, State, Step, are_in_order, is_output, solution, solution_is_unique, step_stays_obeyed,
  steps_are_obeyed, steps_change_their_outputs,
}
import ./survey { ClickId, LandmarkId, PhotoId, Survey }

// A mapping or a place is none if it can't be worked out from the pixels as they now are.
pub data Scene {
  pixels: SideTable<ClickId, Point>,
  mappings: SideTable<PhotoId, Mapping?>,
  places: Places,
}

// All that depends on one click. Only this has to be worked out again when the click moves.
pub type Reach {
  pub readonly click: ClickId,
  pub readonly photos: SideTable<PhotoId, Bool>,
  pub readonly landmarks: SideTable<LandmarkId, Bool>,
  pub readonly steps: List<Step> = [],
}

pub spec fn Scene.state(self) -> State {
  State { pixels: @pixels.items, mappings: @mappings.items, places: @places.items }
}

pub spec fn Reach.has(self, slot: Slot) -> Bool {
  match slot {
    :pixel(click) => click == Int(@click)
    :mapping(photo) => @photos.items.get(photo) == true
    :place(landmark) => @landmarks.items.get(landmark) == true
  }
}

// The reach has just its click and its steps' outputs, and no other step reads or writes those.
pub spec fn Reach.is_closed(self, survey: Survey, steps: [Step]) -> Bool {
  opaque
  are_in_order(survey, @steps)
    and (every step in @steps { steps.has(step) })
    and (every slot: Slot {
      @has(slot) == (slot == :pixel(Int(@click)) or is_output(survey, @steps, slot))
    })
    and every step in steps { @steps.has(step) or not @touches(survey, step) }
}

spec fn Reach.touches(self, survey: Survey, step: Step) -> Bool {
  any slot: Slot { @has(slot) and step.touches(survey, slot) }
}

// The two states differ only inside the reach.
pub spec fn Reach.confines(self, a: State, b: State) -> Bool {
  opaque
  a.pixels.size == b.pixels.size
    and a.mappings.size == b.mappings.size
    and a.places.size == b.places.size
    and every slot: Slot { @has(slot) or a.agrees_on(b, slot) }
}

pub fn Scene.new(survey: Survey, layout: Layout) -> Scene {
  claim result.state() == layout.state(survey)

  var mappings = SideTable<PhotoId, Mapping?>.filled(survey.photos, none)
  for frame in layout.frames { mappings[frame.photo] = frame.mapping }

  Scene {
    pixels: SideTable<ClickId, Point>.filled_by(survey.clicks, click => click.pixel),
    mappings,
    places: layout.places,
  }
}

pub fn Reach.new(survey: Survey, steps: [Step], click: ClickId) -> Reach {
  proved require are_in_order(survey, steps)

  claim result.click == click and result.is_closed(survey, steps)

  var reach = Reach {
    click,
    photos: SideTable<PhotoId, Bool>.filled(survey.photos, false),
    landmarks: SideTable<LandmarkId, Bool>.filled(survey.landmarks, false),
  }

  for done, step in steps {
    invariant reach.click == click and reach.is_closed(survey, steps[..done])

    if reach.affects(survey, step) { reach.add(survey, step) }
  }

  reach
}

fn Reach.affects(self, survey: Survey, step: Step) -> Bool {
  claim result or not @feeds(survey, step)

  match step {
    :solve(_, corners) => corners.any(id => id == @click or @landmarks[survey.clicks[id].landmark])
    :measure(click, missed) =>
      @moves_landing(survey, click) or missed.any(id => @moves_landing(survey, id))
  }
}

pub fn Reach.moves_landing(self, survey: Survey, id: ClickId) -> Bool {
  id == @click or @photos[survey.clicks[id].photo]
}

fn Reach.add(edit self, survey: Survey, step: Step) {
  claim @extends(old self, survey, step)

  match step {
    :solve(photo, _) => @photos[photo] = true
    :measure(click, _) => @landmarks[survey.clicks[click].landmark] = true
  }

  @steps.push(step)
}

// Puts the reach's click at `pixel`. Every photo keeps its four defining points.
pub fn Scene.move_click(edit self, survey: Survey, reach: Reach, pixel: Point) {
  claim @state()
    == (old self).state().with_pixel(reach.click, pixel).after_steps(survey, reach.steps)

  @pixels[reach.click] = pixel
  spec start = @state()
  for done, step in reach.steps {
    invariant @state() == start.after_steps(survey, reach.steps[..done])

    @redo(survey, step)
  }
}

fn Scene.redo(edit self, survey: Survey, step: Step) {
  claim @state() == (old self).state().after_step(survey, step)

  match step {
    :solve(photo, corners) => @mappings[photo] = @mapping_from(survey, corners)
    :measure(click, missed) =>
      @places[survey.clicks[click].landmark] = @place_from(survey, click, missed)
  }
}

pub fn Scene.has_output(self, survey: Survey, step: Step) -> Bool {
  claim result == is_filled(@state(), step.output(survey))

  match step {
    :solve(photo, _) => @mappings[photo] is not none
    :measure(click, _) => @places[survey.clicks[click].landmark] is not none
  }
}

// Returns how far a reference's click is from where its photo's mapping expects it, in pixels.
pub fn Scene.gap(self, survey: Survey, id: ClickId) -> Point? {
  claim result == @state().gap(survey, id)

  click = survey.clicks[id]
  (try @mappings[click.photo]).gap(@pixels[id], try @places[click.landmark])
}

fn Scene.mapping_from(self, survey: Survey, corners: [ClickId; 4]) -> Mapping? {
  claim result == @state().solution(survey, corners)

  [some(p), some(q), some(r), some(s)] =
    corners.map(id => @places[survey.clicks[id].landmark]) else return none
  [a, b, c, d] = corners
  clicks = [@pixels[a], @pixels[b], @pixels[c], @pixels[d]]
  prove @state().solution(survey, corners) == solution(clicks, [p, q, r, s])
  solve(clicks, [p, q, r, s]) catch _ { return none }
}

// A move can bring a missed click onto the slab, and then its photo is the first to place the
// point.
fn Scene.place_from(self, survey: Survey, click: ClickId, missed: [ClickId]) -> Point? {
  claim result == @state().first_landing(survey, missed + [click])

  for id in missed {
    if @flattened(survey, id) is some(place) { return place }
  }

  @flattened(survey, click)
}

pub fn Scene.flattened(self, survey: Survey, click: ClickId) -> Point? {
  claim result == @state().landing(survey, click)

  (try @mappings[survey.clicks[click].photo]).apply(@pixels[click])
}
