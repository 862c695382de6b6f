// The steps that solve a survey, and a plain model of doing them all, for claims to compare with.
part proofs/step

import ./mapping { Mapping, Quad, could_be_seen, solve }
import ./point { Point }
import ./survey { ClickId, PhotoId, Survey }

// One thing that was worked out. It's kept so that it can be done again when a click moves.
pub type Step =
  | solve(photo: PhotoId, corners: [ClickId; 4])

  // `missed` has the earlier clicks on this landmark, which were beyond their photos' horizons.
  | measure(click: ClickId, missed: List<ClickId>)

// Each click's pixel, each photo's mapping and each landmark's place.
pub spec data State { pixels: List<Point>, mappings: List<Mapping?>, places: List<Point?> }
pub spec type Slot = pixel(Int) | mapping(Int) | place(Int)

pub spec fn State.mapping(self, photo: Int) -> Mapping? { try @mappings.get(photo) }
pub spec fn State.place(self, landmark: Int) -> Point? { try @places.get(landmark) }

pub spec fn State.agrees_on(self, other: State, slot: Slot) -> Bool {
  match slot {
    :pixel(click) => @pixels.get(click) == other.pixels.get(click)
    :mapping(photo) => @mappings.get(photo) == other.mappings.get(photo)
    :place(landmark) => @places.get(landmark) == other.places.get(landmark)
  }
}

pub spec fn Step.output(self, survey: Survey) -> Slot {
  match self {
    :solve(photo, _) => :mapping(Int(photo))
    :measure(click, _) => :place(survey.landmark_of(click))
  }
}

pub spec fn Step.reads(self, survey: Survey, slot: Slot) -> Bool {
  opaque
  match self {
    :solve(_, corners) => any id in corners {
      slot == :pixel(Int(id)) or slot == :place(survey.landmark_of(id))
    }
    :measure(click, missed) => any id in missed + [click] {
      slot == :pixel(Int(id)) or slot == :mapping(survey.photo_of(id))
    }
  }
}

pub spec fn Step.touches(self, survey: Survey, slot: Slot) -> Bool {
  @reads(survey, slot) or @output(survey) == slot
}

pub spec fn is_output(survey: Survey, steps: [Step], slot: Slot) -> Bool {
  any step in steps { step.output(survey) == slot }
}

// Nothing is worked out twice, or used before it's worked out.
pub spec fn are_in_order(survey: Survey, steps: [Step]) -> Bool {
  opaque
  every at, step in steps {
    not step.reads(survey, step.output(survey))
      and every earlier in 0..at { not steps[earlier].touches(survey, step.output(survey)) }
  }
}

pub spec fn solution(clicks: Quad, places: Quad) -> Mapping? {
  opaque

  claim result is none or could_be_seen(clicks, places)

  if not could_be_seen(clicks, places) { return none }
  if solve(clicks, places) returns mapping { mapping } else { none }
}

pub spec fn State.solution(self, survey: Survey, corners: [ClickId; 4]) -> Mapping? {
  opaque
  [a, b, c, d] = corners
  solution(
    [
      try @pixels.get(Int(a)),
      try @pixels.get(Int(b)),
      try @pixels.get(Int(c)),
      try @pixels.get(Int(d)),
    ],
    [
      try @place(survey.landmark_of(a)),
      try @place(survey.landmark_of(b)),
      try @place(survey.landmark_of(c)),
      try @place(survey.landmark_of(d)),
    ],
  )
}

pub spec fn State.landing(self, survey: Survey, click: ClickId) -> Point? {
  opaque
  (try @mapping(survey.photo_of(click))).apply(try @pixels.get(Int(click)))
}

pub spec fn State.first_landing(self, survey: Survey, clicks: [ClickId]) -> Point? {
  opaque
  @landing(survey, clicks[try clicks.find_where(id => @landing(survey, id) is not none)])
}

pub spec fn State.gap(self, survey: Survey, click: ClickId) -> Point? {
  opaque
  (try @mapping(survey.photo_of(click))).gap(
    try @pixels.get(Int(click)),
    try @place(survey.landmark_of(click)),
  )
}

// The step's output is what its inputs give.
pub spec fn State.obeys(self, survey: Survey, step: Step) -> Bool {
  opaque
  match step {
    :solve(photo, corners) => @mappings.get(Int(photo)) == some(@solution(survey, corners))
    :measure(click, missed) =>
      @places.get(survey.landmark_of(click)) == some(@first_landing(survey, missed + [click]))
  }
}

pub spec fn with_slot<T: Exact>(items: [T], at: Int, item: T) -> List<T> {
  if 0 <= at < items.size { items.with_item_at(at, item) } else { items }
}

pub spec fn State.with_pixel(self, click: ClickId, pixel: Point) -> State {
  State { ..self, pixels: with_slot(@pixels, Int(click), pixel) }
}

pub spec fn State.after_step(self, survey: Survey, step: Step) -> State {
  opaque
  match step {
    :solve(photo, corners) => State {
      ..self,
      mappings: with_slot(@mappings, Int(photo), @solution(survey, corners)),
    }
    :measure(click, missed) => State {
      ..self,
      places: with_slot(
        @places,
        survey.landmark_of(click),
        @first_landing(survey, missed + [click]),
      ),
    }
  }
}

pub spec fn State.after_steps(self, survey: Survey, steps: [Step]) -> State {
  claim result.pixels == @pixels
  claim result.mappings.size == @mappings.size and result.places.size == @places.size

  step = steps.last() else return self
  @after_steps(survey, steps[..steps.size - 1]).after_step(survey, step)
}

pub spec fn State.is_solved_by(self, survey: Survey, steps: [Step]) -> Bool {
  opaque
  are_in_order(survey, steps) and every step in steps { @obeys(survey, step) }
}
