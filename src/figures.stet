// The numbers that a survey asks for, and how each is worked out from the landmarks' places.
part proofs/figures

import ./chain { Truth }
import ./fraction { Fraction, Rational }
import ./places { Places }
import ./point { Point, same_places_are_as_far_apart }
import ./scene { Reach, Scene }
import ./step { State }
import ./sum { Roots, Sum }
import ./survey { BoneId, ClickId, Ends, LandmarkId, Problem, Ratio, Survey, TotalId }

pub type Figure =
  | place(LandmarkId)
  | scale  // The true length of one unit of the known positions.
  | length(BoneId)
  | total(TotalId)
  | ratio(Ratio)
  | gap(ClickId)  // How far a reference's click is from where it's expected.

pub type Kind = place | scale | length | total | ratio | gap

// A length or a ratio is kept as its square, which is exact, and a total as its bones' squares.
pub type Value = point(Point) | root_of(Square) | sum(Sum)
pub type Square = Fraction where not it.numerator.negative

pub spec fn Value.equals(self, other: Value) -> Bool {
  match (self, other) {
    (:point(p), :point(q)) => p.is_at(q)
    (:root_of(p), :root_of(q)) => p.value().equals(q.value())
    (:sum(p), :sum(q)) => p.value().has_the_terms_of(q.value())
    else => false
  }
}

// The square of the distance between two landmarks, in the units of the known positions.
pub spec fn square_between(places: [Point?], ends: Ends) -> Rational? {
  (from, to) = (try places.get(Int(ends.from)), try places.get(Int(ends.to)))
  (try from).separation(try to)
}

spec fn square_of_bone(survey: Survey, places: [Point?], bone: BoneId) -> Rational? {
  square_between(places, (try survey.bones.get(Int(bone))).ends)
}

spec fn quotient(above: Rational, below: Rational) -> Rational? {
  if below.above == 0 { none } else { above.over(below) }
}

pub spec fn square_of_scale(survey: Survey, places: [Point?]) -> Rational? {
  measured = (try survey.scale).measured else return Rational { above: 1, below: 1 }
  quotient(measured.length.value().squared(), try square_between(places, measured.ends))
}

spec fn square_of_length(survey: Survey, places: [Point?], bone: BoneId) -> Rational? {
  (try square_of_bone(survey, places, bone)).times(try square_of_scale(survey, places))
}

// The bones' lengths in this order, or none if any of them has no length.
pub spec fn sum_of_bones(survey: Survey, places: [Point?], bones: [BoneId]) -> Roots? {
  opaque

  claim (result is none) == any bone in bones { square_of_length(survey, places, bone) is none }
  claim if result is some(sum) {
    sum.squares.size == bones.size
      and every at, bone in bones { square_of_length(survey, places, bone) == sum.squares[at] }
  }

  bone = bones.last() else return Roots { squares: [] }
  earlier = try sum_of_bones(survey, places, bones[..bones.size - 1])
  Roots { squares: earlier.squares + [try square_of_length(survey, places, bone)] }
}

spec fn sum_of_total(survey: Survey, places: [Point?], total: TotalId) -> Roots? {
  sum_of_bones(survey, places, (try survey.totals.get(Int(total))).bones)
}

spec fn square_of_ratio(survey: Survey, places: [Point?], ratio: Ratio) -> Rational? {
  quotient(
    try square_of_bone(survey, places, ratio.above),
    try square_of_bone(survey, places, ratio.below),
  )
}

spec fn is_point(value: Value?, expected: Point?) -> Bool {
  point = expected else return value is none
  value is some(:point(found)) and found == point
}

spec fn is_root(value: Value?, expected: Rational?) -> Bool {
  square = expected else return value is none
  value is some(:root_of(found)) and found.value() == square
}

pub spec fn is_sum(value: Value?, expected: Roots?) -> Bool {
  roots = expected else return value is none
  value is some(:sum(found)) and found.value() == roots
}

// What each figure means, in exact arithmetic.
pub spec fn Figure.has_value(self, survey: Survey, state: State, value: Value?) -> Bool {
  opaque
  match self {
    :place(landmark) => is_point(value, state.place(Int(landmark)))
    :gap(click) => is_point(value, state.gap(survey, click))
    :scale => is_root(value, square_of_scale(survey, state.places))
    :length(bone) => is_root(value, square_of_length(survey, state.places, bone))
    :total(total) => is_sum(value, sum_of_total(survey, state.places, total))
    :ratio(ratio) => is_root(value, square_of_ratio(survey, state.places, ratio))
  }
}

pub spec fn Figure.is_asked_for(self, survey: Survey) -> Bool {
  match self {
    :place(landmark) => survey.scale is not none and Int(landmark) < survey.landmarks.size
    :scale => survey.scale is some(scale) and scale.measured is not none
    :length(bone) => survey.scale is not none and Int(bone) < survey.bones.size
    :total(total) => survey.scale is not none and Int(total) < survey.totals.size
    :ratio(ratio) => survey.ratios.has(ratio)
    :gap(_) => false
  }
}

// Returns every figure that measures the slab.
pub fn figures_for(survey: Survey) -> List<Figure> {
  // Without a known length, there are only ratios.
  claim if survey.scale is none {
    every figure in result { figure is :ratio(_) }
  }

  claim every figure: Figure { result.has(figure) == figure.is_asked_for(survey) }

  ratios = survey.ratios.map(ratio => Figure.ratio(ratio))
  scale = survey.scale else return ratios
  var sizes = List<Figure>()
  if scale.measured is not none { sizes.push(:scale) }
  for landmark: LandmarkId, _ in survey.landmarks { sizes.push(:place(landmark)) }
  for bone: BoneId, _ in survey.bones { sizes.push(:length(bone)) }
  for total: TotalId, _ in survey.totals { sizes.push(:total(total)) }
  sizes + ratios
}

pub fn Figure.kind(self) -> Kind {
  match self {
    :place(_) => :place
    :scale => :scale
    :length(_) => :length
    :total(_) => :total
    :ratio(_) => :ratio
    :gap(_) => :gap
  }
}

pub spec fn Figure.is_called(self, survey: Survey, name: Text) -> Bool {
  opaque
  name == @label(survey)
}

pub fn Figure.label(self, survey: Survey) -> Text {
  match self {
    :place(landmark) => survey.landmarks[landmark].name
    :scale => "1 unit"
    :length(bone) => survey.bones[bone].name
    :total(total) => survey.totals[total].name
    :ratio(ratio) => "{survey.bones[ratio.above].name} / {survey.bones[ratio.below].name}"
    :gap(click) => survey.click_label(click)
  }
}

// Returns none if a landmark that it needs has no place, or if it would divide by zero.
pub fn Figure.value(self, survey: Survey, scene: Scene) -> Value? {
  claim @has_value(survey, scene.state(), result)

  if self is :gap(click) { return :point(try scene.gap(survey, click)) }
  @value_from(survey, scene.places)
}

// Every figure but a gap depends on the places alone.
pub fn Figure.value_from(self, survey: Survey, places: Places) -> Value? {
  proved require self is not :gap(_)

  claim every state: State {
    if state.places == places.items { @has_value(survey, state, result) }
  }

  match self {
    :place(landmark) => :point(try places[landmark])
    :gap(_) => panic("a gap needs a scene")
    :scale => :root_of(try squared_scale(survey, places))
    :length(bone) => :root_of(try squared_true_length(survey, places, bone))
    :total(total) => :sum(try sum_of(survey, places, survey.totals[total].bones))
    :ratio(ratio) => {
      above = try squared_length(places, survey.bones[ratio.above].ends)
      :root_of(try above.over(try squared_length(places, survey.bones[ratio.below].ends)))
    }
  }
}

// So where `lay_out` recovers the real places, every length, total and ratio is the real one too.
pub proof fn real_places_give_real_figures(
  figure: Figure,
  survey: Survey,
  state: State,
  truth: Truth,
  found: Value,
  real: Value,
) {
  spec real_state = State { ..state, places: truth.places.map(place => some(place)) }

  require figure is not :gap(_), every at, place in state.places { truth.agrees_with(at, place) }
  require figure.has_value(survey, state, found), figure.has_value(survey, real_state, real)

  claim found.equals(real)

  figures_are_equal(figure, survey, state, real_state, found, real)
}

// Listing a total's bones in another order only reorders its terms.
pub proof fn order_only_moves_terms(
  survey: Survey,
  state: State,
  bones: [BoneId],
  reordered: [BoneId],
) {
  require is_permutation(bones, reordered)

  claim match (
    sum_of_bones(survey, state.places, bones),
    sum_of_bones(survey, state.places, reordered),
  ) {
    (some(a), some(b)) => is_permutation(a.squares, b.squares)
    (a, b) => a is none and b is none
  }

  if sum_of_bones(survey, state.places, bones) is some(a)
      and sum_of_bones(survey, state.places, reordered) is some(b) {
    prove a.squares == bones.map(bone => term_of(survey, state.places, bone))
    prove b.squares == reordered.map(bone => term_of(survey, state.places, bone))
  }
}

// Nothing that changes inside the reach changes the figure's value.
pub spec fn Figure.ignores(self, survey: Survey, reach: Reach) -> Bool {
  opaque
  every a: State {
    every b: State {
      every value: Value? {
        if reach.confines(a, b) and @has_value(survey, a, value) { @has_value(survey, b, value) }
      }
    }
  }
}

// Returns false only if the reach's click can't change the figure's value.
pub fn Figure.depends_on(self, survey: Survey, reach: Reach) -> Bool {
  claim result or @ignores(survey, reach) by { unreached_figure_is_unchanged(self, survey, reach) }

  match self {
    :place(landmark) => reach.landmarks[landmark]
    :gap(id) => {
      click = survey.clicks[id]
      id == reach.click or reach.photos[click.photo] or reach.landmarks[click.landmark]
    }
    :scale => moves_scale(survey, reach)
    :length(bone) => moves_an_end(reach, survey.bones[bone].ends) or moves_scale(survey, reach)
    :total(total) => moves_scale(survey, reach)
      or survey.totals[total].bones.any(bone => moves_an_end(reach, survey.bones[bone].ends))
    :ratio(ratio) => moves_an_end(reach, survey.bones[ratio.above].ends)
      or moves_an_end(reach, survey.bones[ratio.below].ends)
  }
}

fn moves_an_end(reach: Reach, ends: Ends) -> Bool {
  reach.landmarks[ends.from] or reach.landmarks[ends.to]
}

fn moves_scale(survey: Survey, reach: Reach) -> Bool {
  survey.scale is some(scale)
    and scale.measured is some(measured)
    and moves_an_end(reach, measured.ends)
}

// Refuses a known length that can't give a scale.
pub fn check_scale(survey: Survey, places: Places) {
  claim fails
    == (survey.scale is some(given)
      and given.measured is some(known)
      and not (square_between(places.items, known.ends) is some(square) and square.above > 0))

  scale = survey.scale else return
  measured = scale.measured else return
  on_slab = squared_length(places, measured.ends)
    else fail Problem { line: scale.line, message: "an end of this length is beyond the horizon" }
  if on_slab.is_zero() {
    fail Problem { line: scale.line, message: "both ends of this length are at the same place" }
  }
}

// In the units of the known positions.
pub fn squared_length(places: Places, ends: Ends) -> Fraction? {
  claim if result is some(square) {
    square_between(places.items, ends) == square.value()
  } else {
    square_between(places.items, ends) is none
  }

  (try places[ends.from]).squared_distance(try places[ends.to])
}

fn squared_true_length(survey: Survey, places: Places, bone: BoneId) -> Square? {
  claim result?.value() == square_of_length(survey, places.items, bone)

  on_slab = try squared_length(places, survey.bones[bone].ends)
  on_slab.times(try squared_scale(survey, places))
}

fn sum_of(survey: Survey, places: Places, bones: [BoneId]) -> Sum? {
  claim result?.value() == sum_of_bones(survey, places.items, bones)

  var squares = List<Square>()
  for done, bone in bones {
    invariant squares.size == done and every at, square in squares {
      square_of_length(survey, places.items, bones[at]) == square.value()
    }

    squares.push(try squared_true_length(survey, places, bone))
  }

  Sum { squares }
}

// The square of the true length of one unit of the known positions.
pub fn squared_scale(survey: Survey, places: Places) -> Fraction? {
  measured = (try survey.scale).measured else return Fraction.whole(1)
  measured.length.times(measured.length).over(try squared_length(places, measured.ends))
}
