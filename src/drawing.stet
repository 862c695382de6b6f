// The flattened fossil on a page, true to scale.
part proofs/drawing

import big { Integer }
import ./acceptance { accept, accepted_layout }
import ./bar { Bar }
import ./chain { Layout }
import ./figures { square_of_scale, squared_scale }
import ./fraction { Fraction, Rational }
import ./mapping { Mapping, handedness_tells_direction }
import ./point { Point, winding }
import ./sheet { Sheet, only_y_up_turns_over }
import ./sketch { Sketch }
import ./survey { Problem, Scale, Survey, Trace }

// There's no bar if no length is known.
pub data Drawing { sketch: Sketch, sheet: Sheet, bar: Bar? }

// How many times life-size to draw.
pub data Zoom { factor: Fraction } where factor.numerator.sign() > 0

pub Zoom is Shown {
  fn text(self) -> Text { "{@factor.numerator}/{@factor.denominator}" }
}

pub Zoom is FromText {
  misfit = "must be a number above 0, such as 1/4 or 2.5"

  fn read(text: Str) -> Zoom? {
    factor = try Fraction.parse(text)
    if factor.numerator.sign() > 0 { Zoom { factor } } else { none }
  }
}

spec fn millimetres_per(unit: [u8]) -> Rational? {
  if unit == "mm" { return Rational { above: 1, below: 1 } }
  if unit == "cm" { return Rational { above: 10, below: 1 } }
  if unit == "m" { return Rational { above: 1000, below: 1 } }
  if unit == "in" { return Rational { above: 127, below: 5 } }
  none
}

// The factor is the true length in millimetres of one unit of the known positions, times the zoom.
spec fn is_to_scale(sheet: Sheet, survey: Survey, layout: Layout, zoom: Zoom?) -> Bool {
  scale = survey.scale else return sheet.is_fitted()
  times = if zoom is some(given) { given.factor.value() } else { Rational { above: 1, below: 1 } }
  millimetres_per(scale.unit) is some(millimetres)
    and square_of_scale(survey, layout.places.items) is some(square)
    and sheet.squared_factor.value().equals(square.times(millimetres.times(times).squared()))
}

spec fn faces_like(sheet: Sheet, mapping: Mapping) -> Bool {
  mapping.is_invertible() and sheet.is_y_up == mapping.turns_over()
}

pub fn draw(survey: Survey, traces: [Trace], zoom: Zoom?) -> Drawing {
  proved require survey.is_linked()

  claim succeeds
    == (accepted_layout(survey) is not none
      and if survey.scale is some(given) {
        millimetres_per(given.unit) is not none
      } else {
        zoom is none
      })

  claim if succeeds {
    accepted_layout(survey) is some(laid_out)
      and result.sketch.is_true_of(survey, laid_out, traces)
      and is_to_scale(result.sheet, survey, laid_out, zoom)
      and laid_out.frames.first() is some(first)
      and faces_like(result.sheet, first.mapping)
  }

  claim if succeeds { (result.bar is none) == (survey.scale is none) }

  layout = accept(survey)
  sketch = Sketch(survey, layout, traces)

  // A photo's y runs down, as the page's does.
  is_y_up = layout.frames[0].mapping.handedness() < 0
  scale = survey.scale else {
    if zoom is not none {
      fail Problem { line: none, message: "--scale needs a known length, from unit or length" }
    }

    return Drawing { sketch, sheet: Sheet(sketch.places(), is_y_up, none), bar: none }
  }

  (life_size, times) = (millimetres_in(scale), zoom?.factor else Fraction.whole(1))
  unit_length = life_size.times(times)
  in_units = squared_scale(survey, layout.places) else panic("the scale was checked")
  proof if millimetres_per(scale.unit) is some(size) {
    equal_lengths_magnify_alike(in_units.value(), life_size.value(), size, times.value())
  }

  sheet = Sheet(sketch.places(), is_y_up, in_units.times(unit_length.times(unit_length)))
  prove is_to_scale(sheet, survey, layout, zoom)
  Drawing { sketch, sheet, bar: Bar(scale.unit, unit_length) }
}

// So any three pixels of the first photo solved go the same way round on the page.
pub proof fn photo_is_not_mirrored(sheet: Sheet, mapping: Mapping, a: Point, b: Point, c: Point) {
  require faces_like(sheet, mapping)

  claim if mapping.apply(a) is some(p)
      and mapping.apply(b) is some(q)
      and mapping.apply(c) is some(r) {
    winding(sheet.offset(p), sheet.offset(q), sheet.offset(r)).sign() == winding(a, b, c).sign()
  }

  handedness_tells_direction(mapping, a, b, c)
  if mapping.apply(a) is some(p) and mapping.apply(b) is some(q) and mapping.apply(c) is some(r) {
    only_y_up_turns_over(sheet, p, q, r)
  }
}

pub proof fn totals_change_no_drawing(a: Survey, b: Survey, traces: [Trace], zoom: Zoom?) {
  require a.differs_only_in_totals(b), a.is_linked(), b.is_linked()

  claim if draw(a, traces, zoom) returns drawing { draw(b, traces, zoom) == drawing }
}

fn millimetres_in(scale: Scale) -> Fraction {
  claim succeeds == (millimetres_per(scale.unit) is not none)
  claim if succeeds and millimetres_per(scale.unit) is some(size) { result.value().equals(size) }

  tenths = match scale.unit {
    "mm" => 10
    "cm" => 100
    "m" => 10_000
    "in" => 254
    else => fail Problem {
      line: scale.line,
      message: "to draw, the unit has to be mm, cm, m or in, and not {scale.unit}",
    }
  }

  Fraction { numerator: Integer.from_int(tenths), denominator: Integer.from_int(10) }
}
