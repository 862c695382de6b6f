// The flattened fossil on a page, true to scale.
import big { Integer }
import ./bar { Bar }
import ./chain { lay_out }
import ./figures { check_scale, squared_scale }
import ./fraction { Fraction }
import ./sheet { Sheet }
import ./sketch { Sketch }
import ./survey { Problem, Scale, Survey, Trace }

// There's no bar if no length is known.
pub data Drawing { sketch: Sketch, sheet: Sheet, bar: Bar? }

// How many times life-size to draw.
pub data Zoom { factor: Fraction } where factor.numerator.sign() > 0

pub Zoom is Shown {
  fn text(self) -> Text { "{@factor.numerator}/{@factor.denominator}" }
}

pub Zoom is FromText {
  misfit = "must be a number above 0, such as 1/4 or 2.5"

  fn read(text: Str) -> Zoom? {
    factor = try Fraction.parse(text)
    if factor.numerator.sign() > 0 { Zoom { factor } } else { none }
  }
}

pub fn draw(survey: Survey, traces: [Trace], zoom: Zoom?) -> Drawing {
  proved require survey.is_linked()

  layout = lay_out(survey)
  check_scale(survey, layout.places)
  sketch = Sketch(survey, layout, traces)

  // A photo's y runs down, as the page's does.
  is_y_up = layout.frames[0].mapping.handedness() < 0
  scale = survey.scale else {
    if zoom is not none {
      fail Problem { line: none, message: "--scale needs a known length, from unit or length" }
    }

    return Drawing { sketch, sheet: Sheet(sketch.places(), is_y_up, none), bar: none }
  }

  unit_length = millimetres_in(scale).times(zoom?.factor else Fraction.whole(1))
  in_units = squared_scale(survey, layout.places) else panic("the scale was checked")
  sheet = Sheet(sketch.places(), is_y_up, in_units.times(unit_length.times(unit_length)))
  Drawing { sketch, sheet, bar: Bar(scale.unit, unit_length) }
}

fn millimetres_in(scale: Scale) -> Fraction {
  tenths = match scale.unit {
    "mm" => 10
    "cm" => 100
    "m" => 10_000
    "in" => 254
    else => fail Problem {
      line: scale.line,
      message: "to draw, the unit has to be mm, cm, m or in, and not {scale.unit}",
    }
  }

  Fraction { numerator: Integer.from_int(tenths), denominator: Integer.from_int(10) }
}
