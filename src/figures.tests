import ./chain { lay_out }
import ./parser { parse }
import ./samples { card, leg, slanted }

fn values_of(text: Str) -> List<Text> {
  survey = parse(text)
  scene = Scene(survey, lay_out(survey))
  check_scale(survey, scene.places)
  figures_for(survey).map(figure => match figure.value(survey, scene) {
    some(:point(point)) => "{point.x().exact()} {point.y().exact()}"
    some(:root_of(square)) => square.exact_root()
    none => "none"
  })
}

test "without a known length there are only ratios" {
  expect values_of("{card}{slanted}{leg}") == ["sqrt(61/36)"]
}

test "with a unit there are places and lengths too" {
  expect values_of("{card}{slanted}{leg}unit cm")
    == ["0 0", "10 0", "10 10", "0 10", "0 15", "30 15", "60 40", "30", "sqrt(1525)", "sqrt(61/36)"]
}

test "a known length scales the bones, and leaves the known positions as they are" {
  values = values_of("{card}{slanted}{leg}length hip knee 6 cm")
  expect values[..3] == ["1/5", "0 0", "10 0"]
  expect values.last_items(3) == ["6", "sqrt(61)", "sqrt(61/36)"]
}

test "nothing that needs a point beyond the horizon has a value" {
  values = values_of("{card}{slanted}{leg.replace("160 80", "160 100")}unit cm")
  expect values.last_items(4) == ["none", "30", "none", "none"]
}

test "there's no ratio to a bone of no length" {
  expect values_of("{card}{slanted}{leg.replace("150 60", "30 60")}") == ["none"]
}

test "a known length that can't give a scale is refused" {
  (pixel, message) = each(
    ("0 100", "an end of this length is beyond the horizon"),
    ("0 0", "both ends of this length are at the same place"),
  )

  expect values_of("length a e 5 mm\n{card}{slanted}click e {pixel}") fails problem
    and problem == Problem { line: 1, message }
}
