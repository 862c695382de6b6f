import ./chain { lay_out }
import ./notation { shown }
import ./parser { parse }
import ./samples { card, leg, slanted }

fn values_of(text: Str) -> List<Text> {
  survey = parse(text).survey
  scene = Scene(survey, lay_out(survey))
  check_scale(survey, scene.places)
  figures_for(survey).map(figure => match figure.value(survey, scene) {
    some(:point(point)) => shown(point)
    some(:root_of(square)) => square.exact_root()
    some(:sum(sum)) => sum.exact()
    none => "none"
  })
}

test "without a known length there are only ratios" {
  expect values_of("{card}{slanted}{leg}") == ["sqrt(61/36)"]
}

test "with a unit there are places and lengths too" {
  expect values_of("{card}{slanted}{leg}unit cm")
    == ["0 0", "10 0", "10 10", "0 10", "0 15", "30 15", "60 40", "30", "sqrt(1525)", "sqrt(61/36)"]
}

test "a known length scales the bones, and leaves the known positions as they are" {
  values = values_of("{card}{slanted}{leg}length hip knee 6 cm")
  expect values[..3] == ["1/5", "0 0", "10 0"]
  expect values.last_items(3) == ["6", "sqrt(61)", "sqrt(61/36)"]
}

test "nothing that needs a point beyond the horizon has a value" {
  values = values_of("{card}{slanted}{leg.replace("160 80", "160 100")}unit cm")
  expect values.last_items(4) == ["none", "30", "none", "none"]
}

test "there's no ratio to a bone of no length" {
  expect values_of("{card}{slanted}{leg.replace("150 60", "30 60")}") == ["none"]
}

test "a known length that can't give a scale is refused" {
  (pixel, message) = each(
    ("0 100", "an end of this length is beyond the horizon"),
    ("0 0", "both ends of this length are at the same place"),
  )

  expect values_of("length a e 5 mm\n{card}{slanted}click e {pixel}") fails problem
    and problem == Problem { line: 1, message }
}

type Coordinate = Int where 0 <= it <= 40
type Tilt = Int where -1 <= it <= 9
data Camera { tilt_x: Tilt, tilt_y: Tilt, skew: i8, shift: i8 }

// Returns the line for a click exactly where the camera shows (x, y).
fn Camera.click(self, name: Str, x: Int, y: Int) -> Text {
  depth = 100 + @tilt_x * x + @tilt_y * y
  "click {name} {900 * x + Int(@skew) * y + Int(@shift) * depth}/{depth} {700 * y}/{depth}\n"
}

test "neither slant nor chaining changes a length" (
  first: Camera,
  later: List<Camera>,
  from: (Coordinate, Coordinate),
  to: (Coordinate, Coordinate),
) {
  var text = "unit mm\nbone rib from to\nknown 0a 0 0\nknown 0b 10 0\nknown 0c 9 8\nknown 0d 0 10\n"
  cameras = [first] + later.first_items(5)
  for at, camera in cameras {
    text.add("photo {at}\n")
    for link in at..=at + 1 {
      for (corner, x, y) in [("a", 0, 0), ("b", 10, 0), ("c", 9, 8), ("d", 0, 10)] {
        text.add(camera.click("{link}{corner}", x + 5 * link, y + link))
      }
    }

    if at == 0 { text.add(camera.click("from", from.0, from.1)) }
    if at == cameras.size - 1 { text.add(camera.click("to", to.0, to.1)) }
  }

  square = (to.0 - from.0).pow(2) + (to.1 - from.1).pow(2)
  root = square.isqrt()
  expect values_of(text).last() == if root * root == square { "{root}" } else { "sqrt({square})" }
}
