import ./chain { lay_out }
import ./notation { shown }
import ./parser { parse }
import ./samples { card, detail, leg, shared_clicks, slanted }

fn sketch_of(text: Str) -> Sketch {
  input = parse(text)
  Sketch(input.survey, lay_out(input.survey), input.traces)
}

fn written(name: Str, places: [Point]) -> Text {
  "{name}: {places.map(place => shown(place)).join(", ")}"
}

fn pieces_in(text: Str) -> List<Text> {
  sketch_of(text).pieces.map(piece => written(piece.name, piece.places))
}

test "each trace is flattened by its own photo, and they keep the file's order" {
  first = "{detail}trace claw 500 500 400 300\n"
  second = "{slanted}{shared_clicks}trace rib 30 60 150 60 160 80\n"
  expect pieces_in("{card}{first}{second}") == ["claw: 20 0, 25 10", "rib: 0 15, 30 15, 60 40"]
}

// Each pixel is on the slab, on the horizon or beyond it, in every way that there is.
test "a trace breaks at each pixel that isn't on the slab, and a lone pixel is dropped" {
  var line = "trace t", places = ""
  for at in 0..6 {
    y = each(0, 100, 101)
    line.add(" {10 * at} {y}")
    places.add(if y == 0 { " {at} 0," } else { "|" })
  }

  expected =
    places.split('|').filter(run => run.count(",") >= 2).map(run => "t:{run.trim_suffix(",")}")
  expect pieces_in("{card}{slanted}{line}") == expected
}

test "only the points and bones that have places are drawn and named" {
  sketch = sketch_of("{card}{slanted}{leg.replace("160 80", "160 100")}known spare 1 2")
  expect sketch.bones.map(bone => written(bone.name, [bone.from, bone.to]))
    == ["femur: 0 15, 30 15"]
  expect sketch.points.map(mark => mark.name) == ["a", "b", "c", "d", "hip", "knee", "spare"]
  expect sketch.labels()[6..].map(mark => written(mark.name, [mark.place]))
    == ["spare: 1 2", "femur: 15 15"]
}
