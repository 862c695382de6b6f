// Reads a survey from its text. README.md describes the format.
import ./fraction { Fraction }
import ./point { Point }
import ./survey {
  Bone, BoneId, Click, ClickId, Input, Landmark, LandmarkId, Measured, Photo, PhotoId, Problem,
  Ratio, Scale, Ends, Survey, Total, Trace,
}

// A line may use a name that's declared further down, so each kind waits for the pass after those
// that it can name.
table Keyword | pass: Int | form: Str {
  known       | 0         | "known POINT X Y"
  photo       | 0         | "photo NAME"
  click       | 0         | "click POINT X Y"
  unit        | 1         | "unit UNIT"
  length      | 1         | "length POINT POINT NUMBER UNIT"
  bone        | 1         | "bone NAME POINT POINT"
  ratio       | 2         | "ratio BONE BONE"
  trace       | 0         | "trace NAME X Y X Y ..."
  total       | 2         | "total NAME BONE BONE ..."
}

type Line { number: Int, keyword: Keyword, operands: List<Text> }

type Parser {
  survey: Survey = Survey {},
  traces: List<Trace> = [],
  landmarks: Map<Text, LandmarkId> = Map(),
  bones: Map<Text, BoneId> = Map(),
  photos: Set<Text> = Set(),
  totals: Set<Text> = Set(),
  clicked: Set<(PhotoId, LandmarkId)> = Set(),
  traced: Set<(PhotoId, Text)> = Set(),
}
  claim @survey.is_linked()
  claim every click in @survey.clicks { @clicked.has((click.photo, click.landmark)) }

pub fn parse(text: Str) -> Input {
  claim if succeeds { result.survey.is_linked() }

  var lines = List<Line>(), parser = Parser {}
  for index, line in text.trim_prefix("\u{feff}").lines() {
    if split_line(index + 1, line) is some(found) { lines.push(found) }
  }

  for line in lines.sorted_by(line => line.keyword.pass) { parser.add(line) }

  var survey = parser.survey
  if survey.photos.is_empty() {
    fail Problem { line: none, message: "there's no photo to solve" }
  }

  if survey.ratios.is_empty() { survey.ratios = ratios_to_first_bone(survey) }
  Input { survey, traces: parser.traces }
}

// Returns none if the line is blank or only a comment.
fn split_line(number: Int, line: Str) -> Line? {
  var words = List<Text>()
  for word in line.words() {
    if word.starts_with("#") { break }
    if word.char_list().any(char => char.is_unsafe_to_print()) {
      fail Problem { line: number, message: "there's a control character in this line" }
    }

    words.push(word)
  }

  first = try words.first()
  keyword = Keyword.from_name(first) else {
    keywords = Keyword.all.map(each => each.name).join(", ")
    fail Problem { line: number, message: "'{first}' isn't one of {keywords}" }
  }

  Line { number, keyword, operands: copy words[1..] }
}

fn ratios_to_first_bone(survey: Survey) -> List<Ratio> {
  var ratios = List<Ratio>()
  for at in 1..survey.bones.size {
    ratios.push(Ratio { above: BoneId.at(survey.bones, at), below: BoneId.at(survey.bones, 0) })
  }

  ratios
}

fn Line.problem(self, message: Str) -> Problem { Problem { line: @number, message } }

fn Line.fraction(self, word: Str) -> Fraction {
  Fraction.parse(word) else fail @problem("'{word}' isn't a number such as 12, -0.75 or 3/8")
}

fn Line.point(self, x: Str, y: Str) -> Point { Point(@fraction(x), @fraction(y)) }

fn Parser.add(edit self, line: Line) {
  match (line.keyword, line.operands) {
    (:known, [name, x, y]) => @add_known(line, name, line.point(x, y))
    (:photo, [name]) => @add_photo(line, name)
    (:click, [name, x, y]) => @add_click(line, name, line.point(x, y))
    (:trace, [name, _, _, _, _, ..]) if line.operands.size % 2 == 1 => {
      pixels = line.operands[1..].chunks(2).map(pair => line.point(pair[0], pair[1]))
      @add_trace(line, name, pixels)
    }
    (:unit, [unit]) => @set_scale(line, unit, none)
    (:length, [from, to, number, unit]) => {
      // Such a unit is most likely the rest of the number, as in `2 1/16in`.
      if unit[0].is_digit() {
        fail line.problem(
          "a unit can't begin with a digit; write the length as one number, such as 33/16 or 2.0625"
        )
      }

      length = line.fraction(number)
      if length.numerator.sign() <= 0 { fail line.problem("a length has to be more than 0") }
      @set_scale(line, unit, Measured { ends: @ends(line, from, to), length })
    }
    (:bone, [name, from, to]) => @add_bone(line, name, @ends(line, from, to))
    (:total, [name, _, _, ..]) => @add_total(line, name, line.operands[1..])
    (:ratio, [above, below]) => {
      ratio = Ratio { above: @bone(line, above), below: @bone(line, below) }
      @survey.ratios.push(ratio)
    }
    else => fail line.problem("expected '{line.keyword.form}'")
  }
}

fn Parser.add_known(edit self, line: Line, name: Str, place: Point) {
  id = @declare(name)
  edit landmark = @survey.landmarks[id]
  if landmark.known is not none { fail line.problem("{name} already has a known position") }
  landmark.known = place
}

fn Parser.add_photo(edit self, line: Line, name: Str) {
  if @photos.has(name) { fail line.problem("there's already a photo called {name}") }
  @photos.add(name)
  @survey.photos.push(Photo { name, line: line.number })
}

fn Parser.add_click(edit self, line: Line, name: Str, pixel: Point) {
  photo = @photo_above(line)
  landmark = @declare(name)
  if @clicked.has((photo, landmark)) {
    fail line.problem("{name} is already clicked in this photo")
  }

  @clicked.add((photo, landmark))
  @survey.clicks.push(Click { photo, landmark, pixel })
  @survey.photos[photo].clicks.push(ClickId.at(@survey.clicks, @survey.clicks.size - 1))
}

fn Parser.add_trace(edit self, line: Line, name: Text, take pixels: List<Point>) {
  photo = @photo_above(line)
  if @traced.has((photo, name)) { fail line.problem("{name} is already traced in this photo") }
  @traced.add((photo, name))
  @traces.push(Trace { name, photo, pixels })
}

fn Parser.add_bone(edit self, line: Line, name: Str, ends: Ends) {
  if @bones.has(name) { fail line.problem("there's already a bone called {name}") }
  @survey.bones.push(Bone { name, ends })
  @bones[name] = BoneId.at(@survey.bones, @survey.bones.size - 1)
}

fn Parser.add_total(edit self, line: Line, name: Str, bone_names: [Text]) {
  if @totals.has(name) { fail line.problem("there's already a total called {name}") }
  var bones = Set<BoneId>()
  for bone_name in bone_names {
    bone = @bone(line, bone_name)
    if bones.has(bone) {
      fail line.problem("{bone_name} is listed twice in this total")
    }

    bones.add(bone)
  }

  @totals.add(name)
  @survey.totals.push(Total { name, bones: bones.keys() })
}

fn Parser.set_scale(edit self, line: Line, unit: Str, measured: Measured?) {
  if @survey.scale is some(scale) {
    fail line.problem("line {scale.line} already sets the scale")
  }

  // `unit 10` would otherwise be taken for a known length.
  if Fraction.parse(unit) is not none { fail line.problem("a unit is a word such as mm") }
  @survey.scale = Scale { unit, line: line.number, measured }
}

// Returns the landmark with this name, and adds it if it's new.
fn Parser.declare(edit self, name: Str) -> LandmarkId {
  if @landmarks.get(name) is some(id) { return id }
  @survey.landmarks.push(Landmark { name })
  id = LandmarkId.at(@survey.landmarks, @survey.landmarks.size - 1)
  @landmarks[name] = id
  id
}

fn Parser.photo_above(self, line: Line) -> PhotoId {
  if @survey.photos.is_empty() {
    fail line.problem("a {line.keyword.name} needs a photo line above it")
  }

  PhotoId.at(@survey.photos, @survey.photos.size - 1)
}

fn Parser.ends(self, line: Line, from: Str, to: Str) -> Ends {
  if from == to { fail line.problem("both ends are {from}") }
  Ends { from: @landmark(line, from), to: @landmark(line, to) }
}

fn Parser.landmark(self, line: Line, name: Str) -> LandmarkId {
  @landmarks.get(name) else fail line.problem("{name} is neither known nor clicked in any photo")
}

fn Parser.bone(self, line: Line, name: Str) -> BoneId {
  @bones.get(name) else fail line.problem("there's no bone called {name}")
}
