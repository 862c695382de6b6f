import ./notation { shown }

const sample = """
  # A bone may come before its ends.
  bone femur hip knee
  bone tibia knee ankle  # and a comment may follow a line
  bone toe ankle tip
  length hip knee 12.5 cm
  known tip -1/2 3

  photo slab#1
    click hip 1 2
    click knee 3.5 4
  photo detail
  \tclick ankle 5 6
    click knee 7 8
  """

fn ratio_names(survey: Survey) -> List<Text> {
  survey.ratios.map(ratio => "{survey.bones[ratio.above].name}/{survey.bones[ratio.below].name}")
}

test "every kind of line is read" {
  survey = parse(each(sample, "\u{feff}{sample.replace("\n", "\r\n")}")).survey
  expect survey.landmarks.map(landmark => landmark.name) == ["tip", "hip", "knee", "ankle"]
  expect survey.landmarks[0].known?.x().exact() == "-1/2"
  expect survey.photos.map(photo => photo.name) == ["slab#1", "detail"]
  expect survey.photos[1].clicks.map(click => survey.name_clicked(click)) == ["ankle", "knee"]
  expect survey.clicks[1].pixel.x().exact() == "7/2"
  expect survey.scale is some(scale)
    and scale.unit == "cm"
    and scale.measured is some(measured)
    and measured.length.exact() == "25/2"
}

test "bones are compared with the first, unless ratios are named" {
  expect ratio_names(parse(sample).survey) == ["tibia/femur", "toe/femur"]
  expect ratio_names(parse("ratio femur toe\n{sample}").survey) == ["femur/toe"]
}

test "a mistake is refused, with its line" {
  (line, message) = each(
    (
      "clik a 1 2",
      "'clik' isn't one of known, photo, click, unit, length, bone, ratio, trace, total",
    ),
    ("click a 1", "expected 'click POINT X Y'"),
    ("photo left foot", "expected 'photo NAME'"),
    ("click a 1,5 2", "'1,5' isn't a number such as 12, -0.75 or 3/8"),
    ("click knee 1 2", "knee is already clicked in this photo"),
    ("click a\u{1b} 1 2", "there's a control character in this line"),
    ("known tip 0 0", "tip already has a known position"),
    ("photo detail", "there's already a photo called detail"),
    ("bone toe hip knee", "there's already a bone called toe"),
    ("bone rib hip hip", "both ends are hip"),
    ("bone rib hip kne", "kne is neither known nor clicked in any photo"),
    ("ratio femur rib", "there's no bone called rib"),
    ("trace", "expected 'trace NAME X Y X Y ...'"),
    ("trace rib 1 2", "expected 'trace NAME X Y X Y ...'"),
    ("trace rib 1 2 3 4 5", "expected 'trace NAME X Y X Y ...'"),
    ("trace 1 2 3 4 5 6", "expected 'trace NAME X Y X Y ...'"),
    ("trace rib 1 2 3 4 5 x", "'x' isn't a number such as 12, -0.75 or 3/8"),
    ("total", "expected 'total NAME BONE BONE ...'"),
    ("total leg", "expected 'total NAME BONE BONE ...'"),
    ("total leg femur", "expected 'total NAME BONE BONE ...'"),
    ("total leg femur rib", "there's no bone called rib"),
    ("total leg femur tibia femur", "femur is listed twice in this total"),
    ("unit mm", "line 5 already sets the scale"),
    ("length hip knee 0 mm", "a length has to be more than 0"),
  )

  expect parse("{sample}\n{line}") fails problem and problem == Problem { line: 14, message }
}

test "a survey needs a photo, and a unit needs a name" {
  expect parse("") fails Problem { line: none, .. }
  expect parse("click a 1 2\nphoto p") fails Problem { line: some(1), .. }
  expect parse("photo p\nunit 10") fails Problem { line: some(2), .. }
}

const two_points = "photo p\nclick a 0 0\nclick b 9 9\n"

// The number may go on as a mixed number's fraction, a group of thousands or its decimals.
test "no part of a length is taken for its unit" (whole: u8, rest: u16, below: u8, pick: u8) {
  tail = ["{rest}/{below}", "{rest.zero_pad(3)}", "{rest}.{below}"][pick % 3]
  unit = ["in", "mm", "µm", "\"", ""][pick % 5]
  expect parse("{two_points}length a b {whole} {tail}{unit}") fails Problem {
    line: some(4),
    message,
  } and message.contains("as one number, such as 33/16 or 2.0625")
}

test "a digit may begin a unit line's unit, or come later in any unit" {
  (line, unit) = each(("unit 5mm", "5mm"), ("unit 1/16in", "1/16in"), ("length a b 2 x5", "x5"))
  expect parse("{two_points}{line}").survey.scale is some(scale) and scale.unit == unit
}

test "only 0 to 9 count as the digit that a length's unit can't begin with" {
  unit = each("½in", ".5in", "-1/16in")
  expect parse("{two_points}length a b 2 {unit}").survey.scale is some(scale)
    and scale.unit == unit
    and scale.measured?.length.exact() == "2"
}

const traced = """
  photo one
  trace rib 1 2 3.5 -4 1/3 6  # a comment
  click rib 7 8
  photo two
  trace spine 0 0 0 0
  trace rib 9 8 7 6

  """

test "a trace belongs to the photo above it, and its pixels aren't clicks" {
  Input { survey, traces } = parse(traced)
  expect traces.map(trace => "{trace.name} in {survey.photos[trace.photo].name}")
    == ["rib in one", "spine in two", "rib in two"]
  expect traces[0].pixels.map(pixel => shown(pixel)) == ["1 2", "7/2 -4", "1/3 6"]
  expect survey == parse(traced.replace("trace", "#")).survey
}

test "a trace needs a photo, and a name that's new in that photo" {
  expect parse("trace rib 1 2 3 4\nphoto p") fails problem
    and problem == Problem { line: 1, message: "a trace needs a photo line above it" }
  expect parse("{traced}trace spine 1 2 3 4") fails twice
    and twice == Problem { line: 7, message: "spine is already traced in this photo" }
}

test "a total may stand anywhere, and share its name with a point, a bone or a trace" {
  text = "total toe toe femur\n{sample}\ntrace hip 1 2 3 4\ntotal hip femur tibia toe"
  survey = parse(text).survey
  expect survey.totals.map(total => total.name) == ["toe", "hip"]
  expect survey.totals.map(total => total.bones.map(bone => survey.bones[bone].name).join(" "))
    == ["toe femur", "femur tibia toe"]
  expect Survey { ..survey, totals: [] } == parse(text.replace("total", "#")).survey
}

test "a total isn't a bone, and its name is new among the totals" {
  (line, message) = each(
    ("ratio leg femur", "there's no bone called leg"),
    ("total limb leg toe", "there's no bone called leg"),
    ("total leg tibia toe", "there's already a total called leg"),
  )

  expect parse("total leg femur tibia\n{sample}\n{line}") fails problem
    and problem == Problem { line: 15, message }
}
