// Solves a survey and writes up the result.
import unicode { Align, format_table }
import ./chain { Layout, lay_out }
import ./figures { Figure, Value, check_scale, figures_for, squared_length }
import ./fraction { Fraction }
import ./sensitivity { Move, largest_moves }
import ./survey { ClickId, Survey }

pub type Digits = Int where 0 <= it <= 12
pub data Style { digits: Digits = 3, is_exact: Bool = false }

pub data Report { text: Text, is_flagged: Bool }

type Row = List<Text>

const move_header: Row = ["moves", "if this click is 1 px off"]

type Finding { figure: Figure, value: Value?, move: Move }

type Writer { survey: read Survey, layout: Layout, findings: List<Finding>, style: Style }

pub fn report_on(survey: Survey, style: Style) -> Report {
  layout = lay_out(survey)
  check_scale(survey, layout.places)
  findings = findings_for(survey, layout)
  writer = Writer { survey, layout, findings, style }
  flags = writer.flags()
  var sections = [writer.photos()] + writer.figures()
  if not flags.is_empty() { sections.push("Flags\n{flags.join("\n")}\n") }
  Report { text: sections.join("\n"), is_flagged: not flags.is_empty() }
}

fn findings_for(survey: Survey, layout: Layout) -> List<Finding> {
  // Without a known length, all that the tables are made from is ratios.
  claim if survey.scale is none {
    every finding in result { finding.figure is :ratio(_) }
  }

  figures = figures_for(survey)
  moves = largest_moves(survey, layout, figures)
  List.filled_by(figures.size, at => Finding {
    figure: figures[at],
    value: figures[at].value(survey, layout.places),
    move: moves[at],
  })
}

fn Writer.photos(self) -> Text {
  rows: List<Row> = @layout.frames.map(frame => [
    @survey.photos[frame.photo].name,
    @survey.names_clicked(frame.corners),
  ])
  section("Photos", ["photo", "defined by"], 0, rows)
}

// Returns a section for each kind of figure that the survey has.
fn Writer.figures(self) -> List<Text> {
  var scales = List<Row>(), points = List<Row>(), bones = List<Row>(), ratios = List<Row>()
  for finding in @findings {
    match finding.figure {
      :scale => scales.push(@row("1 unit", finding))
      :place(landmark) => points.push(@row(@survey.landmarks[landmark].name, finding))
      :length(bone) => bones.push(@row(@survey.bones[bone].name, finding))
      :ratio(ratio) => ratios.push(
        @row("{@survey.bones[ratio.above].name} / {@survey.bones[ratio.below].name}", finding)
      )
    }
  }

  var sections = List<Text>()
  if @survey.scale is some(scale) {
    point_unit = if scale.measured is none {
      scale.unit
    } else {
      "the units of the known positions"
    }

    sections.push(section("Points, in {point_unit}", ["point", "x", "y"] + move_header, 3, points))
    sections.push(
      section("Scale, in {scale.unit}", ["known positions", "length"] + move_header, 2, scales)
    )
    sections.push(section("Bones, in {scale.unit}", ["bone", "length"] + move_header, 2, bones))
  } else {
    hint = if ratios.is_empty() { " A ratio needs two bones." } else { "" }
    sections.push("No length is known, so there are only ratios.{hint}\n")
  }

  sections.push(section("Ratios", ["bones", "ratio"] + move_header, 2, ratios))
  sections.filter(text => not text.is_empty())
}

fn Writer.row(self, name: Str, finding: Finding) -> Row {
  value = finding.value else return [name, "not measured"]
  cells: Row = match value {
    :point(point) => [name, @style.number(point.x()), @style.number(point.y())]
    :root_of(square) => [name, @style.root(square)]
  }

  cells + @move_cells(finding.move)
}

fn Writer.move_cells(self, move: Move) -> Row {
  match move {
    :still => ["0"]
    :up_to(distance, click) => [distance.decimal_rounded_up(@style.digits), @click_name(click)]
    :unbounded(click) => ["unbounded", @click_name(click)]
  }
}

fn Writer.click_name(self, click: ClickId) -> Text {
  "{@survey.name_clicked(click)} in {@survey.photos[@survey.clicks[click].photo].name}"
}

// Returns a line for each thing that the user should look into.
fn Writer.flags(self) -> List<Text> {
  var flags = List<Text>()
  for frame in @layout.frames {
    photo = @survey.photos[frame.photo].name
    first = @layout.frames[0]
    if frame.mapping.handedness() != first.mapping.handedness() {
      other = @survey.photos[first.photo].name
      flags.push("{photo} is a mirror image of {other}. Were its points named in reverse order?")
    }

    for click in frame.beyond_horizon {
      flags.push(
        "{@survey.name_clicked(click)} is on or beyond the slab's horizon in {photo}, so it isn't measured there."
      )
    }
  }

  var fragile = Set<ClickId>()
  for finding in @findings {
    if finding.move is :unbounded(click) { fragile.add(click) }
  }

  for click in fragile {
    flags.push("If {@click_name(click)} is one pixel off, some of this can't be measured at all.")
  }

  for bone in @survey.bones {
    if squared_length(@layout.places, bone.span) is some(square) and square.is_zero() {
      flags.push("Both ends of {bone.name} are at the same place.")
    }
  }

  flags
}

fn Style.number(self, number: Fraction) -> Text {
  if @is_exact { number.exact() } else { number.decimal(@digits) }
}

fn Style.root(self, square: Fraction) -> Text {
  if @is_exact { square.exact_root() } else { square.root_decimal(@digits) }
}

// Returns a table under its title, or nothing if it has no rows. A row has a name, and then
// `numbers` cells that are aligned right.
fn section(title: Str, header: Row, numbers: Size, rows: List<Row>) -> Text {
  if rows.is_empty() { return "" }
  "{title}\n{format_table([header] + rows, [Align.left] + List.filled(numbers, Align.right))}"
}
