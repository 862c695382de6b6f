// Solves a survey and writes up the result.
import ./chain { Frame, Layout, lay_out }
import ./checks { Check, checks_for }
import ./figures { Figure, Kind, Value, check_scale, figures_for, squared_length }
import ./fraction { Fraction }
import ./page { Page, Row, Sizes, Table }
import ./scene { Scene }
import ./sensitivity { Move, spreads }
import ./survey { ClickId, Survey }

pub type Digits = Int where 0 <= it <= 12
pub data Style { digits: Digits = 3, is_exact: Bool = false }

const pixel_digits = 2
const move_header: Row = ["moves", "if this click is 1 px off"]

type Finding { figure: Figure, value: Value?, move: Move }

type Writer {
  survey: read Survey,
  layout: Layout,
  findings: List<Finding>,
  checks: List<Check>,
  style: Style,
}

pub fn report_on(survey: Survey, style: Style) -> Page {
  proved require survey.is_linked()

  layout = lay_out(survey)
  check_scale(survey, layout.places)
  findings = findings_for(survey, layout)
  writer = Writer { survey, layout, findings, checks: checks_for(survey, layout), style }
  writer.page()
}

fn findings_for(survey: Survey, layout: Layout) -> List<Finding> {
  proved require layout.is_solved(survey)

  // Without a known length, all that the tables are made from is ratios.
  claim if survey.scale is none {
    every finding in result { finding.figure is :ratio(_) }
  }

  figures = figures_for(survey)
  scene = Scene(survey, layout)
  found = spreads(survey, layout, figures)
  List.filled_by(figures.size, at => Finding {
    figure: figures[at],
    value: figures[at].value(survey, scene),
    move: found[at].largest,
  })
}

fn Writer.page(self) -> Page {
  Page {
    photos: @photos(),
    sizes: @sizes(),
    ratios: @table("Ratios", ["bones", "ratio"] + move_header, 2, @rows(:ratio)),
    checks: @check_table(),
    flags: @flags(),
  }
}

fn Writer.photos(self) -> Table {
  rows: List<Row> = @layout.frames.map(frame => [
    @survey.photos[frame.photo].name,
    @survey.names_clicked(frame.corners),
  ])
  @table("Photos", ["photo", "defined by"], 0, rows)
}

fn Writer.sizes(self) -> Sizes? {
  scale = try @survey.scale
  point_unit = if scale.measured is none { scale.unit } else { "the units of the known positions" }
  Sizes {
    points: @table("Points, in {point_unit}", ["point", "x", "y"] + move_header, 3, @rows(:place)),
    scale: @table(
      "Scale, in {scale.unit}",
      ["known positions", "length"] + move_header,
      2,
      @rows(:scale),
    ),
    bones: @table("Bones, in {scale.unit}", ["bone", "length"] + move_header, 2, @rows(:length)),
  }
}

fn Writer.rows(self, kind: Kind) -> List<Row> {
  var rows = List<Row>()
  for finding in @findings {
    if finding.figure.kind() == kind { rows.push(@row(finding)) }
  }

  rows
}

fn Writer.row(self, finding: Finding) -> Row {
  name = finding.figure.label(@survey)
  value = finding.value else return [name, "not measured"]
  cells: Row = match value {
    :point(point) => [name, @style.number(point.x()), @style.number(point.y())]
    :root_of(square) => [name, @style.root(square)]
  }

  cells + @move_cells(finding.move)
}

fn Writer.move_cells(self, move: Move) -> Row {
  match move {
    :still => ["0"]
    :up_to(distance, click) => [
      distance.decimal_rounded_up(@style.digits),
      @survey.click_label(click),
    ]
    :unbounded(click) => ["unbounded", @survey.click_label(click)]
  }
}

fn Writer.check_table(self) -> Table {
  rows: List<Row> = @checks.map(check => [
    @survey.click_label(check.click),
    check.squared_gap.map(square => square.root_decimal(pixel_digits)) else "out of view",
    check.allowed.map(allowed => allowed.decimal(pixel_digits)) else "-",
    check.verdict().text,
  ])
  @table("Checks, in pixels", ["reference", "off by", "allowed", "verdict"], 2, rows)
}

// Returns a line for each thing that the user should look into.
fn Writer.flags(self) -> List<Text> {
  var flags = @checks.filter_map(check => @check_flag(check))
  for frame in @layout.frames { flags.append(@frame_flags(frame)) }

  var fragile = Set<ClickId>()
  for finding in @findings {
    if finding.move is :unbounded(click) { fragile.add(click) }
  }

  for click in fragile {
    flags.push(
      "If {@survey.click_label(click)} is one pixel off, some of this can't be measured at all."
    )
  }

  for bone in @survey.bones {
    if squared_length(@layout.places, bone.span) is some(square) and square.is_zero() {
      flags.push("Both ends of {bone.name} are at the same place.")
    }
  }

  flags
}

fn Writer.check_flag(self, check: Check) -> Text? {
  name = @survey.click_label(check.click)
  match check.verdict() {
    :agrees => none
    :disagrees => "{name} disagrees with the four points that define that photo."
    :unsure => "{name} can't be checked, since one pixel's error could put it anywhere."
  }
}

fn Writer.frame_flags(self, frame: Frame) -> List<Text> {
  photo = @survey.photos[frame.photo].name
  var flags = frame.beyond_horizon.map(click => {
    name = @survey.name_clicked(click)
    "{name} is on or beyond the slab's horizon in {photo}, so it isn't measured there."
  })

  first = @layout.frames[0]
  if frame.mapping.handedness() != first.mapping.handedness() {
    other = @survey.photos[first.photo].name
    flags.push("{photo} is a mirror image of {other}. Were its points named in reverse order?")
  }

  flags
}

fn Style.number(self, number: Fraction) -> Text {
  if @is_exact { number.exact() } else { number.decimal(@digits) }
}

fn Style.root(self, square: Fraction) -> Text {
  if @is_exact { square.exact_root() } else { square.root_decimal(@digits) }
}

fn Writer.table(self, title: Str, header: Row, numbers: Size, take rows: List<Row>) -> Table {
  // Exact fractions can be hundreds of digits long, which would push short ones off the screen.
  Table { title, header, numbers, align: if @style.is_exact { :left } else { :right }, rows }
}
