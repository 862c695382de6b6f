// Solves a survey and writes up the result.
import ./chain { Frame, Layout, lay_out }
import ./checks { Check, checks_for }
import ./figures { Kind, check_scale, squared_length }
import ./findings { Finding, Style, findings_for }
import ./page { Page, Row, Sizes, Table }
import ./survey { ClickId, Survey }

const pixel_digits = 2
const move_header: Row = ["moves", "if this click is 1 px off"]

type Writer {
  survey: read Survey,
  layout: Layout,
  findings: List<Finding>,
  checks: List<Check>,
  style: Style,
}

spec fn shows_every_figure(page: Page, survey: Survey, layout: Layout, style: Style) -> Bool {
  style.shows_all(page.ratios.rows, :ratio, survey, layout) and match page.sizes {
    none => survey.scale is none
    some(sizes) => style.shows_all(sizes.points.rows, :place, survey, layout)
      and style.shows_all(sizes.scale.rows, :scale, survey, layout)
      and style.shows_all(sizes.bones.rows, :length, survey, layout)
  }
}

pub fn report_on(survey: Survey, style: Style) -> Page {
  proved require survey.is_linked()

  claim fails == (lay_out failed _ or check_scale failed _)

  // Every number in the tables is its figure's exact value, or that value rounded once.
  claim if succeeds {
    last lay_out(survey) returned laid_out and shows_every_figure(result, survey, laid_out, style)
  }

  // Without a known length, there are no tables of points or lengths.
  claim if succeeds { (result.sizes is none) == (survey.scale is none) }

  layout = lay_out(survey)
  check_scale(survey, layout.places)
  findings = findings_for(survey, layout)
  writer = Writer { survey, layout, findings, checks: checks_for(survey, layout), style }
  writer.page()
}

fn Writer.page(self) -> Page {
  Page {
    photos: @photos(),
    sizes: @sizes(),
    ratios: @table("Ratios", ["bones", "ratio"] + move_header, 2, @rows(:ratio)),
    checks: @check_table(),
    flags: @flags(),
  }
}

fn Writer.photos(self) -> Table {
  rows: List<Row> = @layout.frames.map(frame => [
    @survey.photos[frame.photo].name,
    @survey.names_clicked(frame.corners),
  ])
  @table("Photos", ["photo", "defined by"], 0, rows)
}

fn Writer.sizes(self) -> Sizes? {
  scale = try @survey.scale
  point_unit = if scale.measured is none { scale.unit } else { "the units of the known positions" }
  Sizes {
    points: @table("Points, in {point_unit}", ["point", "x", "y"] + move_header, 3, @rows(:place)),
    scale: @table(
      "Scale, in {scale.unit}",
      ["known positions", "length"] + move_header,
      2,
      @rows(:scale),
    ),
    bones: @table("Bones, in {scale.unit}", ["bone", "length"] + move_header, 2, @rows(:length)),
  }
}

fn Writer.rows(self, kind: Kind) -> List<Row> { @style.rows(@survey, @findings, kind) }

fn Writer.check_table(self) -> Table {
  rows: List<Row> = @checks.map(check => [
    @survey.click_label(check.click),
    check.squared_gap.map(square => square.root_decimal(pixel_digits)) else "out of view",
    check.allowed.map(allowed => allowed.decimal(pixel_digits)) else "-",
    check.verdict().text,
  ])
  @table("Checks, in pixels", ["reference", "off by", "allowed", "verdict"], 2, rows)
}

// Returns a line for each thing that the user should look into.
fn Writer.flags(self) -> List<Text> {
  var flags = @checks.filter_map(check => @check_flag(check))
  for frame in @layout.frames { flags.append(@frame_flags(frame)) }

  var fragile = Set<ClickId>()
  for finding in @findings {
    if finding.move is :unbounded(click) { fragile.add(click) }
  }

  for click in fragile {
    flags.push(
      "If {@survey.click_label(click)} is one pixel off, some of this can't be measured at all."
    )
  }

  for bone in @survey.bones {
    if squared_length(@layout.places, bone.span) is some(square) and square.is_zero() {
      flags.push("Both ends of {bone.name} are at the same place.")
    }
  }

  flags
}

fn Writer.check_flag(self, check: Check) -> Text? {
  name = @survey.click_label(check.click)
  match check.verdict() {
    :agrees => none
    :disagrees => "{name} disagrees with the four points that define that photo."
    :unsure => "{name} can't be checked, since one pixel's error could put it anywhere."
  }
}

fn Writer.frame_flags(self, frame: Frame) -> List<Text> {
  photo = @survey.photos[frame.photo].name
  var flags = frame.beyond_horizon.map(click => {
    name = @survey.name_clicked(click)
    "{name} is on or beyond the slab's horizon in {photo}, so it isn't measured there."
  })

  first = @layout.frames[0]
  if frame.mapping.handedness() != first.mapping.handedness() {
    other = @survey.photos[first.photo].name
    flags.push("{photo} is a mirror image of {other}. Were its points named in reverse order?")
  }

  flags
}

fn Writer.table(self, title: Str, header: Row, numbers: Size, take rows: List<Row>) -> Table {
  // Exact fractions can be hundreds of digits long, which would push short ones off the screen.
  Table { title, header, numbers, align: if @style.is_exact { :left } else { :right }, rows }
}
