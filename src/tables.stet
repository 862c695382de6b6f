// Fills in a report's tables.
part specs/tables, proofs/tables

import ./chain { Layout }
import ./checks { Check }
import ./figures { Figure, Kind }
import ./findings { Finding, Style, are_all_findings }
import ./page { Row, Sizes, Table, Tables }
import ./survey { ClickId, LandmarkId, Survey }

const pixel_digits = 2
const move_header: Row = ["moves", "if this click is 1 px off"]

type Writer { survey: read Survey, findings: [Finding], style: Style }

pub fn tables_for(
  survey: Survey,
  layout: Layout,
  findings: [Finding],
  checks: [Check],
  style: Style,
) -> Tables {
  claim if are_all_findings(findings, survey, layout) {
    shows_every_figure(result, survey, layout, style)
  }

  claim (result.sizes is none) == (survey.scale is none)
  claim every check in checks {
    any row in result.checks.rows { is_row_of(row, survey, check) }
  }

  writer = Writer { survey, findings, style }
  Tables {
    photos: writer.photos(layout),
    sizes: writer.sizes(),
    ratios: writer.table("Ratios", ["bones", "ratio"] + move_header, 2, writer.rows(:ratio)),
    checks: writer.check_table(checks),
  }
}

fn Writer.photos(self, layout: Layout) -> Table {
  rows: List<Row> = layout.frames.map(frame => [
    @survey.photos[frame.photo].name,
    @survey.names_clicked(frame.corners),
  ])
  @table("Photos", ["photo", "defined by"], 0, rows)
}

fn Writer.sizes(self) -> Sizes? {
  scale = try @survey.scale
  point_unit = if scale.measured is none { scale.unit } else { "the units of the known positions" }
  Sizes {
    points: @table("Points, in {point_unit}", ["point", "x", "y"] + move_header, 3, @rows(:place)),
    scale: @table(
      "Scale, in {scale.unit}",
      ["known positions", "length"] + move_header,
      2,
      @rows(:scale),
    ),
    bones: @table("Bones, in {scale.unit}", ["bone", "length"] + move_header, 2, @rows(:length)),
    totals: @table("Totals, in {scale.unit}", ["total", "length"] + move_header, 2, @rows(:total)),
  }
}

fn Writer.rows(self, kind: Kind) -> List<Row> { @style.rows(@survey, @findings, kind) }

fn Writer.check_table(self, checks: [Check]) -> Table {
  claim every check in checks {
    any row in result.rows { is_row_of(row, @survey, check) }
  }

  rows = checks.map(check => check_row(@survey, check))
  @table("Checks, in pixels", ["reference", "off by", "allowed", "verdict"], 2, rows)
}

fn check_row(survey: Survey, check: Check) -> Row {
  claim is_row_of(result, survey, check)

  [
    survey.click_label(check.click),
    check.squared_gap.map(square => square.root_decimal(pixel_digits)) else "out of view",
    check.allowed.map(allowed => allowed.decimal(pixel_digits)) else "-",
    check.verdict().text,
  ]
}

fn Writer.table(self, title: Str, header: Row, numbers: Size, take rows: List<Row>) -> Table {
  // Exact fractions can be hundreds of digits long, which would push short ones off the screen.
  Table { title, header, numbers, align: if @style.is_exact { :left } else { :right }, rows }
}
