// Solves a survey and writes up the result.
part proofs/report

import ./acceptance { accept, accepted_layout }
import ./chain { Layout }
import ./checks { Check, checks_for }
import ./figures { Figure, Kind }
import ./findings { Finding, Style, findings_for }
import ./flags {
  flags_the_horizon, has_thin_four, names_click, reaches_horizon, survey_flags, trace_flags,
}
import ./page { Page, Row, Sizes, Table }
import ./survey { ClickId, LandmarkId, Survey, Trace }

const pixel_digits = 2
const move_header: Row = ["moves", "if this click is 1 px off"]

type Writer {
  survey: read Survey,
  layout: Layout,
  findings: List<Finding>,
  checks: List<Check>,
  style: Style,
}
  claim @survey.is_linked()

spec fn shows_every_figure(page: Page, survey: Survey, layout: Layout, style: Style) -> Bool {
  style.shows_all(page.ratios.rows, :ratio, survey, layout) and match page.sizes {
    none => survey.scale is none
    some(sizes) => style.shows_all(sizes.points.rows, :place, survey, layout)
      and style.shows_all(sizes.scale.rows, :scale, survey, layout)
      and style.shows_all(sizes.bones.rows, :length, survey, layout)
      and style.shows_all(sizes.totals.rows, :total, survey, layout)
  }
}

// Some photo has a click on the landmark, on the slab's side of its horizon.
spec fn is_seen(survey: Survey, layout: Layout, landmark: LandmarkId) -> Bool {
  any frame in layout.frames {
    any id: ClickId {
      survey.photo_of(id) == Int(frame.photo)
        and survey.landmark_of(id) == Int(landmark)
        and frame.is_on_slab(survey, id)
    }
  }
}

// A known point is shown at its known position. Any other is measured just if it's seen.
spec fn shows_landmark(
  rows: [Row],
  survey: Survey,
  layout: Layout,
  style: Style,
  id: LandmarkId,
) -> Bool {
  opaque
  landmark = survey.landmarks.get(Int(id)) else return true
  any row in rows {
    row.first() == landmark.name and match landmark.known {
      some(position) => style.shows_value(row, :point(position))
      none => style.shows_value(row, none) != is_seen(survey, layout, id)
    }
  }
}

// The check has its row, and a flag that names it unless it agrees.
spec fn shows_check(page: Page, survey: Survey, check: Check) -> Bool {
  (any row in page.checks.rows { is_row_of(row, survey, check) })
    and (check.verdict() == :agrees
      or any flag in page.flags { names_click(flag, survey, check.click) })
}

spec fn is_row_of(row: Row, survey: Survey, check: Check) -> Bool {
  opaque
  row is [name, gap, allowed, verdict]
    and name == survey.click_label(check.click)
    and verdict == check.verdict().text
    and match check.squared_gap {
      some(square) => square.value().root_rounds_to(gap, 2)
      none => gap == "out of view"
    }
    and match check.allowed {
      some(limit) => limit.value().rounds_to(allowed, 2)
      none => allowed == "-"
    }
}

spec fn judges_every_reference(page: Page, survey: Survey, layout: Layout) -> Bool {
  every frame in layout.frames {
    every id in frame.checks {
      any check: Check {
        check.click == id and check.is_true_of(survey, layout) and shows_check(page, survey, check)
      }
    }
  }
}

pub fn report_on(survey: Survey, traces: [Trace], style: Style) -> Page {
  proved require survey.is_linked()

  claim succeeds == (accepted_layout(survey) is not none)

  // Each figure is shown exactly or rounded once, with a move that no slip exceeds.
  claim if succeeds {
    accepted_layout(survey) is some(laid_out)
      and shows_every_figure(result, survey, laid_out, style)
  }

  // Without a known length, there are no tables of points or lengths.
  claim if succeeds { (result.sizes is none) == (survey.scale is none) }

  // A known point is shown where it was given, and one beyond every horizon is "not measured".
  claim if succeeds and result.sizes is some(sizes) {
    accepted_layout(survey) is some(laid_out) and every id: LandmarkId {
      shows_landmark(sizes.points.rows, survey, laid_out, style, id)
    }
  }

  // A reference that doesn't agree is flagged.
  claim if succeeds {
    accepted_layout(survey) is some(laid_out) and judges_every_reference(result, survey, laid_out)
  }

  // So is every click on or beyond its photo's horizon, whether or not it's a reference.
  claim if succeeds {
    accepted_layout(survey) is some(laid_out)
      and every frame in laid_out.frames { flags_the_horizon(result.flags, survey, frame) }
  }

  // There's always a flag if a photo's four is thin, whatever is measured or drawn from it.
  claim if succeeds and result.flags.is_empty() {
    accepted_layout(survey) is some(laid_out)
      and every frame in laid_out.frames { not has_thin_four(frame, survey) }
  }

  // The tables come from the survey and the style alone, so a trace changes no number.
  claim if succeeds {
    accepted_layout(survey) is some(laid_out)
      and result == Page { ..Writer(survey, laid_out, style).page(), flags: result.flags }
  }

  // There's always a flag if a trace reaches its photo's horizon.
  claim if succeeds and result.flags.is_empty() {
    accepted_layout(survey) is some(laid_out)
      and every trace in traces { not reaches_horizon(trace, laid_out) }
  }

  // The traces' flags come after all the others.
  claim if succeeds {
    last survey_flags returned flags
      and last trace_flags returned for_traces
      and result.flags == flags + for_traces
  }

  layout = accept(survey)
  writer = Writer(survey, layout, style)
  written = writer.page()
  proof if written.sizes is some(sizes) {
    prove every id: LandmarkId {
      shows_landmark(sizes.points.rows, survey, writer.layout, style, id)
    } by {
      landmark_is_shown(sizes.points.rows, survey, writer.layout, style, id)
    }
  }

  page = Page { ..written, flags: written.flags + trace_flags(survey, writer.layout, traces) }
  prove every check in writer.checks { shows_check(page, survey, check) }
  page
}

fn Writer.new(survey: Survey, take layout: Layout, style: Style) -> Writer {
  proved require survey.is_linked(), layout.can_be_replayed(survey)

  findings = findings_for(survey, layout)
  checks = checks_for(survey, layout)
  Writer { survey, layout, findings, checks, style }
}

fn Writer.page(self) -> Page {
  claim every check in @checks { shows_check(result, @survey, check) }
  claim every frame in @layout.frames { flags_the_horizon(result.flags, @survey, frame) }

  Page {
    photos: @photos(),
    sizes: @sizes(),
    ratios: @table("Ratios", ["bones", "ratio"] + move_header, 2, @rows(:ratio)),
    checks: @check_table(),
    flags: survey_flags(@survey, @layout, @findings, @checks),
  }
}

fn Writer.photos(self) -> Table {
  rows: List<Row> = @layout.frames.map(frame => [
    @survey.photos[frame.photo].name,
    @survey.names_clicked(frame.corners),
  ])
  @table("Photos", ["photo", "defined by"], 0, rows)
}

fn Writer.sizes(self) -> Sizes? {
  scale = try @survey.scale
  point_unit = if scale.measured is none { scale.unit } else { "the units of the known positions" }
  Sizes {
    points: @table("Points, in {point_unit}", ["point", "x", "y"] + move_header, 3, @rows(:place)),
    scale: @table(
      "Scale, in {scale.unit}",
      ["known positions", "length"] + move_header,
      2,
      @rows(:scale),
    ),
    bones: @table("Bones, in {scale.unit}", ["bone", "length"] + move_header, 2, @rows(:length)),
    totals: @table("Totals, in {scale.unit}", ["total", "length"] + move_header, 2, @rows(:total)),
  }
}

fn Writer.rows(self, kind: Kind) -> List<Row> { @style.rows(@survey, @findings, kind) }

fn Writer.check_table(self) -> Table {
  claim every check in @checks {
    any row in result.rows { is_row_of(row, @survey, check) }
  }

  rows = @checks.map(check => check_row(@survey, check))
  @table("Checks, in pixels", ["reference", "off by", "allowed", "verdict"], 2, rows)
}

fn check_row(survey: Survey, check: Check) -> Row {
  claim is_row_of(result, survey, check)

  [
    survey.click_label(check.click),
    check.squared_gap.map(square => square.root_decimal(pixel_digits)) else "out of view",
    check.allowed.map(allowed => allowed.decimal(pixel_digits)) else "-",
    check.verdict().text,
  ]
}

fn Writer.table(self, title: Str, header: Row, numbers: Size, take rows: List<Row>) -> Table {
  // Exact fractions can be hundreds of digits long, which would push short ones off the screen.
  Table { title, header, numbers, align: if @style.is_exact { :left } else { :right }, rows }
}
