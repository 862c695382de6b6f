// Solves a survey and writes up the result.
part proofs/report

import ./acceptance { accept, accepted_layout }
import ./chain { Frame, Layout, pixels_of, quad_in_photo }
import ./checks { Check, checks_for }
import ./figures { Figure, Kind, square_between, squared_length }
import ./findings { Finding, Style, findings_for }
import ./mapping { has_three_nearly_in_line, is_thin }
import ./page { Page, Row, Sizes, Table }
import ./survey { ClickId, LandmarkId, Survey, Trace }

const pixel_digits = 2
const move_header: Row = ["moves", "if this click is 1 px off"]

type Writer {
  survey: read Survey,
  layout: Layout,
  findings: List<Finding>,
  checks: List<Check>,
  style: Style,
}
  claim @survey.is_linked()

spec fn shows_every_figure(page: Page, survey: Survey, layout: Layout, style: Style) -> Bool {
  style.shows_all(page.ratios.rows, :ratio, survey, layout) and match page.sizes {
    none => survey.scale is none
    some(sizes) => style.shows_all(sizes.points.rows, :place, survey, layout)
      and style.shows_all(sizes.scale.rows, :scale, survey, layout)
      and style.shows_all(sizes.bones.rows, :length, survey, layout)
      and style.shows_all(sizes.totals.rows, :total, survey, layout)
  }
}

// Some photo has a click on the landmark, on the slab's side of its horizon.
spec fn is_seen(survey: Survey, layout: Layout, landmark: LandmarkId) -> Bool {
  any frame in layout.frames {
    any id: ClickId {
      survey.photo_of(id) == Int(frame.photo)
        and survey.landmark_of(id) == Int(landmark)
        and frame.is_on_slab(survey, id)
    }
  }
}

// A known point is shown at its known position. Any other is measured just if it's seen.
spec fn shows_landmark(
  rows: [Row],
  survey: Survey,
  layout: Layout,
  style: Style,
  id: LandmarkId,
) -> Bool {
  opaque
  landmark = survey.landmarks.get(Int(id)) else return true
  any row in rows {
    row.first() == landmark.name and match landmark.known {
      some(position) => style.shows_value(row, :point(position))
      none => style.shows_value(row, none) != is_seen(survey, layout, id)
    }
  }
}

// The check has its row, and a flag that names it unless it agrees.
spec fn shows_check(page: Page, survey: Survey, check: Check) -> Bool {
  (any row in page.checks.rows { is_row_of(row, survey, check) })
    and (check.verdict() == :agrees
      or any flag in page.flags { names_click(flag, survey, check.click) })
}

spec fn names_click(flag: Text, survey: Survey, click: ClickId) -> Bool {
  opaque
  flag.starts_with(survey.click_label(click))
}

spec fn is_row_of(row: Row, survey: Survey, check: Check) -> Bool {
  opaque
  row is [name, gap, allowed, verdict]
    and name == survey.click_label(check.click)
    and verdict == check.verdict().text
    and match check.squared_gap {
      some(square) => square.value().root_rounds_to(gap, 2)
      none => gap == "out of view"
    }
    and match check.allowed {
      some(limit) => limit.value().rounds_to(allowed, 2)
      none => allowed == "-"
    }
}

spec fn judges_every_reference(page: Page, survey: Survey, layout: Layout) -> Bool {
  every frame in layout.frames {
    every id in frame.checks {
      any check: Check {
        check.click == id and check.is_true_of(survey, layout) and shows_check(page, survey, check)
      }
    }
  }
}

// The click is in the frame's photo, and is on or beyond its horizon.
spec fn is_off_slab(id: ClickId, survey: Survey, frame: Frame) -> Bool {
  survey.photo_of(id) == Int(frame.photo) and not frame.is_on_slab(survey, id)
}

spec fn flags_the_horizon(flags: [Text], survey: Survey, frame: Frame) -> Bool {
  every id: ClickId {
    if is_off_slab(id, survey, frame) {
      any flag in flags { is_horizon_flag(flag, survey, id) }
    }
  }
}

spec fn is_horizon_flag(flag: Text, survey: Survey, click: ClickId) -> Bool {
  opaque
  flag == horizon_flag(survey, click)
}

spec fn has_thin_four(frame: Frame, survey: Survey) -> Bool {
  quad_in_photo(survey, frame.corners) is some(quad) and has_three_nearly_in_line(quad)
}

spec fn is_suspect(frame: Frame, survey: Survey, layout: Layout) -> Bool {
  (any id: ClickId { is_off_slab(id, survey, frame) })
    or has_thin_four(frame, survey)
    or (layout.frames.first() is some(first)
      and first.mapping.handedness() != frame.mapping.handedness())
}

spec fn has_empty_bone(survey: Survey, layout: Layout) -> Bool {
  any bone in survey.bones {
    square_between(layout.places.items, bone.ends) is some(square) and square.above == 0
  }
}

spec fn is_never_clicked(survey: Survey, id: LandmarkId) -> Bool {
  opaque
  survey.landmarks.get(Int(id)) is some(landmark)
    and landmark.known is not none
    and every click in survey.clicks { click.landmark != id }
}

spec fn reaches_horizon(trace: Trace, layout: Layout) -> Bool {
  layout.mapping(trace.photo) is some(mapping)
    and any pixel in trace.pixels { mapping.side(pixel) <= 0 }
}

pub fn report_on(survey: Survey, traces: [Trace], style: Style) -> Page {
  proved require survey.is_linked()

  claim succeeds == (accepted_layout(survey) is not none)

  // Each figure is shown exactly or rounded once, with a move that no slip exceeds.
  claim if succeeds {
    accepted_layout(survey) is some(laid_out)
      and shows_every_figure(result, survey, laid_out, style)
  }

  // Without a known length, there are no tables of points or lengths.
  claim if succeeds { (result.sizes is none) == (survey.scale is none) }

  // A known point is shown where it was given, and one beyond every horizon is "not measured".
  claim if succeeds and result.sizes is some(sizes) {
    accepted_layout(survey) is some(laid_out) and every id: LandmarkId {
      shows_landmark(sizes.points.rows, survey, laid_out, style, id)
    }
  }

  // A reference that doesn't agree is flagged.
  claim if succeeds {
    accepted_layout(survey) is some(laid_out) and judges_every_reference(result, survey, laid_out)
  }

  // So is every click on or beyond its photo's horizon, whether or not it's a reference.
  claim if succeeds {
    accepted_layout(survey) is some(laid_out)
      and every frame in laid_out.frames { flags_the_horizon(result.flags, survey, frame) }
  }

  // There's always a flag if a photo's four is thin, whatever is measured or drawn from it.
  claim if succeeds and result.flags.is_empty() {
    accepted_layout(survey) is some(laid_out)
      and every frame in laid_out.frames { not has_thin_four(frame, survey) }
  }

  // The tables come from the survey and the style alone, so a trace changes no number.
  claim if succeeds {
    accepted_layout(survey) is some(laid_out)
      and result == Page { ..Writer(survey, laid_out, style).page(), flags: result.flags }
  }

  // There's always a flag if a trace reaches its photo's horizon.
  claim if succeeds and result.flags.is_empty() {
    accepted_layout(survey) is some(laid_out)
      and every trace in traces { not reaches_horizon(trace, laid_out) }
  }

  // The traces' flags come after all the others.
  claim if succeeds {
    last Writer.flags returned flags
      and last trace_flags returned for_traces
      and result.flags == flags + for_traces
  }

  layout = accept(survey)
  writer = Writer(survey, layout, style)
  written = writer.page()
  proof if written.sizes is some(sizes) {
    prove every id: LandmarkId {
      shows_landmark(sizes.points.rows, survey, writer.layout, style, id)
    } by {
      landmark_is_shown(sizes.points.rows, survey, writer.layout, style, id)
    }
  }

  page = Page { ..written, flags: written.flags + trace_flags(survey, writer.layout, traces) }
  prove every check in writer.checks { shows_check(page, survey, check) }
  page
}

fn Writer.new(survey: Survey, take layout: Layout, style: Style) -> Writer {
  proved require survey.is_linked(), layout.can_be_replayed(survey)

  findings = findings_for(survey, layout)
  checks = checks_for(survey, layout)
  Writer { survey, layout, findings, checks, style }
}

fn Writer.page(self) -> Page {
  claim every check in @checks { shows_check(result, @survey, check) }
  claim every frame in @layout.frames { flags_the_horizon(result.flags, @survey, frame) }

  Page {
    photos: @photos(),
    sizes: @sizes(),
    ratios: @table("Ratios", ["bones", "ratio"] + move_header, 2, @rows(:ratio)),
    checks: @check_table(),
    flags: @flags(),
  }
}

fn Writer.photos(self) -> Table {
  rows: List<Row> = @layout.frames.map(frame => [
    @survey.photos[frame.photo].name,
    @survey.names_clicked(frame.corners),
  ])
  @table("Photos", ["photo", "defined by"], 0, rows)
}

fn Writer.sizes(self) -> Sizes? {
  scale = try @survey.scale
  point_unit = if scale.measured is none { scale.unit } else { "the units of the known positions" }
  Sizes {
    points: @table("Points, in {point_unit}", ["point", "x", "y"] + move_header, 3, @rows(:place)),
    scale: @table(
      "Scale, in {scale.unit}",
      ["known positions", "length"] + move_header,
      2,
      @rows(:scale),
    ),
    bones: @table("Bones, in {scale.unit}", ["bone", "length"] + move_header, 2, @rows(:length)),
    totals: @table("Totals, in {scale.unit}", ["total", "length"] + move_header, 2, @rows(:total)),
  }
}

fn Writer.rows(self, kind: Kind) -> List<Row> { @style.rows(@survey, @findings, kind) }

fn Writer.check_table(self) -> Table {
  claim every check in @checks {
    any row in result.rows { is_row_of(row, @survey, check) }
  }

  rows = @checks.map(check => check_row(@survey, check))
  @table("Checks, in pixels", ["reference", "off by", "allowed", "verdict"], 2, rows)
}

fn check_row(survey: Survey, check: Check) -> Row {
  claim is_row_of(result, survey, check)

  [
    survey.click_label(check.click),
    check.squared_gap.map(square => square.root_decimal(pixel_digits)) else "out of view",
    check.allowed.map(allowed => allowed.decimal(pixel_digits)) else "-",
    check.verdict().text,
  ]
}

// Returns a line for each thing that the user should look into.
fn Writer.flags(self) -> List<Text> {
  claim every check in @checks {
    check.verdict() == :agrees or any flag in result { names_click(flag, @survey, check.click) }
  }

  claim every frame in @layout.frames { flags_the_horizon(result, @survey, frame) }

  // Each of these is flagged, and nothing else is.
  claim result.is_empty()
    != ((any check in @checks { check.verdict() != :agrees })
      or (any frame in @layout.frames { is_suspect(frame, @survey, @layout) })
      or (any finding in @findings { finding.move is :unbounded(_) })
      or has_empty_bone(@survey, @layout)
      or (any id: LandmarkId { is_never_clicked(@survey, id) }))

  @checks.filter_map(check => @check_flag(check))
    + @layout.frames.flat_map(frame => @frame_flags(frame))
    + @unbounded_flags()
    + @empty_bone_flags()
    + unclicked_flags(@survey)
}

fn Writer.unbounded_flags(self) -> List<Text> {
  claim result.is_empty() != any finding in @findings { finding.move is :unbounded(_) }

  var fragile = Set<ClickId>()
  for done, finding in @findings {
    invariant fragile.is_empty() != any each in @findings[..done] { each.move is :unbounded(_) }

    if finding.move is :unbounded(click) { fragile.add(click) }
  }

  fragile.keys().map(click => {
    "If {@survey.click_label(click)} is one pixel off, some of this may move without bound."
  })
}

fn Writer.empty_bone_flags(self) -> List<Text> {
  claim result.is_empty() != has_empty_bone(@survey, @layout)

  var flags = List<Text>()
  for bone in @survey.bones {
    if squared_length(@layout.places, bone.ends) is some(square) and square.is_zero() {
      flags.push("Both ends of {bone.name} are at the same place.")
    }
  }

  flags
}

// A misspelt click is taken for a new point, so this is the only sign of it. Only a `known` line
// can have declared such a landmark, so they're in the order of those lines.
fn unclicked_flags(survey: Survey) -> List<Text> {
  claim result.is_empty() != any id: LandmarkId { is_never_clicked(survey, id) }

  var is_clicked = SideTable<LandmarkId, Bool>.filled(survey.landmarks, false)
  for done, click in survey.clicks {
    invariant every at, is_set in is_clicked.items {
      is_set == any each in survey.clicks[..done] { Int(each.landmark) == at }
    }

    is_clicked[click.landmark] = true
  }

  var flags = List<Text>()
  for id: LandmarkId, landmark in survey.landmarks {
    if landmark.known is not none and not is_clicked[id] {
      flags.push("{landmark.name} is known, but no photo clicks it.")
    }
  }

  flags
}

fn trace_flags(survey: Survey, layout: Layout, traces: [Trace]) -> List<Text> {
  claim result.size == traces.count(trace => reaches_horizon(trace, layout))

  var flags = List<Text>()
  for trace in traces {
    mapping = layout.mapping_of(trace.photo)
    if trace.pixels.any(pixel => mapping.apply(pixel) is none) {
      name = "{trace.name} in {survey.photos[trace.photo].name}"
      flags.push("The trace {name} reaches the slab's horizon, so it isn't all drawn.")
    }
  }

  flags
}

fn Writer.check_flag(self, check: Check) -> Text? {
  claim (result is none) == (check.verdict() == :agrees)
  claim if result is some(flag) { names_click(flag, @survey, check.click) }

  name = @survey.click_label(check.click)
  match check.verdict() {
    :agrees => none
    :disagrees => "{name} disagrees with the four points that define that photo."
    :unbounded => "{name} can't be checked, since one pixel's error could put it anywhere."
    :too_far =>
      "{name} is off by more than a tenth of the span of the four points that define that photo."
  }
}

fn Writer.frame_flags(self, frame: Frame) -> List<Text> {
  claim result.is_empty() != is_suspect(frame, @survey, @layout)
  claim flags_the_horizon(result, @survey, frame)

  photo = @survey.photos[frame.photo].name
  var flags = horizon_flags(@survey, frame)

  first = @layout.frames[0]
  if frame.mapping.handedness() != first.mapping.handedness() {
    other = @survey.photos[first.photo].name
    flags.push("{photo} is a mirror image of {other}. Were its points named in reverse order?")
  }

  if is_thin(pixels_of(@survey, frame.corners)) {
    flags.push(
      "Three of the four points that define {photo} are nearly on one line, so don't trust that photo."
    )
  }

  flags
}

fn horizon_flags(survey: Survey, frame: Frame) -> List<Text> {
  proved require survey.is_linked()

  claim result.is_empty() != any id: ClickId { is_off_slab(id, survey, frame) }
  claim flags_the_horizon(result, survey, frame)

  clicks = survey.photos[frame.photo].clicks
  beyond = clicks.filter(id => frame.mapping.apply(survey.clicks[id].pixel) is none)
  flags = beyond.map(id => horizon_flag(survey, id))
  prove every at, id in beyond { is_horizon_flag(flags[at], survey, id) }
  flags
}

fn horizon_flag(survey: Survey, click: ClickId) -> Text {
  (name, photo) = (survey.name_clicked(click), survey.photos[survey.clicks[click].photo].name)
  "{name} is on or beyond the slab's horizon in {photo}, so it isn't measured there."
}

fn Writer.table(self, title: Str, header: Row, numbers: Size, take rows: List<Row>) -> Table {
  // Exact fractions can be hundreds of digits long, which would push short ones off the screen.
  Table { title, header, numbers, align: if @style.is_exact { :left } else { :right }, rows }
}
