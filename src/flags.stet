// A flag is a line about something that the user should look into. The functions here are in the
// order that their flags are printed.
part specs/flags

import ./chain { Frame, Layout }
import ./checks { Check }
import ./figures { square_between, squared_length }
import ./findings { Finding }
import ./mapping { has_three_nearly_in_line, is_thin }
import ./places { pixels_of, quad_in_photo }
import ./survey { ClickId, LandmarkId, Survey, Trace }

// Returns every flag but the traces'.
pub fn survey_flags(
  survey: Survey,
  layout: Layout,
  findings: [Finding],
  checks: [Check],
) -> List<Text> {
  proved require survey.is_linked()

  claim every check in checks {
    check.verdict() == :agrees or any flag in result { names_click(flag, survey, check.click) }
  }

  claim every frame in layout.frames { flags_the_horizon(result, survey, frame) }

  // Each of these is flagged, and nothing else is.
  claim result.is_empty()
    != ((any check in checks { check.verdict() != :agrees })
      or (any frame in layout.frames { is_suspect(frame, survey, layout) })
      or (any finding in findings { finding.move is :unbounded(_) })
      or has_empty_bone(survey, layout)
      or (any id: LandmarkId { is_never_clicked(survey, id) }))

  checks.filter_map(check => check_flag(survey, check))
    + all_frame_flags(survey, layout)
    + unbounded_flags(survey, findings)
    + empty_bone_flags(survey, layout)
    + unclicked_flags(survey)
}

fn check_flag(survey: Survey, check: Check) -> Text? {
  claim (result is none) == (check.verdict() == :agrees)
  claim if result is some(flag) { names_click(flag, survey, check.click) }

  name = survey.click_label(check.click)
  match check.verdict() {
    :agrees => none
    :disagrees => "{name} disagrees with the four points that define that photo."
    :unbounded => "{name} can't be checked, since one pixel's error could put it anywhere."
    :too_far =>
      "{name} is off by more than a tenth of the span of the four points that define that photo."
  }
}

fn all_frame_flags(survey: Survey, layout: Layout) -> List<Text> {
  proved require survey.is_linked()

  claim result.is_empty() != any frame in layout.frames { is_suspect(frame, survey, layout) }
  claim every frame in layout.frames { flags_the_horizon(result, survey, frame) }

  var flags = List<Text>()
  for frame in layout.frames { flags.append(frame_flags(survey, layout, frame)) }

  flags
}

fn frame_flags(survey: Survey, layout: Layout, frame: Frame) -> List<Text> {
  proved require survey.is_linked()

  claim result.is_empty() != is_suspect(frame, survey, layout)
  claim flags_the_horizon(result, survey, frame)

  photo = survey.photos[frame.photo].name
  var flags = horizon_flags(survey, frame)

  first = layout.frames[0]
  if frame.mapping.handedness() != first.mapping.handedness() {
    other = survey.photos[first.photo].name
    flags.push("{photo} is a mirror image of {other}. Were its points named in reverse order?")
  }

  if is_thin(pixels_of(survey, frame.corners)) {
    flags.push(
      "Three of the four points that define {photo} are nearly on one line, so don't trust that photo."
    )
  }

  flags
}

fn horizon_flags(survey: Survey, frame: Frame) -> List<Text> {
  proved require survey.is_linked()

  claim result.is_empty() != any id: ClickId { is_off_slab(id, survey, frame) }
  claim flags_the_horizon(result, survey, frame)

  clicks = survey.photos[frame.photo].clicks
  beyond = clicks.filter(id => frame.mapping.apply(survey.clicks[id].pixel) is none)
  flags = beyond.map(id => horizon_flag(survey, id))
  prove every at, id in beyond { is_horizon_flag(flags[at], survey, id) }
  flags
}

fn horizon_flag(survey: Survey, click: ClickId) -> Text {
  (name, photo) = (survey.name_clicked(click), survey.photos[survey.clicks[click].photo].name)
  "{name} is on or beyond the slab's horizon in {photo}, so it isn't measured there."
}

fn unbounded_flags(survey: Survey, findings: [Finding]) -> List<Text> {
  claim result.is_empty() != any finding in findings { finding.move is :unbounded(_) }

  var fragile = Set<ClickId>()
  for done, finding in findings {
    invariant fragile.is_empty() != any each in findings[..done] { each.move is :unbounded(_) }

    if finding.move is :unbounded(click) { fragile.add(click) }
  }

  fragile.keys().map(click => {
    "If {survey.click_label(click)} is one pixel off, some of this may move without bound."
  })
}

fn empty_bone_flags(survey: Survey, layout: Layout) -> List<Text> {
  claim result.is_empty() != has_empty_bone(survey, layout)

  var flags = List<Text>()
  for bone in survey.bones {
    if squared_length(layout.places, bone.ends) is some(square) and square.is_zero() {
      flags.push("Both ends of {bone.name} are at the same place.")
    }
  }

  flags
}

// A misspelt click is taken for a new point, so this is the only sign of it. Only a `known` line
// can have declared such a landmark, so they're in the order of those lines.
fn unclicked_flags(survey: Survey) -> List<Text> {
  claim result.is_empty() != any id: LandmarkId { is_never_clicked(survey, id) }

  var is_clicked = SideTable<LandmarkId, Bool>.filled(survey.landmarks, false)
  for done, click in survey.clicks {
    invariant every at, is_set in is_clicked.items {
      is_set == any each in survey.clicks[..done] { Int(each.landmark) == at }
    }

    is_clicked[click.landmark] = true
  }

  var flags = List<Text>()
  for id: LandmarkId, landmark in survey.landmarks {
    if landmark.known is not none and not is_clicked[id] {
      flags.push("{landmark.name} is known, but no photo clicks it.")
    }
  }

  flags
}

pub fn trace_flags(survey: Survey, layout: Layout, traces: [Trace]) -> List<Text> {
  claim result.size == traces.count(trace => reaches_horizon(trace, layout))

  var flags = List<Text>()
  for trace in traces {
    mapping = layout.mapping_of(trace.photo)
    if trace.pixels.any(pixel => mapping.apply(pixel) is none) {
      name = "{trace.name} in {survey.photos[trace.photo].name}"
      flags.push("The trace {name} reaches the slab's horizon, so it isn't all drawn.")
    }
  }

  flags
}
