// What the claims say calls for a flag.
part of flags

pub spec fn names_click(flag: Text, survey: Survey, click: ClickId) -> Bool {
  opaque
  flag.starts_with(survey.click_label(click))
}

// The click is in the frame's photo, and is on or beyond its horizon.
spec fn is_off_slab(id: ClickId, survey: Survey, frame: Frame) -> Bool {
  survey.photo_of(id) == Int(frame.photo) and not frame.is_on_slab(survey, id)
}

pub spec fn flags_the_horizon(flags: [Text], survey: Survey, frame: Frame) -> Bool {
  every id: ClickId {
    if is_off_slab(id, survey, frame) {
      any flag in flags { is_horizon_flag(flag, survey, id) }
    }
  }
}

spec fn is_horizon_flag(flag: Text, survey: Survey, click: ClickId) -> Bool {
  opaque
  flag == horizon_flag(survey, click)
}

pub spec fn has_thin_four(frame: Frame, survey: Survey) -> Bool {
  quad_in_photo(survey, frame.corners) is some(quad) and has_three_nearly_in_line(quad)
}

spec fn is_suspect(frame: Frame, survey: Survey, layout: Layout) -> Bool {
  (any id: ClickId { is_off_slab(id, survey, frame) })
    or has_thin_four(frame, survey)
    or (layout.frames.first() is some(first)
      and first.mapping.handedness() != frame.mapping.handedness())
}

spec fn has_empty_bone(survey: Survey, layout: Layout) -> Bool {
  any bone in survey.bones {
    square_between(layout.places.items, bone.ends) is some(square) and square.above == 0
  }
}

spec fn is_never_clicked(survey: Survey, id: LandmarkId) -> Bool {
  opaque
  survey.landmarks.get(Int(id)) is some(landmark)
    and landmark.known is not none
    and every click in survey.clicks { click.landmark != id }
}

pub spec fn reaches_horizon(trace: Trace, layout: Layout) -> Bool {
  layout.mapping(trace.photo) is some(mapping)
    and any pixel in trace.pixels { mapping.side(pixel) <= 0 }
}
