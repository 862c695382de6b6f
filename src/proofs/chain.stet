part of chain

spec fn Frame.is_complete(self, survey: Survey, places: Places) -> Bool {
  @has_its_own_clicks(survey)
    and @places_all_it_can(survey, places)
    and @has_none_in_line(survey, places)
}

proof fn frame_stays_complete(frame: Frame, survey: Survey, before: Places, after: Places) {
  require frame.is_complete(survey, before), keeps_places(before, after)

  claim frame.is_complete(survey, after)

  prove quad_on_slab(survey, after, frame.corners) == quad_on_slab(survey, before, frame.corners)
}

proof fn references_stay_used(before: Layout, after: Layout, survey: Survey) {
  require before.is_exact(survey), before.keeps_known(survey), before.uses_every_reference(survey)
  require after.frames.last() is some(added)
    and after.frames == before.frames + [added]
    and every id: ClickId {
      if survey.photo_of(id) == Int(added.photo)
          and place_of(survey, before.places, id) is not none {
        added.corners.has(id) or added.checks.has(id)
      }
    }

  claim after.uses_every_reference(survey)

  prove every id: ClickId {
    if is_reference(survey, before.frames, survey.landmark_of(id)) {
      place_of(survey, before.places, id) is not none
    }
  }

  prove every at in 0..after.frames.size { after.frames[..at] == before.frames[..at] }
}
