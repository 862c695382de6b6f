part of lookout

spec fn Lookout.is_for(self, survey: Survey, layout: Layout) -> Bool {
  opaque
  (every clicks in layout.missed.items {
    every id in clicks { @missed.has(id) }
  })
    and (every id in @missed { layout.state(survey).landing(survey, id) is none })
    and @rivals.size == layout.frames.size
    and every at, frame in layout.frames {
      frame.four.has_rivals(@rivals[at], survey, frame.candidates)
    }
}

// None of the rivals can be used, or else it could have been before the slip.
proof fn old_rivals_still_lose(
  frame: Frame,
  rivals: [Four],
  survey: Survey,
  before: Places,
  slipped: Survey,
  after: Places,
) {
  spec candidates = frame.candidates

  require frame.four.is_best(survey, before, candidates),
    frame.four.has_rivals(rivals, survey, candidates)
  require every each in candidates {
    slipped.clicks.get(Int(each.click)) == survey.clicks.get(Int(each.click))
  }

  require every rival in rivals {
    if rival.can_be_used(survey, after, candidates) {
      rival.can_be_used(survey, before, candidates)
    }
  }

  claim frame.four.is_unbeaten(slipped, after, candidates)

  prove every four: Four {
    four.standing(slipped, candidates) == four.standing(survey, candidates)
      and four.can_be_used(slipped, after, candidates)
        == four.can_be_used(survey, after, candidates)
  }

  prove every four: Four {
    if four.can_be_used(slipped, after, candidates) {
      not four.is_better(frame.four, slipped, candidates)
    }
  } by {
    usable_fours_have_area(four, slipped, after, candidates)
    prove four.is_better(frame.four, slipped, candidates)
      == four.is_better(frame.four, survey, candidates)
  }
}

proof fn unreached_four_is_unchanged(
  four: Four,
  candidates: [Candidate],
  survey: Survey,
  layout: Layout,
  reach: Reach,
  scene: Scene,
) {
  require reach.confines(layout.state(survey), scene.state())
  require four.corners(candidates) is some(corners)
    and every id in corners { not reach.has(:place(survey.landmark_of(id))) }

  claim four.can_be_used(survey, scene.places, candidates)
    == four.can_be_used(survey, layout.places, candidates)
}

proof fn unreached_click_lands_alike(
  id: ClickId,
  survey: Survey,
  reach: Reach,
  a: State,
  b: State,
) {
  require reach.confines(a, b), id != reach.click, not reach.has(:mapping(survey.photo_of(id)))

  claim a.landing(survey, id) == b.landing(survey, id)

  prove a.agrees_on(b, :pixel(Int(id))) and a.agrees_on(b, :mapping(survey.photo_of(id)))
}

proof fn slip_changes_nothing(
  slip: Slip,
  survey: Survey,
  slipped: Survey,
  layout: Layout,
  reach: Reach,
  scene: Scene,
) {
  require layout.can_be_replayed(survey), is_shown_in(slip, scene, reach, survey, layout)
  require every step in reach.steps { is_filled(scene.state(), step.output(survey)) }
  require every clicks in layout.missed.items {
    every id in clicks { scene.state().landing(survey, id) is none }
  }

  require slip.makes(survey, slipped)
  require every frame in layout.frames {
    frame.four.is_unbeaten(slipped, scene.places, frame.candidates)
  }

  claim is_harmless(slip, survey, layout)

  solved = layout.state(survey)
  replay_can_start(layout, survey)

  slip_moves_one_pixel(slip, survey, slipped)
  start = State { ..solved, pixels: pixels_in(slipped) }
  replay_is_a_run(layout, survey, slipped, start, scene.places)

  prove every fresh: Layout {
    if is_whole_run(fresh, slipped) { scene.places.items == fresh.places.items }
  } by {
    runs_agree(slipped, layout.frames, scene.places, fresh.frames, fresh.places)
  }
}
