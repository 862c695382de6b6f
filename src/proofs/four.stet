part of four

spec fn Rank.standing(self) -> Standing {
  Standing { four: @four, group: @group, area: @area.value() }
}

spec fn Rank.is_true(self, survey: Survey, candidates: [Candidate]) -> Bool {
  @four.standing(survey, candidates) == @standing()
}

// The four has no three on a line in the photo, and beats `best`.
spec fn Four.challenges(self, survey: Survey, candidates: [Candidate], best: Rank?) -> Bool {
  opaque
  own = @standing(survey, candidates) else return false
  own.area.above > 0 and (best is none or (best is some(bar) and own.beats(bar.standing())))
}

proof fn bar_is_raised(survey: Survey, candidates: [Candidate], best: Rank?, rank: Rank) {
  require rank.is_true(survey, candidates)
  require if best is some(bar) { rank.standing().beats(bar.standing()) }

  claim not rank.four.challenges(survey, candidates, rank)
  claim every four: Four {
    if four.challenges(survey, candidates, rank) { four.challenges(survey, candidates, best) }
  }
}

pub proof fn usable_fours_have_area(
  four: Four,
  survey: Survey,
  places: Places,
  candidates: [Candidate],
) {
  require four.can_be_used(survey, places, candidates)

  claim four.standing(survey, candidates) is some(own) and own.area.above > 0

  if four.corners(candidates) is some(corners)
      and quad_in_photo(survey, corners) is some(in_photo)
      and quad_on_slab(survey, places, corners) is some(on_slab) {
    what_is_seen_has_area(in_photo, on_slab)
  }
}

proof fn unchallenged_is_best(best: Rank, survey: Survey, places: Places, candidates: [Candidate]) {
  require best.is_true(survey, candidates), best.four.can_be_used(survey, places, candidates)
  require every four: Four {
    not (four.challenges(survey, candidates, best) and four.can_be_used(survey, places, candidates))
  }

  claim best.four.is_best(survey, places, candidates)

  prove every four: Four {
    if four.can_be_used(survey, places, candidates) {
      not four.is_better(best.four, survey, candidates)
    }
  } by {
    usable_fours_have_area(four, survey, places, candidates)
  }
}

proof fn last_three_bound_it(
  four: Four,
  survey: Survey,
  candidates: [Candidate],
  best: Rank?,
  area: Rational,
) {
  require four.challenges(survey, candidates, best)
  require four.corners(candidates) is some(corners)
    and quad_in_photo(survey, corners) is some(quad)
    and area == area_without(quad, 0)

  claim area.above > 0
  claim if best is some(bar) {
    candidates[four.d].group < bar.group or bar.area.value().is_at_most(area)
  }

  if four.standing(survey, candidates) is some(own) { prove own.area.is_at_most(area) }
}

pub proof fn best_is_unique(
  ours: Four,
  theirs: Four,
  survey: Survey,
  places: Places,
  candidates: [Candidate],
) {
  require ours.is_best(survey, places, candidates), theirs.is_best(survey, places, candidates)

  claim ours == theirs

  prove not ours.is_better(theirs, survey, candidates)
    and not theirs.is_better(ours, survey, candidates)
}
