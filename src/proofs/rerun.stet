part of rerun

spec fn covers_state(
  move: Move,
  figure: Figure,
  survey: Survey,
  layout: Layout,
  state: State?,
) -> Bool {
  opaque
  (some(limit), some(moved)) = (move.limit(), state) else return true
  stays_within(figure, survey, layout.state(survey), moved, limit)
}

// The move covers every slip with the fours kept, and these slips' fresh runs.
spec fn has_rerun(
  move: Move,
  figure: Figure,
  survey: Survey,
  layout: Layout,
  slips: [Slip],
) -> Bool {
  opaque
  (if move is :unbounded(click) { may_be_lost(figure, survey, layout, click) })
    and (every slip: Slip {
      covers_state(move, figure, survey, layout, slip.outcome(survey, layout))
    })
    and every slip in slips {
      every state: State {
        if is_fresh_outcome(state, slip, survey) {
          covers_state(move, figure, survey, layout, state)
        }
      }
    }
}

proof fn larger_move_covers_state(
  small: Move,
  large: Move,
  figure: Figure,
  survey: Survey,
  layout: Layout,
) {
  require small.is_at_most(large)

  claim every state: State? {
    if covers_state(small, figure, survey, layout, state) {
      covers_state(large, figure, survey, layout, state)
    }
  } by {
    if small.limit() is some(low) and large.limit() is some(high) and state is some(moved) {
      stays_within_more(figure, survey, layout.state(survey), moved, low, high)
    }
  }
}

// The move is at least what the figure moves in any state with these places, and is unbounded only
// if it's lost there.
spec fn is_move_to(
  move: Move,
  figure: Figure,
  survey: Survey,
  layout: Layout,
  places: Places,
  click: ClickId,
) -> Bool {
  every state: State {
    if state.places == places.items {
      covers_state(move, figure, survey, layout, state)
        and if move is :unbounded(named) {
          named == click and figure.has_value(survey, state, none)
        }
    }
  }
}

proof fn distance_covers_state(
  move: Move,
  figure: Figure,
  survey: Survey,
  layout: Layout,
  state: State,
  start: Value,
  end: Value,
) {
  require figure.has_value(survey, layout.state(survey), start),
    figure.has_value(survey, state, end)
  require move.limit() is some(limit)
    and (not are_alike(start, end) or is_within(start, end, limit))

  claim covers_state(move, figure, survey, layout, state)

  if move.limit() is some(limit) {
    one_pair_is_enough(figure, survey, layout.state(survey), state, start, end, limit)
  }
}

spec fn Rerun.is_for(self, survey: Survey, layout: Layout, figures: [Figure]) -> Bool {
  @starts.size == figures.size and every at, figure in figures {
    figure is not :gap(_) and figure.has_value(survey, layout.state(survey), value_of(@starts[at]))
  }
}

spec fn leads_only_to(slip: Slip, survey: Survey, places: Places) -> Bool {
  opaque
  every state: State {
    if is_fresh_outcome(state, slip, survey) { state.places == places.items }
  }
}

// The move is no less than it was, and covers the slip's fresh run.
spec fn widens(
  move: Move,
  before: Move,
  figure: Figure,
  survey: Survey,
  layout: Layout,
  slip: Slip,
) -> Bool {
  opaque
  before.is_at_most(move) and every state: State {
    if is_fresh_outcome(state, slip, survey) { covers_state(move, figure, survey, layout, state) }
  }
}

spec fn adds_no_false_loss(
  move: Move,
  before: Move,
  figure: Figure,
  survey: Survey,
  layout: Layout,
) -> Bool {
  :unbounded(click) = move else return true
  move == before or may_be_lost(figure, survey, layout, click)
}

spec fn is_widened(
  move: Move,
  before: Move,
  figure: Figure,
  survey: Survey,
  layout: Layout,
  slip: Slip,
) -> Bool {
  widens(move, before, figure, survey, layout, slip) and every state: State {
    if is_fresh_outcome(state, slip, survey) {
      adds_no_false_loss(move, before, figure, survey, layout)
    }
  }
}

proof fn places_settle_the_move(
  before: Move,
  found: Move,
  after: Move,
  figure: Figure,
  survey: Survey,
  layout: Layout,
  slip: Slip,
  places: Places,
) {
  require leads_only_to(slip, survey, places)
  require is_move_to(found, figure, survey, layout, places, slip.click),
    after.is_larger_of(before, found)

  claim is_widened(after, before, figure, survey, layout, slip)

  larger_move_covers_state(found, after, figure, survey, layout)
}

proof fn one_more_run(
  before: Move,
  after: Move,
  figure: Figure,
  survey: Survey,
  layout: Layout,
  tried: [Slip],
  slip: Slip,
) {
  require has_rerun(before, figure, survey, layout, tried),
    widens(after, before, figure, survey, layout, slip)
  require adds_no_false_loss(after, before, figure, survey, layout)

  claim has_rerun(after, figure, survey, layout, tried + [slip])

  larger_move_covers_state(before, after, figure, survey, layout)
}

proof fn only_places_matter(
  figure: Figure,
  survey: Survey,
  from: State,
  a: State,
  b: State,
  limit: Rational,
) {
  require figure is not :gap(_), a.places == b.places, stays_within(figure, survey, from, a, limit)

  claim stays_within(figure, survey, from, b, limit)
}

proof fn the_rest_are_harmless(
  move: Move,
  figure: Figure,
  survey: Survey,
  layout: Layout,
  upsets: [Slip],
) {
  require figure is not :gap(_), has_rerun(move, figure, survey, layout, upsets)
  require every slip: Slip { upsets.has(slip) or is_harmless(slip, survey, layout) }

  claim move_holds(move, figure, survey, layout)

  if move.limit() is some(limit) {
    solved = layout.state(survey)
    prove every slip: Slip {
      every state: State {
        if can_lead_to(slip, survey, layout, state) {
          stays_within(figure, survey, solved, state, limit)
        }
      }
    } by {
      if is_fresh_outcome(state, slip, survey) {
        if not upsets.has(slip) {
          if slip.outcome(survey, layout) is some(kept) {
            only_places_matter(figure, survey, solved, kept, state, limit)
          }
        }
      }
    }
  }
}

pub proof fn no_run_exceeds_more(
  figure: Figure,
  survey: Survey,
  layout: Layout,
  small: Rational,
  large: Rational,
) {
  require small.below > 0,
    large.below > 0,
    small.is_at_most(large),
    no_run_exceeds(figure, survey, layout, small)

  claim no_run_exceeds(figure, survey, layout, large)

  solved = layout.state(survey)
  prove every moved: State {
    if stays_within(figure, survey, solved, moved, small) {
      stays_within(figure, survey, solved, moved, large)
    }
  } by {
    stays_within_more(figure, survey, solved, moved, small, large)
  }
}
