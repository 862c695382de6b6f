part of moves

pub spec fn Move.covers(self, figure: Figure, survey: Survey, layout: Layout, slip: Slip) -> Bool {
  opaque
  limit = @limit() else return true
  moved = slip.outcome(survey, layout) else return true
  stays_within(figure, survey, layout.state(survey), moved, limit)
}

pub spec fn Move.is_earned(self, figure: Figure, survey: Survey, layout: Layout) -> Bool {
  :unbounded(click) = self else return true
  can_be_lost(figure, survey, layout, click)
}

pub proof fn stays_within_more(
  figure: Figure,
  survey: Survey,
  from: State,
  to: State,
  small: Rational,
  large: Rational,
) {
  require small.below > 0,
    large.below > 0,
    small.is_at_most(large),
    stays_within(figure, survey, from, to, small)

  claim stays_within(figure, survey, from, to, large)

  prove every start: Value {
    every end: Value {
      if is_within(start, end, small) { is_within(start, end, large) }
    }
  } by {
    larger_limit_holds(start, end, small, large)
  }
}

pub proof fn no_slip_exceeds_more(
  figure: Figure,
  survey: Survey,
  layout: Layout,
  small: Rational,
  large: Rational,
) {
  require small.below > 0,
    large.below > 0,
    small.is_at_most(large),
    no_slip_exceeds(figure, survey, layout, small)

  claim no_slip_exceeds(figure, survey, layout, large)

  solved = layout.state(survey)
  prove every moved: State {
    if stays_within(figure, survey, solved, moved, small) {
      stays_within(figure, survey, solved, moved, large)
    }
  } by {
    stays_within_more(figure, survey, solved, moved, small, large)
  }
}

pub proof fn larger_move_covers(
  small: Move,
  large: Move,
  figure: Figure,
  survey: Survey,
  layout: Layout,
) {
  require small.is_at_most(large)

  claim every slip: Slip {
    if small.covers(figure, survey, layout, slip) { large.covers(figure, survey, layout, slip) }
  } by {
    if small.limit() is some(low)
        and large.limit() is some(high)
        and slip.outcome(survey, layout) is some(moved) {
      stays_within_more(figure, survey, layout.state(survey), moved, low, high)
    }
  }
}

pub proof fn one_pair_is_enough(
  figure: Figure,
  survey: Survey,
  from: State,
  to: State,
  start: Value,
  end: Value,
  limit: Rational,
) {
  require figure.has_value(survey, from, start),
    figure.has_value(survey, to, end),
    is_within(start, end, limit)

  claim stays_within(figure, survey, from, to, limit)
}
