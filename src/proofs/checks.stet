part of checks

spec fn Check.comes_from(self, gap: Point?, spread: Spread) -> Bool {
  opaque
  offset = gap else return @squared_gap is none
  @squared_gap is some(square)
    and square.value() == offset.squared_size()
    and match spread.combined {
      some(combined) => @allowed is some(allowed)
        and allowed.value() == combined.value().times(Rational { above: 2, below: 1 })
      none => @allowed is none
    }
}

proof fn check_is_true(check: Check, spread: Spread, survey: Survey, layout: Layout) {
  require check.comes_from(layout.state(survey).gap(survey, check.click), spread)
  require is_span_at(survey, layout, check.click, check.squared_span.value())
  require spread.largest.is_true_of(:gap(check.click), survey, layout)
  require spread.is_consistent()

  claim check.is_true_of(survey, layout)

  if check.squared_gap is not none
      and check.allowed is some(allowed)
      and spread.largest.limit() is some(most) {
    mul_nonnegative(most.above, allowed.value().below)
    no_slip_exceeds_more(:gap(check.click), survey, layout, most, allowed.value())
  }
}

proof fn distance_from_zero(gap: Point, zero: Point) {
  require zero.is_zero()

  claim gap.squared_size().equals(gap.separation(zero))
}

proof fn gap_is_allowed(check: Check, survey: Survey, layout: Layout, slip: Slip) {
  require check.is_true_of(survey, layout)
  require slip.outcome(survey, layout) is some(state)
    and state.gap(survey, check.click) is some(gap)
    and gap.is_zero()

  claim if check.squared_gap is some(square) and check.allowed is some(limit) {
    square.value().is_at_most(limit.value().squared())
  }

  (figure, solved) = (Figure.gap(check.click), layout.state(survey))
  if slip.outcome(survey, layout) is some(moved)
      and solved.gap(survey, check.click) is some(start)
      and moved.gap(survey, check.click) is some(end)
      and check.allowed is some(allowed) {
    prove stays_within(figure, survey, solved, moved, allowed.value())
    prove figure.has_value(survey, solved, :point(start))
      and figure.has_value(survey, moved, :point(end))
    prove is_within(:point(start), :point(end), allowed.value())
    distance_from_zero(start, end)
    order_is_transitive(start.squared_size(), start.separation(end), allowed.value().squared())
  }
}
