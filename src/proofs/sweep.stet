part of sweep

spec fn in_fine_places(count: Int) -> Rational {
  Rational { above: count, below: power(10, fine_places) }
}

spec fn is_increasing(numbers: [Int]) -> Bool {
  every at, number in numbers {
    every earlier in 0..at { numbers[earlier] < number }
  }
}

spec fn follow(gauges: [Gauge], figures: [Figure]) -> Bool {
  gauges.size == figures.size and every at, gauge in gauges { gauge.figure == figures[at] }
}

spec fn follow_the_same(a: [Gauge], b: [Gauge]) -> Bool {
  a.size == b.size and every at, gauge in a { gauge.figure == b[at].figure }
}

// The gauge has tried every slip of the first `count` clicks.
spec fn Gauge.has_tried(self, survey: Survey, layout: Layout, count: Int) -> Bool {
  opaque
  @figure.has_value(survey, layout.state(survey), value_of(@start))
    and @current.is_earned(@figure, survey, layout)
    and @largest.is_earned(@figure, survey, layout)
    and every slip: Slip {
      if Int(slip.click) < count { @largest.covers(@figure, survey, layout, slip) }
    }
}

// It has also tried this click's first `count` neighbors.
spec fn Gauge.is_trying(self, survey: Survey, layout: Layout, click: ClickId, count: Int) -> Bool {
  opaque
  @has_tried(survey, layout, Int(click)) and every at: Neighbor {
    if at < count { @current.covers(@figure, survey, layout, slip_to(click, at)) }
  }
}

spec fn Gauge.finds(self, survey: Survey, state: State, click: ClickId, move: Move) -> Bool {
  opaque
  start = @start else return false
  limit =
    move.limit() else return move == :unbounded(click) and @figure.has_value(survey, state, none)
  any end: Value {
    @figure.has_value(survey, state, end)
      and (not are_alike(start.value, end) or is_within(start.value, end, limit))
  }
}

spec fn Gauge.has_recorded(
  self,
  earlier: Gauge,
  survey: Survey,
  state: State,
  click: ClickId,
) -> Bool {
  opaque
  @figure == earlier.figure
    and value_of(@start) == value_of(earlier.start)
    and @largest == earlier.largest
    and any move: Move {
      earlier.finds(survey, state, click, move) and @current.is_larger_of(earlier.current, move)
    }
}

spec fn Gauge.has_finished(self, earlier: Gauge) -> Bool {
  opaque
  @figure == earlier.figure
    and value_of(@start) == value_of(earlier.start)
    and @current == :still
    and @largest.is_larger_of(earlier.largest, earlier.current)
}

proof fn found_move_covers(
  gauge: Gauge,
  survey: Survey,
  layout: Layout,
  slip: Slip,
  moved: State,
  move: Move,
) {
  require gauge.figure.has_value(survey, layout.state(survey), value_of(gauge.start))
  require slip.outcome(survey, layout) == moved, gauge.finds(survey, moved, slip.click, move)

  claim move.covers(gauge.figure, survey, layout, slip),
    move.is_earned(gauge.figure, survey, layout)

  (figure, solved) = (gauge.figure, layout.state(survey))
  if move.limit() is some(limit) and gauge.start is some(start) {
    prove every end: Value {
      if figure.has_value(survey, moved, end) { are_alike(start.value, end) }
    }

    prove every end: Value {
      if figure.has_value(survey, moved, end) and is_within(start.value, end, limit) {
        stays_within(figure, survey, solved, moved, limit)
      }
    }
  }
}

proof fn slip_is_tried(
  before: Gauge,
  after: Gauge,
  survey: Survey,
  layout: Layout,
  click: ClickId,
  at: Neighbor,
  moved: State,
) {
  require before.is_trying(survey, layout, click, at),
    slip_to(click, at).outcome(survey, layout) == moved
  require after.has_recorded(before, survey, moved, click)

  claim after.is_trying(survey, layout, click, at + 1)

  figure = before.figure
  prove every move: Move {
    if before.finds(survey, moved, click, move)
        and after.current.is_larger_of(before.current, move) {
      after.current.covers(figure, survey, layout, slip_to(click, at))
        and after.current.is_earned(figure, survey, layout)
        and before.current.is_at_most(after.current)
    }
  } by {
    found_move_covers(before, survey, layout, slip_to(click, at), moved, move)
  }

  larger_move_covers(before.current, after.current, figure, survey, layout)
}

proof fn click_is_tried(
  before: Gauge,
  after: Gauge,
  survey: Survey,
  layout: Layout,
  click: ClickId,
) {
  require before.is_trying(survey, layout, click, neighbors.size), after.has_finished(before)

  claim after.has_tried(survey, layout, Int(click) + 1)

  prove every slip: Slip {
    if slip.click == click { before.current.covers(before.figure, survey, layout, slip) }
  } by {
    no_neighbor_is_missing(slip)
  }

  larger_move_covers(before.largest, after.largest, before.figure, survey, layout)
}

proof fn slip_is_ignored(gauge: Gauge, survey: Survey, layout: Layout, reach: Reach, slip: Slip) {
  require layout.is_solved(survey), reach.is_closed(survey, layout.steps), slip.click == reach.click
  require gauge.figure.has_value(survey, layout.state(survey), value_of(gauge.start))
  require gauge.start is none or gauge.figure.ignores(survey, reach)

  claim Move.still.covers(gauge.figure, survey, layout, slip)

  (figure, solved, zero) = (gauge.figure, layout.state(survey), Rational { above: 0, below: 1 })

  if gauge.start is some(start) and slip.outcome(survey, layout) is some(moved) {
    prove every pixel: Point {
      reach.confines(solved, solved.with_pixel(slip.click, pixel).after_steps(survey, layout.steps))
    } by {
      reach_leaves_nothing_out(solved, solved, survey, layout.steps, reach, pixel)
    }

    equal_values_are_within(start.value, start.value, 1)
    one_pair_is_enough(figure, survey, solved, moved, start.value, start.value, zero)
  }
}

proof fn click_needs_no_try(gauge: Gauge, survey: Survey, layout: Layout, reach: Reach) {
  require layout.is_solved(survey),
    reach.is_closed(survey, layout.steps),
    gauge.has_tried(survey, layout, Int(reach.click))
  require gauge.start is none or gauge.figure.ignores(survey, reach)

  claim gauge.has_tried(survey, layout, Int(reach.click) + 1)

  prove every slip: Slip {
    if slip.click == reach.click { Move.still.covers(gauge.figure, survey, layout, slip) }
  } by {
    slip_is_ignored(gauge, survey, layout, reach, slip)
  }

  larger_move_covers(:still, gauge.largest, gauge.figure, survey, layout)
}

// The gauges that the click can't move have nothing left to try.
spec fn are_trying(
  gauges: [Gauge],
  trial: Trial,
  survey: Survey,
  layout: Layout,
  count: Int,
) -> Bool {
  is_increasing(trial.affected) and every at, gauge in gauges {
    if trial.affected.has(at) {
      gauge.is_trying(survey, layout, trial.reach.click, count)
    } else {
      gauge.has_tried(survey, layout, Int(trial.reach.click) + 1)
    }
  }
}
