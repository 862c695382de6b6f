// Widens the moves that were found with the fours kept, so that they cover fresh runs too.
part proofs/rerun

import ./acceptance { accepted_layout }
import ./chain { Layout }
import ./figures { Figure, Value, check_scale }
import ./fraction { Rational }
import ./lookout { is_harmless }
import ./moves {
  Move, larger, move_between, one_pair_is_enough, stays_within, stays_within_more, value_of,
}
import ./places { Places }
import ./reading { Reading, are_alike, is_within }
import ./refit { refit }
import ./slips { Slip }
import ./step { State }
import ./survey { ClickId, Survey }

// What all the fresh runs share.
type Rerun {
  starts: List<Reading?>,  // Each figure with no click moved.
  slipped: Survey,         // A copy of the survey, which has the slip that's being tried.
}

// The state is what comes of solving the survey from scratch after the slip, and that's accepted.
spec fn is_fresh_outcome(state: State, slip: Slip, survey: Survey) -> Bool {
  opaque
  any slipped: Survey {
    slip.makes(survey, slipped)
      and slipped.is_linked()
      and accepted_layout(slipped) is some(fresh)
      and fresh.state(slipped) == state
  }
}

spec fn can_lead_to(slip: Slip, survey: Survey, layout: Layout, state: State) -> Bool {
  slip.outcome(survey, layout) == state or is_fresh_outcome(state, slip, survey)
}

pub spec fn no_run_exceeds(
  figure: Figure,
  survey: Survey,
  layout: Layout,
  limit: Rational,
) -> Bool {
  opaque
  every slip: Slip {
    every state: State {
      if can_lead_to(slip, survey, layout, state) {
        stays_within(figure, survey, layout.state(survey), state, limit)
      }
    }
  }
}

pub spec fn may_be_lost(figure: Figure, survey: Survey, layout: Layout, click: ClickId) -> Bool {
  opaque
  any slip: Slip {
    slip.click == click and any state: State {
      can_lead_to(slip, survey, layout, state) and figure.has_value(survey, state, none)
    }
  }
}

pub spec fn move_holds(move: Move, figure: Figure, survey: Survey, layout: Layout) -> Bool {
  opaque
  if move is :unbounded(click) { return may_be_lost(figure, survey, layout, click) }
  move.limit() is some(limit) and no_run_exceeds(figure, survey, layout, limit)
}

pub fn widened_by_upsets(
  kept: [Move],
  upsets: [Slip],
  survey: Survey,
  layout: Layout,
  figures: [Figure],
) -> List<Move> {
  proved require survey.is_linked(), layout.can_be_replayed(survey)
  proved require every figure in figures { figure is not :gap(_) }
  proved require kept.size == figures.size,
    every at, move in kept { move.is_true_of(figures[at], survey, layout) }
  proved require every slip: Slip { upsets.has(slip) or is_harmless(slip, survey, layout) }

  claim result.size == figures.size
    and every at, move in result { move_holds(move, figures[at], survey, layout) }

  var found = copy kept
  var rerun = Rerun(survey, layout, figures)
  for done, slip in upsets {
    invariant rerun.is_for(survey, layout, figures) and rerun.slipped == survey
    invariant found.size == figures.size
      and every at, move in found { has_rerun(move, figures[at], survey, layout, upsets[..done]) }

    spec (earlier, tried) = (found, upsets[..done])
    slip.apply(edit rerun.slipped)
    found = rerun.widened_by_fresh_run(found, survey, layout, figures, slip)
    slip.undo(edit rerun.slipped, survey)
    prove every at, move in found {
      has_rerun(move, figures[at], survey, layout, tried + [slip])
    } by {
      one_more_run(earlier[at], move, figures[at], survey, layout, tried, slip)
    }
  }

  prove every at, move in found { move_holds(move, figures[at], survey, layout) } by {
    the_rest_are_harmless(move, figures[at], survey, layout, upsets)
  }

  found
}

// So if a click is moved and there's a report again, its value is within the first report's move.
pub proof fn next_report_is_within(
  figure: Figure,
  survey: Survey,
  layout: Layout,
  limit: Rational,
  slip: Slip,
  slipped: Survey,
  start: Value,
  end: Value?,
) {
  require figure is not :gap(_), no_run_exceeds(figure, survey, layout, limit)
  require figure.has_value(survey, layout.state(survey), start)
  require slip.makes(survey, slipped), slipped.is_linked()
  require accepted_layout(slipped) is some(fresh)
    and figure.has_value(slipped, fresh.state(slipped), end)

  claim end is some(moved) and is_within(start, moved, limit)

  if accepted_layout(slipped) is some(fresh) {
    state = fresh.state(slipped)
    prove can_lead_to(slip, survey, layout, state)
    prove stays_within(figure, survey, layout.state(survey), state, limit)
  }
}

fn Rerun.new(survey: Survey, layout: Layout, figures: [Figure]) -> Rerun {
  proved require every figure in figures { figure is not :gap(_) }

  claim result.is_for(survey, layout, figures) and result.slipped == survey

  starts = figures.map(figure => reading_from(layout.places, figure, survey))
  Rerun { starts, slipped: survey }
}

// Solves the slipped survey, as cheaply as it can, and widens the moves by the places that it gets.
fn Rerun.widened_by_fresh_run(
  self,
  found: [Move],
  survey: Survey,
  layout: Layout,
  figures: [Figure],
  slip: Slip,
) -> List<Move> {
  proved require survey.is_linked(), layout.can_be_replayed(survey), found.size == figures.size
  proved require @is_for(survey, layout, figures), slip.makes(survey, @slipped)

  claim result.size == figures.size and every at, move in result {
    widens(move, found[at], figures[at], survey, layout, slip)
      and adds_no_false_loss(move, found[at], figures[at], survey, layout)
  }

  prove every other: Survey {
    if slip.makes(survey, other) { other == @slipped }
  }

  if refit(survey, layout, slip, @slipped) is some(places) and keeps_the_scale(survey, places) {
    wider = @widened_by_places(places, found, survey, layout, figures, slip)

    // A move is only called unbounded once a whole run has shown it.
    if has_no_new_loss(wider, found) { return wider }
  }

  fresh = accepted_layout(@slipped) else return found
  prove is_fresh_outcome(fresh.state(@slipped), slip, survey)
  @widened_by_places(fresh.places, found, survey, layout, figures, slip)
}

// Returns each move, or else how far these places take its figure, if that's further.
fn Rerun.widened_by_places(
  self,
  places: Places,
  found: [Move],
  survey: Survey,
  layout: Layout,
  figures: [Figure],
  slip: Slip,
) -> List<Move> {
  proved require @is_for(survey, layout, figures),
    leads_only_to(slip, survey, places),
    found.size == figures.size

  claim result.size == figures.size and every at, move in result {
    is_widened(move, found[at], figures[at], survey, layout, slip)
  }

  wider = List.filled_by(figures.size, at => {
    larger(found[at], move_to(places, figures[at], @starts[at], survey, slip.click))
  })

  prove every at, move in wider {
    is_widened(move, found[at], figures[at], survey, layout, slip)
  } by {
    step = move_to(places, figures[at], @starts[at], survey, slip.click)
    places_settle_the_move(found[at], step, move, figures[at], survey, layout, slip, places)
  }

  wider
}

fn keeps_the_scale(survey: Survey, places: Places) -> Bool {
  check_scale(survey, places) catch _ { return false }
  true
}

fn has_no_new_loss(wider: [Move], found: [Move]) -> Bool {
  for at, move in wider {
    if move is :unbounded(_) and move != found[at] { return false }
  }

  true
}

fn reading_from(places: Places, figure: Figure, survey: Survey) -> Reading? {
  proved require figure is not :gap(_)

  claim every state: State {
    if state.places == places.items { figure.has_value(survey, state, value_of(result)) }
  }

  Reading(try figure.value_from(survey, places))
}

// A figure that has no value to begin with is still.
fn move_to(
  places: Places,
  figure: Figure,
  start: Reading?,
  survey: Survey,
  click: ClickId,
) -> Move {
  proved require figure is not :gap(_)

  claim every layout: Layout {
    if figure.has_value(survey, layout.state(survey), value_of(start)) {
      is_move_to(result, figure, survey, layout, places, click)
    }
  }

  before = start else return :still
  now = reading_from(places, figure, survey)
  move = move_between(before, now, click)
  prove every layout: Layout {
    every state: State {
      if state.places == places.items
          and figure.has_value(survey, layout.state(survey), before.value) {
        covers_state(move, figure, survey, layout, state)
      }
    }
  } by {
    if now is some(end) {
      distance_covers_state(move, figure, survey, layout, state, before.value, end.value)
    }
  }

  move
}
