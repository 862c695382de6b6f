// How far each figure moves when one click is a pixel off. Nothing is estimated from a slope: each
// click is really moved, and all that depends on it is solved again. slips.stet and moves.stet
// define the question and the answer, and the work goes like this:
//
// 1. A sweep (sweep.stet) tries every slip while each photo keeps its four, and records how far
//    each figure goes. That's all that a check's allowance needs.
// 2. A figure's move also has to cover a fresh run, which might take other fours. So a lookout
//    (lookout.stet) sees each slip of the sweep, and lists the upsets: the few that might change a
//    choice. It's proved that after any other slip, a fresh run shows just what the sweep did.
// 3. Each upset is rerun (rerun.stet), and widens the moves wherever it takes a figure further.
// 4. A rerun usually needs only a refit (refit.stet) of the photos that the slip reaches. Failing
//    that, it lays the whole survey out again.
part proofs/sensitivity

import ./chain { Layout }
import ./figures { Figure }
import ./lookout { Lookout, is_harmless }
import ./moves { Move }
import ./rerun { move_holds, widened_by_upsets }
import ./slips { Neighbor, Slip, neighbors, slip_to }
import ./survey { ClickId, Survey }
import ./sweep { Spread, Sweep }

// Returns how far each figure can move while each photo keeps its four. One that has no value to
// begin with is still.
pub fn spreads_for(survey: Survey, layout: Layout, figures: [Figure]) -> List<Spread> {
  proved require layout.is_solved(survey)

  // No slip moves a figure further, and a move is unbounded only if a slip leaves it no value.
  claim result.size == figures.size
    and every at, spread in result { spread.largest.is_true_of(figures[at], survey, layout) }
  claim every spread in result { spread.is_consistent() }

  var sweep = Sweep(survey, layout, figures)
  for click: ClickId, _ in survey.clicks {
    // Each click is put back before the next is moved.
    invariant sweep.has_tried(Int(click))

    trial = sweep.start(click)
    if trial.affected.is_empty() { continue }
    for neighbor in 0..neighbors.size {
      // The last neighbor changed only what this one works out again.
      invariant sweep.is_trying(trial, neighbor)

      _ = sweep.try_slip(trial, neighbor)
    }

    sweep.finish(trial)
  }

  sweep.spreads()
}

// Returns each figure's move, whether the photos keep their fours or the survey is solved afresh.
pub fn moves_for(survey: Survey, layout: Layout, figures: [Figure]) -> List<Move> {
  proved require survey.is_linked(), layout.can_be_replayed(survey)
  proved require every figure in figures { figure is not :gap(_) }

  // No slip moves a figure further, whatever fours and order of photos a fresh run takes.
  claim result.size == figures.size
    and every at, move in result { move_holds(move, figures[at], survey, layout) }

  (kept, upsets) = watched_moves(survey, layout, figures)
  widened_by_upsets(kept, upsets, survey, layout, figures)
}

// Returns the moves with the fours kept, and the upsets. Both come from one sweep, since solving
// each slip is most of the work. No click is skipped: one that moves no figure may still be an
// upset.
fn watched_moves(survey: Survey, layout: Layout, figures: [Figure]) -> (List<Move>, List<Slip>) {
  proved require layout.can_be_replayed(survey)

  claim result.0.size == figures.size
    and every at, move in result.0 { move.is_true_of(figures[at], survey, layout) }
  claim every slip: Slip { result.1.has(slip) or is_harmless(slip, survey, layout) }

  var lookout = Lookout(survey, layout), sweep = Sweep(survey, layout, figures)
  for click: ClickId, _ in survey.clicks {
    // The lookout keeps pace with the sweep.
    invariant sweep.has_tried(Int(click)) and has_watched(lookout, survey, layout, Int(click))

    trial = sweep.start(click)
    for neighbor in 0..neighbors.size {
      // The last neighbor changed only what this one works out again.
      invariant sweep.is_trying(trial, neighbor)
      invariant is_watching(lookout, survey, layout, click, neighbor)

      slip = sweep.try_slip(trial, neighbor)
      lookout.watch(survey, layout, slip, trial.reach, sweep.scene)
    }

    proof click_is_watched(lookout, survey, layout, click)
    sweep.finish(trial)
  }

  prove every slip: Slip {
    if Int(slip.click) >= survey.clicks.size { is_harmless(slip, survey, layout) }
  }

  (sweep.spreads().map(spread => spread.largest), lookout.upsets)
}
