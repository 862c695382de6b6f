// Each figure's move, whether the photos keep their fours or the survey is solved afresh.
import ./chain { Layout, lay_out }
import ./figures { Figure, check_scale }
import ./lookout { Lookout }
import ./scene { Scene }
import ./sensitivity { Move, Slip, larger, move_between, reading_of, spreads }
import ./survey { Survey }

pub fn moves(survey: Survey, layout: Layout, figures: [Figure]) -> List<Move> {
  proved require survey.is_linked(), layout.is_solved(survey)

  var watching: Lookout? = Lookout(survey, layout)
  var found = spreads(survey, layout, figures, edit watching).map(spread => spread.largest)
  lookout = watching else panic("spreads keeps its lookout")

  scene = Scene(survey, layout)
  starts = figures.map(figure => reading_of(figure, survey, scene))
  for slip in lookout.upsets {
    fresh = fresh_run(survey, slip) else continue
    for at, figure in figures {
      start = starts[at] else continue
      move = move_between(start, reading_of(figure, survey, fresh), slip.click)
      found[at] = furthest(found[at], move)
    }
  }

  found
}

// Returns none if the survey would be refused.
fn fresh_run(survey: Survey, slip: Slip) -> Scene? {
  proved require survey.is_linked()

  slipped = slip.applied_to(survey)
  layout = lay_out(slipped) catch _ { return none }
  check_scale(slipped, layout.places) catch _ { return none }
  Scene(slipped, layout)
}

// In a tie, the earlier click is the one that's named.
fn furthest(a: Move, b: Move) -> Move {
  if (a.click(), b.click()) is (some(first), some(second)) and Int(second) < Int(first) {
    larger(b, a)
  } else {
    larger(a, b)
  }
}
