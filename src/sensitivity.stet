// How far each figure moves when one click is a pixel off. Nothing is estimated from a slope: each
// click is really moved, and all that depends on it is solved again.
import big { Integer }
import ./chain { Layout }
import ./figures { Figure }
import ./fraction { Fraction }
import ./point { Point }
import ./reading { Reading, fine_places, from_fine }
import ./scene { Reach, Scene }
import ./survey { ClickId, Survey }

const neighbors = [(-1, -1), (0, -1), (1, -1), (-1, 0), (1, 0), (-1, 1), (0, 1), (1, 1)]

pub type Move =
  | still  // No click moves the figure.
  | up_to(distance: Fraction, click: ClickId)  // This click moves it the furthest.
  | unbounded(click: ClickId)  // With this click a pixel off, the figure has no value at all.

pub data Spread {
  largest: Move,
  total: Fraction?,  // Each click's largest move, added up. None if one is unbounded.
}

// Follows one figure as the clicks move.
type Gauge {
  figure: Figure,
  start: Reading?,
  current: Move = :still,  // The largest move from the click that's being tried.
  largest: Move = :still,
  total: Integer = Integer.from_int(0),  // In counts of the last fine place.
}

// Returns how far each figure can move. One that has no value to begin with is still.
pub fn spreads(survey: Survey, layout: Layout, figures: [Figure]) -> List<Spread> {
  proved require layout.is_solved(survey)

  var scene = Scene(survey, layout)
  var gauges = figures.map(figure => Gauge { figure, start: reading_of(figure, survey, scene) })
  for id: ClickId, click in survey.clicks {
    reach = Reach(survey, layout.steps, id)
    var affected = List<Int>()
    for at, gauge in gauges {
      if gauge.start is not none and gauge.figure.depends_on(survey, reach) { affected.push(at) }
    }

    if affected.is_empty() { continue }
    for (dx, dy) in neighbors {
      scene.move_click(survey, reach, click.pixel.minus(Point.whole(dx, dy)))
      for at in affected {
        now = reading_of(figures[at], survey, scene)
        gauges[at].record(id, now)
      }
    }

    for at in affected { gauges[at].finish_click() }
    scene.move_click(survey, reach, click.pixel)
  }

  gauges.map(gauge => gauge.spread())
}

fn reading_of(figure: Figure, survey: Survey, scene: Scene) -> Reading? {
  Reading(try figure.value(survey, scene))
}

fn Gauge.record(edit self, click: ClickId, now: Reading?) {
  start = @start else panic("only a figure that has a value is followed")
  @current = larger(
    @current,
    if now is some(end) { :up_to(start.distance(end), click) } else { :unbounded(click) },
  )
}

fn Gauge.finish_click(edit self) {
  if @current is :up_to(distance, _) { @total = @total.add(distance.scaled(fine_places, :floor)) }
  @largest = larger(@largest, replace(edit @current, :still))
}

fn Gauge.spread(self) -> Spread {
  Spread {
    largest: @largest,
    total: if @largest is :unbounded(_) { none } else { from_fine(@total) },
  }
}

// In a tie, the earlier click is the one that's named.
fn larger(earlier: Move, later: Move) -> Move {
  is_larger = match (earlier, later) {
    (:unbounded(_), _) | (_, :still) => false
    (_, :unbounded(_)) => true
    (:still, :up_to(distance, _)) => not distance.is_zero()
    (:up_to(before, _), :up_to(distance, _)) => distance.compare(before) > 0
  }

  if is_larger { later } else { earlier }
}
