// How far each figure moves when one click is a pixel off. Nothing is estimated from a slope: each
// click is really moved, and all that depends on it is solved again.
part proofs/sensitivity

import big { Integer, power }
import ./chain { Layout }
import ./figures { Figure, Value }
import ./fraction { Fraction, Rational }
import ./lookout { Lookout, is_harmless, is_shown_in }
import ./moves {
  Move, larger, larger_move_covers, move_between, one_pair_is_enough, reading_of, stays_within,
  value_of,
}
import ./point { Point }
import ./reading { Reading, are_alike, equal_values_are_within, fine_places, from_fine, is_within }
import ./scene { Reach, Scene, reach_leaves_nothing_out }
import ./slips { Neighbor, Slip, neighbors, no_neighbor_is_missing, slip_to }
import ./step { State, solved_state_is_kept }
import ./survey { ClickId, Survey }

pub data Spread {
  largest: Move,
  combined: Fraction?,  // Each click's largest move, added up. None if one is unbounded.
}

// Follows one figure as the clicks move.
type Gauge {
  figure: Figure,
  start: Reading?,
  current: Move = :still,  // The largest move from the click that's being tried.
  largest: Move = :still,
  combined: Integer = Integer.from_int(0),  // In counts of the last fine place.
}
  claim @combined.value() >= 0
  claim if @largest.limit() is some(limit) { limit.is_at_most(in_fine_places(@combined.value())) }

// Returns how far each figure can move while each photo keeps its four. One that has no value to
// begin with is still. If there's a lookout, it's shown every slip.
pub fn spreads_for(
  survey: Survey,
  layout: Layout,
  figures: [Figure],
  edit lookout: Lookout?,
) -> List<Spread> {
  proved require layout.is_solved(survey)
  proved require if lookout is some(watching) { watching.is_ready(survey, layout) }

  claim if lookout is some(watching) {
    every slip: Slip { watching.has_judged(slip, survey, layout) }
  }

  // No slip moves a figure further, and a move is unbounded only if a slip leaves it no value.
  claim result.size == figures.size
    and every at, spread in result { spread.largest.is_true_of(figures[at], survey, layout) }

  // The combined move is at least as large.
  claim every spread in result {
    if spread.largest.limit() is some(limit) {
      spread.combined is some(combined) and limit.is_at_most(combined.value())
    } else {
      spread.combined is none
    }
  }

  var scene = Scene(survey, layout)
  var gauges = figures.map(figure => Gauge { figure, start: reading_of(figure, survey, scene) })
  for id: ClickId, _ in survey.clicks {
    // Each click is put back before the next is moved.
    invariant scene.state() == layout.state(survey)
    invariant every at, gauge in gauges {
      gauge.figure == figures[at] and gauge.has_tried(survey, layout, Int(id))
    }

    try_click(survey, layout, figures, id, edit scene, edit gauges, edit lookout)
  }

  prove every gauge in gauges { gauge.largest.is_true_of(gauge.figure, survey, layout) } by {
    all_were_tried(gauge, survey, layout)
  }

  prove every slip: Slip {
    if Int(slip.click) >= survey.clicks.size { is_harmless(slip, survey, layout) }
  }

  gauges.map(gauge => gauge.spread())
}

// Moves the click to each of its neighbors, and then puts it back.
fn try_click(
  survey: Survey,
  layout: Layout,
  figures: [Figure],
  id: ClickId,
  edit scene: Scene,
  edit gauges: List<Gauge>,
  edit lookout: Lookout?,
) {
  proved require layout.is_solved(survey), scene.state() == layout.state(survey)
  proved require follow(gauges, figures)
  proved require every gauge in gauges { gauge.has_tried(survey, layout, Int(id)) }
  proved require has_watched(lookout, survey, layout, Int(id))

  claim has_watched(lookout, survey, layout, Int(id) + 1)
  claim scene.state() == layout.state(survey) and follow_the_same(gauges, old gauges)
  claim every gauge in gauges { gauge.has_tried(survey, layout, Int(id) + 1) }

  spec solved = layout.state(survey)
  pixel = survey.clicks[id].pixel
  reach = Reach(survey, layout.steps, id)
  affected = affected_by(survey, reach, figures, gauges)
  prove every at, gauge in gauges {
    if not affected.has(at) { gauge.has_tried(survey, layout, Int(id) + 1) }
  } by {
    click_needs_no_try(gauge, survey, layout, reach)
  }

  if affected.is_empty() and lookout is none { return }
  for done, (dx, dy) in neighbors {
    // The last neighbor changed only what this one works out again.
    invariant reach.confines(solved, scene.state())
    invariant every at, gauge in gauges {
      if affected.has(at) {
        gauge.is_trying(survey, layout, id, done)
      } else {
        gauge == (old gauges)[at]
      }
    }

    moved = pixel.shifted(dx, dy)
    proof reach_leaves_nothing_out(solved, scene.state(), survey, layout.steps, reach, moved)
    scene.move_click(survey, reach, moved)
    prove slip_to(id, done).outcome(survey, layout) == scene.state()
    show_slip(edit lookout, survey, layout, id, done, reach, scene)
    spec earlier = gauges
    record_all(survey, scene, id, affected, edit gauges)
    prove every at, gauge in gauges {
      if affected.has(at) { gauge.is_trying(survey, layout, id, done + 1) }
    } by {
      slip_is_tried(earlier[at], gauge, survey, layout, id, done, scene.state())
    }
  }

  proof click_is_watched(lookout, survey, layout, id)
  spec tried = gauges
  finish_all(affected, edit gauges)
  prove every at, gauge in gauges {
    if affected.has(at) { gauge.has_tried(survey, layout, Int(id) + 1) }
  } by {
    click_is_tried(tried[at], gauge, survey, layout, id)
  }

  proof reach_leaves_nothing_out(solved, scene.state(), survey, layout.steps, reach, pixel)
  prove solved.with_pixel(id, pixel) == solved
  proof solved_state_is_kept(solved, survey, layout.steps)
  scene.move_click(survey, reach, pixel)
}

fn show_slip(
  edit lookout: Lookout?,
  survey: Survey,
  layout: Layout,
  click: ClickId,
  neighbor: Neighbor,
  reach: Reach,
  scene: Scene,
) {
  proved require is_watching(lookout, survey, layout, click, neighbor)
  proved require is_shown_in(slip_to(click, neighbor), scene, reach, survey, layout)

  claim is_watching(lookout, survey, layout, click, neighbor + 1)

  (dx, dy) = neighbors[neighbor]
  if edit lookout is some(watching) {
    watching.watch(survey, layout, Slip { click, dx, dy }, reach, scene)
  }
}

// This goes through every figure for every click, so it reads their own list, which is compact.
fn affected_by(survey: Survey, reach: Reach, figures: [Figure], gauges: [Gauge]) -> List<Int> {
  proved require follow(gauges, figures)

  claim every at, gauge in gauges {
    result.has(at) or gauge.start is none or gauge.figure.ignores(survey, reach)
  }

  claim is_increasing(result)

  var affected = List<Int>()
  for at, figure in figures {
    if figure.depends_on(survey, reach) and gauges[at].start is not none { affected.push(at) }
  }

  affected
}

fn record_all(
  survey: Survey,
  scene: Scene,
  click: ClickId,
  affected: [Int],
  edit gauges: List<Gauge>,
) {
  proved require is_increasing(affected)

  claim follow_the_same(gauges, old gauges) and every at, gauge in gauges {
    if affected.has(at) {
      gauge.has_recorded((old gauges)[at], survey, scene.state(), click)
    } else {
      gauge == (old gauges)[at]
    }
  }

  for at in affected { gauges[at].record(survey, scene, click) }
}

fn finish_all(affected: [Int], edit gauges: List<Gauge>) {
  proved require is_increasing(affected)

  claim follow_the_same(gauges, old gauges) and every at, gauge in gauges {
    if affected.has(at) { gauge.has_finished((old gauges)[at]) } else { gauge == (old gauges)[at] }
  }

  for at in affected { gauges[at].finish_click() }
}

fn Gauge.record(edit self, survey: Survey, scene: Scene, click: ClickId) {
  claim @figure == old @figure and @has_recorded(old self, survey, scene.state(), click)

  start = @start else panic("only a figure that has a value is followed")
  move = move_between(start, reading_of(@figure, survey, scene), click)
  prove (old self).finds(survey, scene.state(), click, move)
  @current = larger(@current, move)
}

fn Gauge.finish_click(edit self) {
  claim @figure == old @figure and @has_finished(old self)

  if @current is :up_to(distance, _) {
    @combined = @combined.add(distance.scaled(fine_places, :ceiling))
  }

  @largest = larger(@largest, replace(edit @current, :still))
}

fn Gauge.spread(self) -> Spread {
  Spread {
    largest: @largest,
    combined: if @largest is :unbounded(_) { none } else { from_fine(@combined) },
  }
}
