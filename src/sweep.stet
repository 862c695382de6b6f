// Moves one click after another in a scene, and follows how far each figure goes. Every photo keeps
// its four. For each click, call `start`, then `try_slip` for each neighbor, and then `finish`.
part proofs/sweep

import big { Integer, power }
import ./chain { Layout }
import ./figures { Figure, Value }
import ./fraction { Fraction, Rational }
import ./moves {
  Move, larger, larger_move_covers, move_between, one_pair_is_enough, stays_within, value_of,
}
import ./point { Point }
import ./reading { Reading, are_alike, equal_values_are_within, fine_places, from_fine, is_within }
import ./scene { Reach, Scene, reach_leaves_nothing_out }
import ./slips { Neighbor, Slip, is_shown_in, neighbors, no_neighbor_is_missing, slip_to }
import ./step { State, solved_state_is_kept }
import ./survey { ClickId, Survey }

pub type Sweep {
  pub readonly survey: read Survey,
  pub readonly layout: read Layout,
  pub readonly figures: [Figure],
  pub readonly scene: Scene,
  gauges: List<Gauge>,
}
  claim @layout.is_solved(@survey) and follow(@gauges, @figures)

// The click that's being tried: all that depends on it, and the gauges that it can move.
pub type Trial { pub readonly reach: Reach, pub readonly affected: List<Int> }

pub data Spread {
  largest: Move,
  combined: Fraction?,  // Each click's largest move, added up. None if one is unbounded.
}

// Follows one figure as the clicks move.
type Gauge {
  figure: Figure,
  start: Reading?,
  current: Move = :still,  // The largest move from the click that's being tried.
  largest: Move = :still,
  combined: Integer = Integer.from_int(0),  // In counts of the last fine place.
}
  claim @combined.value() >= 0
  claim if @largest.limit() is some(limit) { limit.is_at_most(in_fine_places(@combined.value())) }

// Every slip of the first `count` clicks has been tried, and each click is back where it was.
pub spec fn Sweep.has_tried(self, count: Int) -> Bool {
  opaque
  @scene.state() == @layout.state(@survey)
    and every gauge in @gauges { gauge.has_tried(@survey, @layout, count) }
}

// The trial's first `count` neighbors have been tried too, and changed only what's in its reach.
pub spec fn Sweep.is_trying(self, trial: Trial, count: Int) -> Bool {
  opaque
  trial.reach.is_closed(@survey, @layout.steps)
    and trial.reach.confines(@layout.state(@survey), @scene.state())
    and are_trying(@gauges, trial, @survey, @layout, count)
}

// The combined move is at least the largest, and lacks a bound just if that does.
pub spec fn Spread.is_consistent(self) -> Bool {
  limit = @largest.limit() else return @combined is none
  @combined is some(combined) and limit.is_at_most(combined.value())
}

pub fn Sweep.new(survey: Survey, layout: Layout, figures: [Figure]) -> Sweep {
  proved require layout.is_solved(survey)

  claim result.survey == survey and result.layout == layout and result.figures == figures
  claim result.has_tried(0)

  scene = Scene(survey, layout)
  gauges = figures.map(figure => Gauge { figure, start: reading_of(figure, survey, scene) })
  Sweep { survey, layout, figures, scene, gauges }
}

pub fn Sweep.start(self, click: ClickId) -> Trial {
  proved require @has_tried(Int(click))

  claim result.reach.click == click and @is_trying(result, 0)
  claim if result.affected.is_empty() { @has_tried(Int(click) + 1) }

  reach = Reach(@survey, @layout.steps, click)
  affected = affected_by(@survey, reach, @figures, @gauges)
  prove every at, gauge in @gauges {
    if not affected.has(at) { gauge.has_tried(@survey, @layout, Int(click) + 1) }
  } by {
    click_needs_no_try(gauge, @survey, @layout, reach)
  }

  Trial { reach, affected }
}

// Moves the click to this neighbor, and leaves it there. Returns that slip.
pub fn Sweep.try_slip(edit self, trial: Trial, neighbor: Neighbor) -> Slip {
  proved require @is_trying(trial, neighbor)

  claim @is_trying(trial, neighbor + 1) and result == slip_to(trial.reach.click, neighbor)
  claim is_shown_in(result, @scene, trial.reach, @survey, @layout)

  (click, (dx, dy)) = (trial.reach.click, neighbors[neighbor])
  moved = @survey.clicks[click].pixel.shifted(dx, dy)
  spec solved = @layout.state(@survey)
  proof reach_leaves_nothing_out(solved, @scene.state(), @survey, @layout.steps, trial.reach, moved)
  @scene.move_click(@survey, trial.reach, moved)
  prove slip_to(click, neighbor).outcome(@survey, @layout) == @scene.state()
  record_all(@survey, @scene, click, trial.affected, edit @gauges)
  prove every at, gauge in @gauges {
    if trial.affected.has(at) { gauge.is_trying(@survey, @layout, click, neighbor + 1) }
  } by {
    slip_is_tried((old @gauges)[at], gauge, @survey, @layout, click, neighbor, @scene.state())
  }

  Slip { click, dx, dy }
}

// Puts the click back.
pub fn Sweep.finish(edit self, trial: Trial) {
  proved require @is_trying(trial, neighbors.size)

  claim @has_tried(Int(trial.reach.click) + 1)

  click = trial.reach.click
  finish_all(trial.affected, edit @gauges)
  prove every at, gauge in @gauges {
    if trial.affected.has(at) { gauge.has_tried(@survey, @layout, Int(click) + 1) }
  } by {
    click_is_tried((old @gauges)[at], gauge, @survey, @layout, click)
  }

  pixel = @survey.clicks[click].pixel
  spec solved = @layout.state(@survey)
  proof reach_leaves_nothing_out(solved, @scene.state(), @survey, @layout.steps, trial.reach, pixel)
  proof solved_state_is_kept(solved, @survey, @layout.steps)
  @scene.move_click(@survey, trial.reach, pixel)
}

pub fn Sweep.spreads(self) -> List<Spread> {
  proved require @has_tried(@survey.clicks.size)

  claim result.size == @figures.size and every at, spread in result {
    spread.largest.is_true_of(@figures[at], @survey, @layout) and spread.is_consistent()
  }

  prove every gauge in @gauges { gauge.largest.is_true_of(gauge.figure, @survey, @layout) }

  @gauges.map(gauge => gauge.spread())
}

// This goes through every figure for every click, so it reads their own list, which is compact.
fn affected_by(survey: Survey, reach: Reach, figures: [Figure], gauges: [Gauge]) -> List<Int> {
  proved require follow(gauges, figures)

  claim every at, gauge in gauges {
    result.has(at) or gauge.start is none or gauge.figure.ignores(survey, reach)
  }

  claim is_increasing(result)

  var affected = List<Int>()
  for at, figure in figures {
    if figure.depends_on(survey, reach) and gauges[at].start is not none { affected.push(at) }
  }

  affected
}

fn record_all(
  survey: Survey,
  scene: Scene,
  click: ClickId,
  affected: [Int],
  edit gauges: List<Gauge>,
) {
  proved require is_increasing(affected)

  claim follow_the_same(gauges, old gauges) and every at, gauge in gauges {
    if affected.has(at) {
      gauge.has_recorded((old gauges)[at], survey, scene.state(), click)
    } else {
      gauge == (old gauges)[at]
    }
  }

  for at in affected { gauges[at].record(survey, scene, click) }
}

fn finish_all(affected: [Int], edit gauges: List<Gauge>) {
  proved require is_increasing(affected)

  claim follow_the_same(gauges, old gauges) and every at, gauge in gauges {
    if affected.has(at) { gauge.has_finished((old gauges)[at]) } else { gauge == (old gauges)[at] }
  }

  for at in affected { gauges[at].finish_click() }
}

fn reading_of(figure: Figure, survey: Survey, scene: Scene) -> Reading? {
  claim figure.has_value(survey, scene.state(), value_of(result))

  Reading(try figure.value(survey, scene))
}

fn Gauge.record(edit self, survey: Survey, scene: Scene, click: ClickId) {
  claim @figure == old @figure and @has_recorded(old self, survey, scene.state(), click)

  start = @start else panic("only a figure that has a value is followed")
  move = move_between(start, reading_of(@figure, survey, scene), click)
  prove (old self).finds(survey, scene.state(), click, move)
  @current = larger(@current, move)
}

fn Gauge.finish_click(edit self) {
  claim @figure == old @figure and @has_finished(old self)

  if @current is :up_to(distance, _) {
    @combined = @combined.add(distance.scaled(fine_places, :ceiling))
  }

  @largest = larger(@largest, replace(edit @current, :still))
}

fn Gauge.spread(self) -> Spread {
  Spread {
    largest: @largest,
    combined: if @largest is :unbounded(_) { none } else { from_fine(@combined) },
  }
}
