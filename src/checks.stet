// Judges each reference beyond a photo's four, by how far its click is from where the mapping
// expects it. Gaps are in pixels, so they need no known length.
part proofs/checks

import ./chain { Layout }
import ./figures { Figure }
import ./fraction { Fraction, Rational, order_is_transitive }
import ./mapping { is_squared_span, squared_span }
import ./moves { can_be_lost, no_slip_exceeds, no_slip_exceeds_more, stays_within }
import ./places { pixels_of, quad_in_photo }
import ./point { Point }
import ./reading { is_within }
import ./scene { Scene }
import ./sensitivity { spreads_for }
import ./slips { Slip }
import ./survey { ClickId, Survey }
import ./sweep { Spread }

// Clicks that are off together move a gap by more than their separate moves add up to, since
// perspective isn't linear. That's a few percent with a card of a usual size, and nears this only
// with a card 50 pixels wide and a reference several cards away.
const margin_for_compounding = 2

// A reference agrees only if its photo's span is at least this many times its gap.
const gaps_per_span = 10

pub table Verdict | text: Str {
  agrees          | "agrees"
  disagrees       | "DISAGREES"
  unbounded       | "can't tell"  // The allowance has no bound.
  too_far         | "can't tell"  // It's within the allowance, but not a tenth of the span.
}

pub data Check {
  click: ClickId,
  squared_gap: Fraction?,  // None if the mapping puts the reference behind the camera.
  allowed: Fraction?,  // What a pixel's error in every click explains. None if that has no bound.
  squared_span: Fraction,  // A span is the longest distance between two of the defining clicks.
}

// The span and the gap are the true ones. No slip changes the gap by more than is allowed, and the
// allowance lacks a bound only if a slip leaves no gap to measure.
pub spec fn Check.is_true_of(self, survey: Survey, layout: Layout) -> Bool {
  opaque
  if not is_span_at(survey, layout, @click, @squared_span.value()) { return false }
  gap = layout.state(survey).gap(survey, @click) else return @squared_gap is none
  @squared_gap is some(square) and square.value() == gap.squared_size() and match @allowed {
    some(allowed) => no_slip_exceeds(:gap(@click), survey, layout, allowed.value())
    none => any click: ClickId { can_be_lost(:gap(@click), survey, layout, click) }
  }
}

spec fn is_span_at(survey: Survey, layout: Layout, click: ClickId, square: Rational) -> Bool {
  opaque
  any frame in layout.frames {
    Int(frame.photo) == survey.photo_of(click)
      and quad_in_photo(survey, frame.corners) is some(quad)
      and is_squared_span(square, quad)
  }
}

// Ten times the reference's gap is no more than two of the clicks that define its photo are apart.
spec fn is_near(survey: Survey, layout: Layout, click: ClickId) -> Bool {
  opaque
  layout.state(survey).gap(survey, click) is some(gap) and any frame in layout.frames {
    Int(frame.photo) == survey.photo_of(click)
      and quad_in_photo(survey, frame.corners) is some(quad)
      and any a in quad {
        any b in quad {
          gap.squared_size()
            .times(Rational { above: 10 * 10, below: 1 })
            .is_at_most(a.separation(b))
        }
      }
  }
}

pub fn checks_for(survey: Survey, layout: Layout) -> List<Check> {
  proved require layout.is_solved(survey)

  claim every frame in layout.frames {
    every id in frame.checks {
      any check in result { check.click == id }
    }
  }

  claim every check in result { check.is_true_of(survey, layout) }

  scene = Scene(survey, layout)
  clicks = layout.frames.flat_map(frame => frame.checks)

  // An allowance is worked out with the fours kept.
  found = spreads_for(survey, layout, clicks.map(click => Figure.gap(click)))
  checks = List.filled_by(clicks.size, at => {
    click = clicks[at]
    Check(click, scene.gap(survey, click), found[at], squared_span_at(survey, layout, click))
  })

  prove every at, check in checks { check.is_true_of(survey, layout) } by {
    check_is_true(check, found[at], survey, layout)
  }

  checks
}

fn squared_span_at(survey: Survey, layout: Layout, click: ClickId) -> Fraction {
  claim is_span_at(survey, layout, click, result.value())

  frame = layout.frame_of(survey.clicks[click].photo)
  squared_span(pixels_of(survey, frame.corners))
}

fn Check.new(click: ClickId, gap: Point?, spread: Spread, span: Fraction) -> Check {
  claim result.click == click and result.squared_span == span and result.comes_from(gap, spread)

  offset = gap else return Check { click, squared_gap: none, allowed: none, squared_span: span }
  Check {
    click,
    squared_gap: offset.squared_distance(Point.whole(0, 0)),
    allowed: spread.combined.map(with_margin),
    squared_span: span,
  }
}

fn with_margin(combined: Fraction) -> Fraction {
  combined.times(Fraction.whole(margin_for_compounding))
}

pub fn Check.verdict(self) -> Verdict {
  claim (result == :agrees)
    == (@squared_gap is some(square)
      and @allowed is some(limit)
      and square.value().is_at_most(limit.value().squared())
      and square.value()
        .times(Rational { above: 10 * 10, below: 1 })
        .is_at_most(@squared_span.value()))
  claim (result == :disagrees) == match (@squared_gap, @allowed) {
    (none, _) => true
    (_, none) => false
    (some(square), some(limit)) => not square.value().is_at_most(limit.value().squared())
  }

  claim (result == :unbounded) == (@squared_gap is not none and @allowed is none)

  squared_gap = @squared_gap else return :disagrees
  allowed = @allowed else return :unbounded
  if squared_gap.compare(allowed.times(allowed)) > 0 { return :disagrees }

  // If the mapping puts the reference nearly level with the camera, its expected pixel runs off to
  // infinity, and the allowance grows even faster than the gap. So a huge gap may be within it.
  needed = squared_gap.times(Fraction.whole(gaps_per_span * gaps_per_span))
  if needed.compare(@squared_span) > 0 { :too_far } else { :agrees }
}

// However much is allowed, a reference that's off by more than a tenth of the span never agrees.
pub proof fn only_near_ones_agree(check: Check, survey: Survey, layout: Layout) {
  require check.is_true_of(survey, layout), check.verdict() == :agrees

  claim is_near(survey, layout, check.click)
}

// A reference that fits exactly never disagrees, and agrees if its allowance has a bound.
pub proof fn exact_fit_is_accepted(check: Check, survey: Survey, layout: Layout) {
  require check.is_true_of(survey, layout)
  require layout.state(survey).gap(survey, check.click) is some(gap) and gap.is_zero()

  claim check.verdict() == if check.allowed is none { :unbounded } else { :agrees }

  // The gap is 0, and no span is less. Without these steps, the search is long and may be lost.
  prove check.squared_gap is some(square) and square.value().above == 0
  prove is_span_at(survey, layout, check.click, check.squared_span.value())
  prove check.squared_span.value().above >= 0
}

// One that's in view doesn't disagree if it would fit exactly with one click a pixel over.
pub proof fn one_slip_is_forgiven(check: Check, survey: Survey, layout: Layout, slip: Slip) {
  require check.is_true_of(survey, layout), check.squared_gap is not none
  require slip.outcome(survey, layout) is some(state)
    and state.gap(survey, check.click) is some(gap)
    and gap.is_zero()

  claim check.verdict() != :disagrees

  gap_is_allowed(check, survey, layout, slip)
}
