// A move is how far a slip can take a figure, and which click does that.
part proofs/moves

import ./chain { Layout }
import ./figures { Figure, Value }
import ./fraction { Fraction, Rational }
import ./reading { Reading, is_within, larger_limit_holds }
import ./slips { Slip }
import ./step { State }
import ./survey { ClickId, Survey }

pub type Distance = Fraction where not it.numerator.negative

pub type Move =
  | still  // No click moves the figure.
  | up_to(distance: Distance, click: ClickId)  // This click moves it the furthest.
  | unbounded(click: ClickId)  // With this click a pixel off, the figure has no value at all.

pub spec fn Move.limit(self) -> Rational? {
  match self {
    :still => Rational { above: 0, below: 1 }
    :up_to(distance, _) => distance.value()
    :unbounded(_) => none
  }
}

pub spec fn Move.is_at_most(self, other: Move) -> Bool {
  large = other.limit() else return true
  @limit() is some(small) and small.is_at_most(large)
}

pub spec fn Move.is_larger_of(self, a: Move, b: Move) -> Bool {
  opaque
  (self == a or self == b) and a.is_at_most(self) and b.is_at_most(self)
}

// If the figure has a value in the first state, it has one in the second, at most `limit` away.
pub spec fn stays_within(
  figure: Figure,
  survey: Survey,
  from: State,
  to: State,
  limit: Rational,
) -> Bool {
  opaque
  every start: Value {
    every end: Value? {
      if figure.has_value(survey, from, start) and figure.has_value(survey, to, end) {
        end is some(moved) and is_within(start, moved, limit)
      }
    }
  }
}

pub spec fn no_slip_exceeds(
  figure: Figure,
  survey: Survey,
  layout: Layout,
  limit: Rational,
) -> Bool {
  opaque
  every slip: Slip {
    if slip.outcome(survey, layout) is some(moved) {
      stays_within(figure, survey, layout.state(survey), moved, limit)
    }
  }
}

pub spec fn can_be_lost(figure: Figure, survey: Survey, layout: Layout, click: ClickId) -> Bool {
  opaque
  any slip: Slip {
    slip.click == click
      and slip.outcome(survey, layout) is some(moved)
      and figure.has_value(survey, moved, none)
  }
}

pub spec fn Move.is_true_of(self, figure: Figure, survey: Survey, layout: Layout) -> Bool {
  opaque
  if self is :unbounded(click) { return can_be_lost(figure, survey, layout, click) }
  @limit() is some(limit) and no_slip_exceeds(figure, survey, layout, limit)
}

pub spec fn value_of(reading: Reading?) -> Value? { (try reading).value }

pub fn move_between(start: Reading, now: Reading?, click: ClickId) -> Move {
  if now is some(end) { :up_to(start.distance(end), click) } else { :unbounded(click) }
}

// In a tie, the click that's earlier in the survey is the one that's named.
pub fn larger(a: Move, b: Move) -> Move {
  claim result.is_larger_of(a, b)

  is_b = match (a, b) {
    (:unbounded(of_a), :unbounded(of_b)) => Int(of_b) < Int(of_a)
    (:unbounded(_), _) | (_, :still) => false
    (_, :unbounded(_)) => true
    (:still, :up_to(distance, _)) => not distance.is_zero()
    (:up_to(other, of_a), :up_to(distance, of_b)) => {
      order = distance.compare(other)
      order > 0 or (order == 0 and Int(of_b) < Int(of_a))
    }
  }

  if is_b { b } else { a }
}
