// Judges each reference beyond a photo's first four, by how far its click is from where the mapping
// expects it. Gaps are in pixels, so they need no known length.
import ./chain { Layout }
import ./figures { Figure }
import ./fraction { Fraction }
import ./point { Point }
import ./scene { Scene }
import ./sensitivity { spreads }
import ./survey { ClickId, Survey }

// Clicks that are off together move a gap by more than their separate moves add up to, since
// perspective isn't linear. That's a few percent with a card of a usual size, and nears this only
// with a card 50 pixels wide and a reference several cards away.
const margin_for_compounding = 2

pub table Verdict | text: Str {
  agrees          | "agrees"
  disagrees       | "DISAGREES"
  unsure          | "can't tell"
}

pub data Check {
  click: ClickId,
  squared_gap: Fraction?,  // None if the mapping puts the reference behind the camera.
  allowed: Fraction?,  // What a pixel's error in every click explains. None if that has no bound.
}

pub fn checks_for(survey: Survey, layout: Layout) -> List<Check> {
  proved require layout.is_solved(survey)

  scene = Scene(survey, layout)
  clicks = layout.frames.flat_map(frame => frame.checks)
  found = spreads(survey, layout, clicks.map(click => Figure.gap(click)))
  List.filled_by(clicks.size, at => {
    squared_gap = scene.gap(survey, clicks[at]).map(gap => gap.squared_distance(Point.whole(0, 0)))
    Check {
      click: clicks[at],
      squared_gap,
      allowed: if squared_gap is none { none } else { found[at].total.map(with_margin) },
    }
  })
}

fn with_margin(total: Fraction) -> Fraction { total.times(Fraction.whole(margin_for_compounding)) }

pub fn Check.verdict(self) -> Verdict {
  squared_gap = @squared_gap else return :disagrees
  allowed = @allowed else return :unsure
  if squared_gap.compare(allowed.times(allowed)) > 0 { :disagrees } else { :agrees }
}
