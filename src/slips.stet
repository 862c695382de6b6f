// A slip is one click, moved to a neighboring pixel.
import ./chain { Layout, pixels_in }
import ./plan { have_the_same_clicks }
import ./point { Point }
import ./scene { Reach, Scene }
import ./step { State }
import ./survey { Click, ClickId, Survey }

pub const neighbors = [(1, 1), (0, 1), (-1, 1), (1, 0), (-1, 0), (1, -1), (0, -1), (-1, -1)]

// A position in `neighbors`.
pub type Neighbor = Int where 0 <= it < neighbors.size

pub data Slip { click: ClickId, dx: Int, dy: Int }
  where -1 <= dx <= 1 and -1 <= dy <= 1 and (dx != 0 or dy != 0)

pub spec fn Slip.pixel(self, survey: Survey) -> Point? {
  opaque
  (try survey.clicks.get(Int(@click))).pixel.shifted(@dx, @dy)
}

// `slipped` is the survey with the click moved, and nothing else changed.
pub spec fn Slip.makes(self, survey: Survey, slipped: Survey) -> Bool {
  opaque
  survey.clicks.get(Int(@click)) is some(click)
    and @pixel(survey) is some(pixel)
    and slipped == Survey { ..survey, clicks: slipped.clicks }
    and slipped.clicks == survey.clicks.with_item_at(Int(@click), Click { ..click, pixel })
}

// What comes of doing all the layout's steps again, after the slip.
pub spec fn Slip.outcome(self, survey: Survey, layout: Layout) -> State? {
  opaque
  layout.state(survey).with_pixel(@click, try @pixel(survey)).after_steps(survey, layout.steps)
}

// The scene is what comes of the slip while each photo keeps its four.
pub spec fn is_shown_in(
  slip: Slip,
  scene: Scene,
  reach: Reach,
  survey: Survey,
  layout: Layout,
) -> Bool {
  slip.outcome(survey, layout) == scene.state()
    and reach.click == slip.click
    and reach.is_closed(survey, layout.steps)
    and reach.confines(layout.state(survey), scene.state())
}

pub spec fn slip_to(click: ClickId, at: Neighbor) -> Slip {
  Slip { click, dx: neighbors[at].0, dy: neighbors[at].1 }
}

// A survey can take longer to copy than a slip does to try, so one copy serves for every slip.
pub fn Slip.apply(self, edit survey: Survey) {
  claim @makes(old survey, survey)

  survey.clicks[@click].pixel = survey.clicks[@click].pixel.shifted(@dx, @dy)
}

pub fn Slip.undo(self, edit slipped: Survey, survey: Survey) {
  proved require @makes(survey, slipped)

  claim slipped == survey

  slipped.clicks[@click].pixel = survey.clicks[@click].pixel
}

pub proof fn no_neighbor_is_missing(slip: Slip) {
  claim any at: Neighbor { slip == slip_to(slip.click, at) }
}

pub proof fn slip_moves_one_pixel(slip: Slip, survey: Survey, slipped: Survey) {
  require slip.makes(survey, slipped)

  claim have_the_same_clicks(survey, slipped) and (slipped.is_linked() or not survey.is_linked())
  claim every id: ClickId {
    id == slip.click or slipped.clicks.get(Int(id)) == survey.clicks.get(Int(id))
  }

  claim every layout: Layout {
    slip.outcome(survey, layout)
      == State { ..layout.state(survey), pixels: pixels_in(slipped) }.after_steps(
        survey, layout.steps,
      )
  }
}
