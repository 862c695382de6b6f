// Finds the slips after which a fresh run might choose differently. After any other slip, it would
// take the same fours in the same order, and so show just what keeping the fours does.
import ./chain { Frame, Layout }
import ./four { Four, rivals_of }
import ./scene { Reach, Scene }
import ./sensitivity { Slip }
import ./survey { ClickId, Survey }

pub type Lookout {
  rivals: List<List<Four>>,  // For each frame, the fours that would win if they were usable.
  pub readonly upsets: List<Slip> = [],
}

pub fn Lookout.new(survey: Survey, layout: Layout) -> Lookout {
  Lookout { rivals: layout.frames.map(frame => rivals_of(survey, frame.candidates, frame.four)) }
}

// `scene` is what comes of the slip while each photo keeps its four.
pub fn Lookout.watch(
  edit self,
  survey: Survey,
  layout: Layout,
  slip: Slip,
  reach: Reach,
  scene: Scene,
) {
  if not @is_undisturbed(survey, layout, slip, reach, scene) { @upsets.push(slip) }
}

fn Lookout.is_undisturbed(
  self,
  survey: Survey,
  layout: Layout,
  slip: Slip,
  reach: Reach,
  scene: Scene,
) -> Bool {
  if not reach.steps.all(step => scene.has_output(survey, step)) { return false }
  for at, frame in layout.frames {
    if frame.beyond_horizon.any(id => comes_back(survey, reach, scene, id))
        or loses_its_four(frame, @rivals[at], survey, slip, reach, scene) {
      return false
    }
  }

  true
}

fn comes_back(survey: Survey, reach: Reach, scene: Scene, missed: ClickId) -> Bool {
  reach.moves_landing(survey, missed) and scene.flattened(survey, missed) is not none
}

// Fours are ranked by their pixels, so only a slip of a candidate can bring new rivals.
fn loses_its_four(
  frame: Frame,
  rivals: [Four],
  survey: Survey,
  slip: Slip,
  reach: Reach,
  scene: Scene,
) -> Bool {
  candidates = frame.candidates
  if candidates.any(each => each.click == slip.click) {
    slipped = slip.applied_to(survey)
    return rivals_of(slipped, candidates, frame.four)
      .any(rival => rival.is_usable(slipped, scene.places, candidates))
  }

  rivals.any(rival => {
    rival.clicks(candidates).any(id => reach.landmarks[survey.clicks[id].landmark])
      and rival.is_usable(survey, scene.places, candidates)
  })
}
