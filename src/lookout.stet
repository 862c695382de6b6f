// Finds the slips after which a fresh run might choose differently. After any other slip, it would
// take the same fours in the same order, and so show just what keeping the fours does.
part proofs/lookout

import ./chain { Frame, Layout, is_filled, pixels_in, replay_can_start, replay_is_a_run }
import ./four { Candidate, Four, rivals_of, usable_fours_have_area }
import ./places { Places }
import ./plan { is_whole_run, runs_agree }
import ./scene { Reach, Scene }
import ./slips { Slip, is_shown_in, slip_moves_one_pixel }
import ./step { State }
import ./survey { ClickId, Survey }

pub type Lookout {
  missed: List<ClickId>,     // The clicks that would place a point if they were on the slab.
  rivals: List<List<Four>>,  // For each frame, the fours that would win if they were usable.
  slipped: Survey,           // A copy of the survey, which has the slip that's being judged.
  pub readonly upsets: List<Slip> = [],
}

// Any run that follows the rules after the slip puts every point where keeping the fours does.
pub spec fn is_harmless(slip: Slip, survey: Survey, layout: Layout) -> Bool {
  opaque
  every slipped: Survey {
    every fresh: Layout {
      if slip.makes(survey, slipped) and is_whole_run(fresh, slipped) {
        slip.outcome(survey, layout) is some(kept) and kept.places == fresh.places.items
      }
    }
  }
}

pub spec fn Lookout.is_ready(self, survey: Survey, layout: Layout) -> Bool {
  layout.can_be_replayed(survey) and @is_for(survey, layout) and @slipped == survey
}

pub spec fn Lookout.has_judged(self, slip: Slip, survey: Survey, layout: Layout) -> Bool {
  @upsets.has(slip) or is_harmless(slip, survey, layout)
}

pub fn Lookout.new(survey: Survey, layout: Layout) -> Lookout {
  proved require layout.can_be_replayed(survey)

  claim result.is_ready(survey, layout)

  proof replay_can_start(layout, survey)
  Lookout {
    missed: layout.missed.items.flat_map(clicks => clicks),
    rivals: layout.frames.map(frame => rivals_of(survey, frame.candidates, frame.four)),
    slipped: survey,
  }
}

pub fn Lookout.watch(
  edit self,
  survey: Survey,
  layout: Layout,
  slip: Slip,
  reach: Reach,
  scene: Scene,
) {
  proved require @is_ready(survey, layout), is_shown_in(slip, scene, reach, survey, layout)

  claim @is_ready(survey, layout) and @has_judged(slip, survey, layout)
  claim every earlier in old @upsets { @upsets.has(earlier) }

  slip.apply(edit @slipped)
  if not @is_undisturbed(survey, layout, slip, reach, scene) { @upsets.push(slip) }
  slip.undo(edit @slipped, survey)
}

fn Lookout.is_undisturbed(
  self,
  survey: Survey,
  layout: Layout,
  slip: Slip,
  reach: Reach,
  scene: Scene,
) -> Bool {
  proved require layout.can_be_replayed(survey), @is_for(survey, layout)
  proved require slip.makes(survey, @slipped), is_shown_in(slip, scene, reach, survey, layout)

  claim if result { is_harmless(slip, survey, layout) }

  if not reach.steps.all(step => scene.has_output(survey, step)) { return false }
  if @missed.any(id => comes_back(survey, reach, scene, id)) { return false }
  prove every id in @missed { scene.state().landing(survey, id) is none } by {
    if id != reach.click and not reach.has(:mapping(survey.photo_of(id))) {
      unreached_click_lands_alike(id, survey, reach, layout.state(survey), scene.state())
    }
  }

  for at, frame in layout.frames {
    if not keeps_its_four(frame, @rivals[at], survey, @slipped, layout, slip, reach, scene) {
      return false
    }
  }

  proof slip_changes_nothing(slip, survey, @slipped, layout, reach, scene)
  true
}

fn comes_back(survey: Survey, reach: Reach, scene: Scene, missed: ClickId) -> Bool {
  reach.moves_landing(survey, missed) and scene.flattened(survey, missed) is not none
}

// Fours are ranked by their pixels, so only a slip of a candidate can bring new rivals.
fn keeps_its_four(
  frame: Frame,
  rivals: [Four],
  survey: Survey,
  slipped: Survey,
  layout: Layout,
  slip: Slip,
  reach: Reach,
  scene: Scene,
) -> Bool {
  proved require frame.four.is_best(survey, layout.places, frame.candidates),
    frame.four.has_rivals(rivals, survey, frame.candidates)
  proved require slip.makes(survey, slipped), reach.confines(layout.state(survey), scene.state())

  claim if result {
    frame.four.is_unbeaten(slipped, scene.places, frame.candidates)
  }

  candidates = frame.candidates
  if candidates.any(each => each.click == slip.click) {
    new_rivals = rivals_of(slipped, candidates, frame.four)
    if new_rivals.any(rival => rival.is_usable(slipped, scene.places, candidates)) { return false }
    return true
  }

  for rival in rivals {
    if rival.clicks(candidates).any(id => reach.landmarks[survey.clicks[id].landmark]) {
      if rival.is_usable(survey, scene.places, candidates) { return false }
    } else {
      proof unreached_four_is_unchanged(rival, candidates, survey, layout, reach, scene)
    }
  }

  proof old_rivals_still_lose(frame, rivals, survey, layout.places, slipped, scene.places)
  true
}
