part of sensitivity

// The lookout has judged every slip of the first `count` clicks.
spec fn has_watched(lookout: Lookout, survey: Survey, layout: Layout, count: Int) -> Bool {
  opaque
  lookout.is_ready(survey, layout) and every slip: Slip {
    if Int(slip.click) < count { lookout.has_judged(slip, survey, layout) }
  }
}

// It has also judged this click's first `count` neighbors.
spec fn is_watching(
  lookout: Lookout,
  survey: Survey,
  layout: Layout,
  click: ClickId,
  count: Int,
) -> Bool {
  opaque
  has_watched(lookout, survey, layout, Int(click)) and every at: Neighbor {
    if at < count { lookout.has_judged(slip_to(click, at), survey, layout) }
  }
}

proof fn click_is_watched(lookout: Lookout, survey: Survey, layout: Layout, click: ClickId) {
  require is_watching(lookout, survey, layout, click, neighbors.size)

  claim has_watched(lookout, survey, layout, Int(click) + 1)
}
