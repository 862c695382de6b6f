// Whether a survey is accepted, and its layout if it is. A report and a drawing both start here.
import ./chain { Layout, lay_out }
import ./figures { Figure, Value, check_scale }
import ./plan { is_whole_run }
import ./survey { Survey }

// Fails if a photo can't be solved, or if the known length can't give a scale.
pub fn accept(survey: Survey) -> Layout {
  proved require survey.is_linked()

  claim succeeds == (accepted_layout(survey) is not none)
  claim if succeeds { accepted_layout(survey) == result }

  layout = lay_out(survey)
  check_scale(survey, layout.places)
  layout
}

// Returns the layout that a report would be made from, or none if the survey is refused. The
// claims on the report, the drawing and the moves rest on this. It doesn't call `accept`, or one
// mistake there would change both the code and what it's checked against.
pub fn accepted_layout(survey: Survey) -> Layout? {
  proved require survey.is_linked()

  claim (result is none) == (lay_out failed _ or check_scale failed _)
  claim if result is some(layout) { is_whole_run(layout, survey) }

  layout = lay_out(survey) catch _ { return none }
  check_scale(survey, layout.places) catch _ { return none }
  layout
}

// Whatever its totals, a survey is refused or laid out just the same, and every other figure has
// the same value.
pub proof fn totals_change_no_value(
  a: Survey,
  b: Survey,
  layout: Layout,
  figure: Figure,
  value: Value?,
) {
  require a.differs_only_in_totals(b), a.is_linked(), b.is_linked(), figure is not :total(_)

  claim accepted_layout(a) == accepted_layout(b)
  claim figure.is_asked_for(a) == figure.is_asked_for(b)
  claim figure.has_value(a, layout.state(a), value) == figure.has_value(b, layout.state(b), value)
}
