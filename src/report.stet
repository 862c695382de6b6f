// Puts a report together from its tables and its flags, and makes the claims on the whole of it.
part specs/report

import ./acceptance { accept, accepted_layout }
import ./chain { Layout }
import ./checks { Check, checks_for }
import ./findings { Style, findings_for }
import ./flags {
  flags_the_horizon, has_thin_four, names_click, reaches_horizon, survey_flags, trace_flags,
}
import ./page { Page }
import ./survey { LandmarkId, Survey, Trace }
import ./tables { is_row_of, landmark_is_shown, shows_every_figure, shows_landmark, tables_for }

pub fn report_on(survey: Survey, traces: [Trace], style: Style) -> Page {
  proved require survey.is_linked()

  claim succeeds == (accepted_layout(survey) is not none)

  // Each figure is shown exactly or rounded once, with a move that no slip exceeds.
  claim if succeeds {
    accepted_layout(survey) is some(laid_out)
      and shows_every_figure(result.tables, survey, laid_out, style)
  }

  // Without a known length, there are no tables of points or lengths.
  claim if succeeds { (result.tables.sizes is none) == (survey.scale is none) }

  // A known point is shown where it was given, and one beyond every horizon is "not measured".
  claim if succeeds and result.tables.sizes is some(sizes) {
    accepted_layout(survey) is some(laid_out) and every id: LandmarkId {
      shows_landmark(sizes.points.rows, survey, laid_out, style, id)
    }
  }

  // A reference that doesn't agree is flagged.
  claim if succeeds {
    accepted_layout(survey) is some(laid_out) and judges_every_reference(result, survey, laid_out)
  }

  // So is every click on or beyond its photo's horizon, whether or not it's a reference.
  claim if succeeds {
    accepted_layout(survey) is some(laid_out)
      and every frame in laid_out.frames { flags_the_horizon(result.flags, survey, frame) }
  }

  // There's always a flag if a photo's four is thin, whatever is measured or drawn from it.
  claim if succeeds and result.flags.is_empty() {
    accepted_layout(survey) is some(laid_out)
      and every frame in laid_out.frames { not has_thin_four(frame, survey) }
  }

  // The tables come from the survey and the style alone, so a trace changes no number.
  claim if succeeds {
    accepted_layout(survey) is some(laid_out)
      and result.tables == tables_for(
        survey,
        laid_out,
        findings_for(survey, laid_out),
        checks_for(survey, laid_out),
        style,
      )
  }

  // There's always a flag if a trace reaches its photo's horizon.
  claim if succeeds and result.flags.is_empty() {
    accepted_layout(survey) is some(laid_out)
      and every trace in traces { not reaches_horizon(trace, laid_out) }
  }

  // The traces' flags come after all the others.
  claim if succeeds {
    last survey_flags returned flags
      and last trace_flags returned for_traces
      and result.flags == flags + for_traces
  }

  layout = accept(survey)
  (findings, checks) = (findings_for(survey, layout), checks_for(survey, layout))
  tables = tables_for(survey, layout, findings, checks, style)
  proof if tables.sizes is some(sizes) {
    prove every id: LandmarkId { shows_landmark(sizes.points.rows, survey, layout, style, id) } by {
      landmark_is_shown(sizes.points.rows, survey, layout, style, id)
    }
  }

  flags = survey_flags(survey, layout, findings, checks) + trace_flags(survey, layout, traces)
  page = Page { tables, flags }
  prove every check in checks { shows_check(page, survey, check) }
  page
}
