// What the claims say of a check's row and its flag together.
part of report

// The check has its row, and a flag that names it unless it agrees.
spec fn shows_check(page: Page, survey: Survey, check: Check) -> Bool {
  (any row in page.tables.checks.rows { is_row_of(row, survey, check) })
    and (check.verdict() == :agrees
      or any flag in page.flags { names_click(flag, survey, check.click) })
}

spec fn judges_every_reference(page: Page, survey: Survey, layout: Layout) -> Bool {
  every frame in layout.frames {
    every id in frame.checks {
      any check: Check {
        check.click == id and check.is_true_of(survey, layout) and shows_check(page, survey, check)
      }
    }
  }
}
