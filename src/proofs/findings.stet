part of findings

spec fn Style.writes_move(self, cell: [u8], move: Move) -> Bool {
  opaque
  match move {
    :still => cell == "0"
    :up_to(distance, _) => distance.value().rounds_up_to(cell, @digits)
    :unbounded(_) => cell == "unbounded"
  }
}

spec fn Style.writes(self, row: Row, finding: Finding, survey: Survey) -> Bool {
  opaque
  column = if finding.value is some(:point(_)) { 3 } else { 2 }
  row.size > 0
    and finding.figure.is_called(survey, row[0])
    and @shows_value(row, finding.value)
    and (finding.value is none
      or (row.get(column) is some(cell) and @writes_move(cell, finding.move)))
}

spec fn Style.writes_all(
  self,
  rows: [Row],
  findings: [Finding],
  kind: Kind,
  survey: Survey,
) -> Bool {
  (every finding in findings {
    if finding.figure.kind() == kind {
      any row in rows { @writes(row, finding, survey) }
    }
  })
    and every row in rows {
      any finding in findings {
        finding.figure.kind() == kind and @writes(row, finding, survey)
      }
    }
}

proof fn move_is_shown(style: Style, cell: [u8], finding: Finding, survey: Survey, layout: Layout) {
  require finding.is_true_of(survey, layout), style.writes_move(cell, finding.move)

  claim style.shows_move(cell, finding.figure, survey, layout)

  if finding.move is :up_to(distance, _) and count_in(cell, style.digits) is some(count) {
    shown = Rational { above: count, below: power(10, style.digits) }
    no_run_exceeds_more(finding.figure, survey, layout, distance.value(), shown)
  }
}

proof fn row_shows_its_figure(
  style: Style,
  row: Row,
  finding: Finding,
  survey: Survey,
  layout: Layout,
) {
  require finding.is_true_of(survey, layout), style.writes(row, finding, survey)

  claim style.shows_figure(row, finding.figure, survey, layout)

  if finding.value is some(value) {
    move_is_shown(style, row[if value is :point(_) { 3 } else { 2 }], finding, survey, layout)
  }
}

proof fn rows_show_all(
  style: Style,
  rows: [Row],
  findings: [Finding],
  kind: Kind,
  survey: Survey,
  layout: Layout,
) {
  require are_all_findings(findings, survey, layout), style.writes_all(rows, findings, kind, survey)

  claim style.shows_all(rows, kind, survey, layout)

  prove every row in rows {
    every finding in findings {
      if style.writes(row, finding, survey) {
        style.shows_figure(row, finding.figure, survey, layout)
      }
    }
  } by {
    row_shows_its_figure(style, row, finding, survey, layout)
  }
}
