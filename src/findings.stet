// Each figure that a survey asks for, with its value and its move, and the row that shows them.
part proofs/findings

import big { power }
import ./chain { Layout }
import ./figures { Figure, Kind, Value, figures_for }
import ./fraction { Fraction, Rational, count_in }
import ./moves { Move }
import ./page { Row }
import ./rerun { may_be_lost, move_holds, no_run_exceeds, no_run_exceeds_more }
import ./scene { Scene }
import ./sensitivity { moves_for }
import ./sum { Roots, Sum }
import ./survey { ClickId, Survey }

pub type Digits = Int where 0 <= it <= 12
pub data Style { digits: Digits = 3, is_exact: Bool = false }

pub data Finding { figure: Figure, value: Value?, move: Move }

pub spec fn Finding.is_true_of(self, survey: Survey, layout: Layout) -> Bool {
  @figure.has_value(survey, layout.state(survey), @value)
    and move_holds(@move, @figure, survey, layout)
}

pub spec fn Style.shows(self, cell: [u8], number: Rational) -> Bool {
  if @is_exact { number.is_written(cell) } else { number.rounds_to(cell, @digits) }
}

pub spec fn Style.shows_root(self, cell: [u8], square: Rational) -> Bool {
  if @is_exact { square.root_is_written(cell) } else { square.root_rounds_to(cell, @digits) }
}

pub spec fn Style.shows_sum(self, cell: [u8], sum: Roots) -> Bool {
  if @is_exact { sum.is_written(cell) } else { sum.rounds_to(cell, @digits) }
}

// No slip moves the figure further than the cell says, with the fours kept or in a fresh run.
spec fn Style.shows_move(self, cell: [u8], figure: Figure, survey: Survey, layout: Layout) -> Bool {
  opaque
  (cell == "0" and no_run_exceeds(figure, survey, layout, Rational { above: 0, below: 1 }))
    or (cell == "unbounded" and any click: ClickId { may_be_lost(figure, survey, layout, click) })
    or (count_in(cell, @digits) is some(count) and no_run_exceeds(figure, survey, layout, Rational {
      above: count,
      below: power(10, @digits),
    }))
}

pub spec fn Style.shows_value(self, row: Row, value: Value?) -> Bool {
  opaque
  match value {
    none => row is [_, cell] and cell == "not measured"
    some(:point(point)) =>
      row.size > 3 and @shows(row[1], point.x_value()) and @shows(row[2], point.y_value())
    some(:root_of(square)) => row.size > 2 and @shows_root(row[1], square.value())
    some(:sum(sum)) => row.size > 2 and @shows_sum(row[1], sum.value())
  }
}

// The row has the figure's name, its true value, and then a move that no slip exceeds.
pub spec fn Style.shows_figure(
  self,
  row: Row,
  figure: Figure,
  survey: Survey,
  layout: Layout,
) -> Bool {
  opaque
  row.size > 0 and figure.is_called(survey, row[0]) and any value: Value? {
    column = if value is some(:point(_)) { 3 } else { 2 }
    figure.has_value(survey, layout.state(survey), value)
      and @shows_value(row, value)
      and (value is none
        or (row.get(column) is some(cell) and @shows_move(cell, figure, survey, layout)))
  }
}

pub spec fn are_all_findings(findings: [Finding], survey: Survey, layout: Layout) -> Bool {
  opaque
  (every finding in findings {
    finding.figure.is_asked_for(survey) and finding.is_true_of(survey, layout)
  })
    and every figure: Figure {
      if figure.is_asked_for(survey) {
        any finding in findings { finding.figure == figure }
      }
    }
}

// Each figure of this kind that's asked for has a row, and there are no other rows.
pub spec fn Style.shows_all(self, rows: [Row], kind: Kind, survey: Survey, layout: Layout) -> Bool {
  opaque
  (every figure: Figure {
    if figure.kind() == kind and figure.is_asked_for(survey) {
      any row in rows { @shows_figure(row, figure, survey, layout) }
    }
  })
    and every row in rows {
      any figure: Figure {
        figure.kind() == kind
          and figure.is_asked_for(survey)
          and @shows_figure(row, figure, survey, layout)
      }
    }
}

pub fn findings_for(survey: Survey, layout: Layout) -> List<Finding> {
  proved require survey.is_linked(), layout.can_be_replayed(survey)

  claim are_all_findings(result, survey, layout)

  // Without a known length, all that the tables are made from is ratios.
  claim if survey.scale is none {
    every finding in result { finding.figure is :ratio(_) }
  }

  figures = figures_for(survey)
  scene = Scene(survey, layout)
  found = moves_for(survey, layout, figures)
  findings = List.filled_by(figures.size, at => Finding {
    figure: figures[at],
    value: figures[at].value(survey, scene),
    move: found[at],
  })

  prove every at, figure in figures {
    findings[at].figure == figure and findings[at].is_true_of(survey, layout)
  }

  findings
}

pub fn Style.rows(self, survey: Survey, findings: [Finding], kind: Kind) -> List<Row> {
  claim every layout: Layout {
    if are_all_findings(findings, survey, layout) { @shows_all(result, kind, survey, layout) }
  } by {
    rows_show_all(self, result, findings, kind, survey, layout)
  }

  var rows = List<Row>()
  for finding in findings {
    if finding.figure.kind() == kind { rows.push(@row(survey, finding)) }
  }

  rows
}

fn Style.row(self, survey: Survey, finding: Finding) -> Row {
  claim @writes(result, finding, survey)

  name = finding.figure.label(survey)
  value = finding.value else return [name, "not measured"]
  cells: Row = match value {
    :point(point) => [name, @number(point.x()), @number(point.y())]
    :root_of(square) => [name, @root(square)]
    :sum(sum) => [name, @sum(sum)]
  }

  cells + @move_cells(survey, finding.move)
}

fn Style.move_cells(self, survey: Survey, move: Move) -> Row {
  claim result.size > 0 and @writes_move(result[0], move)

  match move {
    :still => ["0"]
    :up_to(distance, click) => [distance.decimal_rounded_up(@digits), survey.click_label(click)]
    :unbounded(click) => ["unbounded", survey.click_label(click)]
  }
}

fn Style.number(self, number: Fraction) -> Text {
  if @is_exact { number.exact() } else { number.decimal(@digits) }
}

fn Style.root(self, square: Fraction) -> Text {
  if @is_exact { square.exact_root() } else { square.root_decimal(@digits) }
}

fn Style.sum(self, sum: Sum) -> Text {
  if @is_exact { sum.exact() } else { sum.decimal(@digits) }
}
