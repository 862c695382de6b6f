import ./chain { lay_out }
import ./figures { figures_for }
import ./parser { parse }
import ./samples { card, detail, shared_clicks, slanted, straight }

// Returns each figure's move, with the click that causes it.
fn moves_of(text: Str) -> List<Text> {
  survey = parse(text).survey
  spreads_for(survey, lay_out(survey), figures_for(survey)).map(spread => match spread.largest {
    :still => "still"
    :up_to(distance, click) => "{distance.decimal(6)} {survey.name_clicked(click)}"
    :unbounded(click) => "unbounded {survey.name_clicked(click)}"
  })
}

test "at 10 pixels to a unit, a point inside the card moves a tenth of a diagonal" {
  expect moves_of("unit cm\n{card}{straight}click e 50 50")
    == ["still", "still", "still", "still", "0.141421 e"]
}

test "a bone that is the known length never moves" {
  moves = moves_of("length e f 3 cm\nbone rib e f\n{card}{slanted}{shared_clicks}")
  expect moves.last() == "still" and moves[0] != "still"
}

test "a click in one photo moves the points of the next" {
  moves = moves_of("unit cm\n{card}{slanted}{shared_clicks}{detail}click tip 400 400")
  expect moves[moves.size - 1].ends_with(" c")
}

test "a point a pixel from the horizon has no bound" {
  expect moves_of("unit cm\n{card}{slanted}click e 50 99")[4].starts_with("unbounded")
}

test "references a pixel from a line give no bound" {
  nearly_in_line = straight.replace("100 100", "50 51")
  expect moves_of("unit cm\n{card}{nearly_in_line}click e 9 9")[4].starts_with("unbounded")
}

// With a at (0, -1), the first photo puts e at (10, 2040), where the second has (5, 20).
test "a click that one pixel brings back from the horizon moves its point" {
  expect moves_of("unit cm\n{card}{slanted}click e 50 100\n{straight}click e 50 200")[4]
    == "2020.006188 a"
  expect moves_of("unit cm\n{card}{slanted}click e 50 200\n{straight}click e 50 200")[4]
    == moves_of("unit cm\n{card}{straight}click e 50 200")[4]
}
