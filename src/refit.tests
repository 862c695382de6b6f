import ./chain { lay_out }
import ./parser { parse }
import ./samples { card, detail, shared_clicks, slanted, straight }

// Returns how many slips need a whole run. Any other has to be refitted to just what one gives.
fn whole_runs_for(text: Str) -> Int {
  survey = parse(text).survey
  layout = lay_out(survey)
  var slipped = copy survey, count = 0
  for click: ClickId, _ in survey.clicks {
    for (dx, dy) in [(1, 1), (-1, 1), (0, -1)] {
      slip = Slip { click, dx, dy }
      slip.apply(edit slipped)
      if refit(survey, layout, slip, slipped) is some(places) {
        expect places.items == lay_out(slipped).places.items
      } else {
        count += 1
      }

      slip.undo(edit slipped, survey)
    }
  }

  count
}

// The twin is another click on the corner c, so two fours tie.
const tied = "{card}known twin 10 10\n{slanted}click twin 75 50\n"

test "a new four is followed down a chain, and past a photo that it doesn't reach" {
  expect whole_runs_for("{tied}{shared_clicks}{straight}click y 5 5\n{detail}click z 9 9") == 0
}

test "a point that one photo clicks may cross its horizon, either way" {
  expect whole_runs_for("{tied}click z 50 {each(99, 100, 101)}\n{straight}click y 5 5") == 0
}

test "a shared landmark that crosses a horizon needs a whole run" {
  expect whole_runs_for("{tied}click z 50 {each(99, 100)}\n{straight}click z 5 5") > 0
}

test "a shared landmark that stays beyond one horizon keeps the place that another photo gave it" {
  expect whole_runs_for("{tied}click z 50 200\n{straight}click z 5 5") == 0
}

test "a photo that's left with no usable four needs a whole run" {
  expect whole_runs_for("{card}{straight.replace("100 100", "50 51")}") > 0
}
