import ./chain { lay_out }
import ./notation { shown }
import ./parser { parse }
import ./samples { card, detail, leg, shared_clicks, slanted, straight }

fn chained() -> Survey {
  parse("{card}{slanted}{shared_clicks}{leg}{detail}click tip 1 400").survey
}

fn all_shown(places: Places) -> List<Text> { places.items.map(place => shown(place)) }

test "moving a click gives what solving the whole survey again would" {
  var survey = chained()
  layout = lay_out(survey)
  click = ClickId.at(survey.clicks, each(0..survey.clicks.size))
  pixel = survey.clicks[click].pixel.shifted(-2, 1)
  var scene = Scene(survey, layout)
  scene.move_click(survey, Reach(survey, layout.steps, click), pixel)
  survey.clicks[click].pixel = pixel
  expect all_shown(scene.places) == all_shown(lay_out(survey).places)
}

test "a move that spoils a mapping loses what follows from it, until it's undone" {
  survey = chained()
  layout = lay_out(survey)
  reach = Reach(survey, layout.steps, ClickId.at(survey.clicks, 2))
  var scene = Scene(survey, layout)
  scene.move_click(survey, reach, Point.whole(50, 0))
  expect all_shown(scene.places).count(place => place != "none") == 4
  scene.move_click(survey, reach, survey.clicks[reach.click].pixel)
  expect all_shown(scene.places) == all_shown(layout.places)
}

test "a click that comes back from the horizon places its point, until it's undone" {
  survey = parse("{card}{slanted}click e 50 100\n{straight}click e 50 200").survey
  layout = lay_out(survey)
  reach = Reach(survey, layout.steps, ClickId.at(survey.clicks, 4))
  var scene = Scene(survey, layout)
  scene.move_click(survey, reach, Point.whole(50, 99))
  expect all_shown(scene.places)[4] == "5 990"
  scene.move_click(survey, reach, Point.whole(50, 100))
  expect all_shown(scene.places)[4] == "5 20"
}

test "if two photos come to see a point, the earlier one places it" {
  missed = "{slanted}click e 50 100\n"
  survey =
    parse("{card}{missed}{missed.replace("slanted", "again")}{straight}click e 50 200").survey
  layout = lay_out(survey)
  var scene = Scene(survey, layout)
  for (click, row, place) in [(9, 98, "5 490"), (4, 99, "5 990")] {
    reach = Reach(survey, layout.steps, ClickId.at(survey.clicks, click))
    scene.move_click(survey, reach, Point.whole(50, row))
    expect all_shown(scene.places)[4] == place
  }
}
