import ./notation { shown }
import ./parser { parse }
import ./samples { card, detail, shared_clicks, slanted, straight }

fn place_named(text: Str, name: Str) -> Text {
  survey = parse(text).survey
  at = survey.landmarks.find_where(landmark => landmark.name == name) else panic("no such name")
  shown(lay_out(survey).places.items[at])
}

fn refusal_of(text: Str) -> Text {
  _ = lay_out(parse(text).survey) catch problem { return problem.message }
  "accepted"
}

test "a photo without the card is chained through shared landmarks, in either order" {
  (first, second) = ("{slanted}{shared_clicks}", "{detail}click tip 1 400\n")
  text = each("{card}{first}{second}", "{second}{first}{card}")
  expect place_named(text, "g") == "30 10"
  expect place_named(text, "tip") == "899/20 5"
}

test "the next photo is the first in the file that has four references" {
  survey = parse("{card}{detail}{slanted}{shared_clicks}{straight}").survey
  expect lay_out(survey).frames.map(frame => survey.photos[frame.photo].name)
    == ["slanted", "detail", "straight"]
}

test "known points define a mapping before shared landmarks do" {
  survey = parse(
    "{card}{slanted}{shared_clicks}{straight.replace("click a", "click e 9 9\nclick a")}"
  ).survey
  frame = lay_out(survey).frames[1]
  expect survey.names_clicked(frame.corners) == "a, b, c, d"
  expect survey.names_clicked(frame.checks) == "e"
}

test "shared landmarks are taken from the photo that placed the most of them" {
  text = "{card}{straight}click i 250 50\n{slanted}{shared_clicks}{detail}"
  survey = parse(text.replace("click e 500", "click i 400 400\nclick e 500")).survey
  frame = lay_out(survey).frames[2]
  expect survey.names_clicked(frame.corners) == "e, f, g, h"
  expect survey.names_clicked(frame.checks) == "i"
}

test "a later photo doesn't move a landmark" {
  expect place_named("{card}{slanted}{shared_clicks}{straight}click e 9 9", "e") == "20 0"
}

test "a point beyond the horizon has no place, unless another photo shows it" {
  text = "{card}{slanted}click far 50 {each(100, 250)}\n"
  expect place_named(text, "far") == "none"
  expect place_named("{text}{straight}click far 50 9000", "far") == "5 900"
}

test "a point beyond the horizon can't be a reference" {
  text = "{card}{slanted}{shared_clicks.replace("125 50", "125 100")}{detail}"
  expect refusal_of(text)
    == "photo detail: it needs 4 points that are known or placed by another photo, and has only e, f, g"
}

test "photos that share landmarks only with each other are refused" {
  expect refusal_of("{card}{slanted}{detail}{detail.replace("detail", "other")}")
    .ends_with("has none")
}

test "a refusal names the points at fault" {
  expect refusal_of("{card}{slanted.replace("75 50", "50 0")}")
    == "photo slanted: a, b, c are on one line in the photo"
  expect refusal_of("{card.replace("10 10", "5 5")}{slanted}")
    == "photo slanted: b, c, d are on one line on the slab"
  expect refusal_of("{card}{slanted}{shared_clicks.replace("125 50", "400 0")}{detail}")
    == "photo detail: e, f, h are on one line on the slab"
  expect refusal_of("{card}{slanted.replace("75 50", "0 50")}")
    == "photo slanted: no camera could see a, b, c, d like this; are two of them swapped?"
}
