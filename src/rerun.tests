import ./chain { lay_out }
import ./parser { parse }
import ./samples { card, straight }
import ./sensitivity { moves_for }
import ./survey { LandmarkId }

// Returns how far the point z moves, with the click that causes it.
fn move_of_z(text: Str) -> Text {
  survey = parse(text).survey
  z = survey.landmarks.find_where(landmark => landmark.name == "z") else panic("there's no z")
  match moves_for(survey, lay_out(survey), [:place(LandmarkId.at(survey.landmarks, z))])[0] {
    :still => "still"
    :up_to(distance, click) => "{distance.decimal(3)} {survey.click_label(click)}"
    :unbounded(click) => "unbounded {survey.click_label(click)}"
  }
}

// With a moved, e takes the place of c among the four, and z is beyond their horizon.
const near_tie = "known e 16 16\n{card}{straight}click e 120 110\nclick z 500 300\n"

test "a point that a fresh run doesn't measure has no bound" {
  expect move_of_z(near_tie) == "unbounded a in straight"
}

test "a fresh run that's refused adds nothing" {
  expect move_of_z("{near_tie}length a z 75 mm") == "4.485 c in straight"
}

// i is on a line with e and f, until it's moved. Then it's one of the second photo's four.
test "a slip in an earlier photo can make a better four usable" {
  links = "click e 200 0\nclick f 300 0\nclick g 300 100\nclick h 200 100\nclick i 50 0\n"
  second = "click i -300 100\nclick e 0 0\nclick f 100 0\nclick g 100 100\nclick h 0 100\n"
  expect move_of_z("{card}{straight}{links}photo second\n{second}click z 50 50")
    == "6.849 i in straight"
}
