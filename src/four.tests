import ./chain { lay_out }
import ./parser { parse }
import ./samples { card, straight }

fn four_of(text: Str) -> Text {
  survey = parse(text).survey
  survey.names_clicked(lay_out(survey).frames[0].corners)
}

test "a tie goes to the four whose members come earliest" {
  twins = "{card}known e 0 0\nknown f 10 10\n"
  expect four_of("{twins}{straight}click e 0 0\nclick f 100 100") == "a, b, c, d"
  expect four_of("{twins}{straight.replace("click a", "click f 100 100\nclick e 0 0\nclick a")}")
    == "f, e, b, d"
}

test "areas are compared exactly" {
  photo = straight.replace("c 100", "c 99.99999999999999999999")
  expect four_of("{card}known e 10 10\n{photo}click e 100 100") == "a, b, d, e"
}

test "a larger four is passed over if it's on a line on the slab, or folded" {
  (place, four) = each(("20 20", "a, b, d, e"), ("5 5", "a, b, c, d"), ("1 1", "a, b, c, d"))
  kite = "{card.replace("10 10", "6 6")}{straight.replace("100 100", "60 60")}"
  expect four_of("known e {place}\n{kite}click e 200 200") == four
}
