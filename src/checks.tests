import ./chain { lay_out }
import ./parser { parse }
import ./samples { card, detail, shared_clicks, slanted, straight }

fn verdicts(text: Str) -> List<Verdict> {
  survey = parse(text).survey
  checks_for(survey, lay_out(survey)).map(check => check.verdict())
}

// The card's center is at (50, 50).
fn with_center_at(pixel: Str) -> Text { "known e 5 5\n{card}{straight}click e {pixel}\n" }

test "four references leave nothing to check" { expect verdicts("{card}{slanted}").is_empty() }

test "a gap is measured in pixels" {
  survey = parse(with_center_at("53 46")).survey
  expect checks_for(survey, lay_out(survey))[0].squared_gap?.exact_root() == "5"
}

// The click's own diagonal is 1.41 pixels, and each corner can move the center by 0.71. Twice
// their sum is 8.49.
test "the limit is what all five clicks together can explain" {
  expect verdicts(with_center_at("58.4 50")) == [:agrees]
  expect verdicts(with_center_at("58.5 50")) == [:disagrees]
}

test "a further reference may be in line with two others" {
  expect verdicts("known e 5 0\n{card}{slanted}click e 50 0") == [:agrees]
}

test "a wrong defining point shows in a check" {
  expect verdicts(with_center_at("50 50").replace("100 100", "130 90")) == [:disagrees]
}

test "a fifth shared landmark checks a chain" {
  (pixel, verdict) = each(("400 500", Verdict.agrees), ("400 400", Verdict.disagrees))
  text = "{card}{slanted}{shared_clicks}click i 250 0\n{detail}click i {pixel}"
  expect verdicts(text) == [verdict]
}

test "a reference that would be behind the camera disagrees" {
  expect verdicts("known e 0 -20\n{card}{slanted}click e 1000 200") == [:disagrees]
}

test "references a pixel from a line can't judge another" {
  expect verdicts(with_center_at("50 50").replace("100 100", "50 51")) == [:unbounded]
}

// The first photo puts e at (5, -9). That shows at (50, -900) in the second, whose span is 100
// pixels, so the limit is at -890. The last row is far past it, and still within the allowance.
test "a gap that's allowed agrees only up to a tenth of the span, in a chain too" {
  (row, verdict) =
    each(("-900", Verdict.agrees), ("-890", :agrees), ("-889.9", :too_far), ("-700", :too_far))
  expect verdicts("{card}{straight}click e 50 -90\n{slanted}click e 50 {row}") == [verdict]
}

type Zoom = Int where 1 <= it <= 5
type Miss = Int where -40 <= it <= 40

// The card's diagonal is 100 pixels times the zoom. e is so far from it that much is allowed.
test "an allowed gap agrees just up to a tenth of the span" (zoom: Zoom, dx: Miss, dy: Miss) {
  var text = "photo p\n"
  for (name, x, y) in [("a", 0, 0), ("b", 8, 0), ("c", 8, 6), ("d", 0, 6)] {
    text.add("known {name} {x} {y}\nclick {name} {10 * zoom * x} {10 * zoom * y}\n")
  }

  text.add("known e 40 30\nclick e {400 * zoom + dx} {300 * zoom + dy}\n")
  is_near = dx * dx + dy * dy <= 100 * zoom * zoom
  expect verdicts(text) == [if is_near { Verdict.agrees } else { :too_far }]
}

// The gap is within the allowance, though it's more than a tenth of this small card's span.
test "errors of one pixel that compound aren't a disagreement" {
  corners = "photo p\nclick a 0 -1\nclick b 99 1\nclick c 74 49\nclick d 25 51\n"
  expect verdicts("known e 20 0\n{card}{corners}click e 200 0") == [:too_far]
}

type Offset = Int where -1 <= it <= 1

test "clicks that are each within a pixel agree, up to a tenth of the span" (
  slips: [(Offset, Offset); 6],
) {
  var survey =
    parse("known e 20 0\nknown g 30 10\n{card}{slanted}click e 200 0\nclick g 175 50").survey
  for at, (dx, dy) in slips {
    survey.clicks[at].pixel = survey.clicks[at].pixel.shifted(dx, dy)
  }

  for check in checks_for(survey, lay_out(survey)) {
    square = check.squared_gap else panic("the reference is in view")
    is_near = square.times(Fraction.whole(100)).compare(check.squared_span) <= 0
    expect check.verdict() == if is_near { Verdict.agrees } else { :too_far }
  }
}
