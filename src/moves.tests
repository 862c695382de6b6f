import ./parser { parse }
import ./samples { card, straight }

test "a tie names the earlier click, in whichever order the moves are found" {
  survey = parse("{card}{straight}").survey
  (first, second) = (ClickId.at(survey.clicks, 0), ClickId.at(survey.clicks, 1))
  (early, late) = each(
    (Move.unbounded(first), Move.unbounded(second)),
    (:up_to(Fraction.whole(2), first), :up_to(Fraction.whole(2), second)),
  )

  expect larger(early, late) == early and larger(late, early) == early
}
