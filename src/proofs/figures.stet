part of figures

spec fn reaches_an_end(reach: Reach, ends: Ends) -> Bool {
  reach.has(:place(Int(ends.from))) or reach.has(:place(Int(ends.to)))
}

spec fn reaches_bone(reach: Reach, survey: Survey, id: BoneId) -> Bool {
  survey.bones.get(Int(id)) is some(bone) and reaches_an_end(reach, bone.ends)
}

spec fn reaches_scale(reach: Reach, survey: Survey) -> Bool {
  survey.scale is some(scale)
    and scale.measured is some(measured)
    and reaches_an_end(reach, measured.ends)
}

spec fn Figure.is_reached(self, survey: Survey, reach: Reach) -> Bool {
  match self {
    :place(landmark) => reach.has(:place(Int(landmark)))
    :gap(id) => id == reach.click
      or reach.has(:mapping(survey.photo_of(id)))
      or reach.has(:place(survey.landmark_of(id)))
    :scale => reaches_scale(reach, survey)
    :length(bone) => reaches_bone(reach, survey, bone) or reaches_scale(reach, survey)
    :total(id) => reaches_scale(reach, survey)
      or (survey.totals.get(Int(id)) is some(total)
        and any bone in total.bones { reaches_bone(reach, survey, bone) })
    :ratio(ratio) =>
      reaches_bone(reach, survey, ratio.above) or reaches_bone(reach, survey, ratio.below)
  }
}

proof fn value_is_kept(
  figure: Figure,
  survey: Survey,
  reach: Reach,
  a: State,
  b: State,
  value: Value?,
) {
  require not figure.is_reached(survey, reach),
    reach.confines(a, b),
    figure.has_value(survey, a, value)

  claim figure.has_value(survey, b, value)

  prove every at: Int { reach.has(:place(at)) or a.place(at) == b.place(at) }

  if figure is :gap(id) {
    prove a.agrees_on(b, :pixel(Int(id))) and a.agrees_on(b, :mapping(survey.photo_of(id)))
  }
}

proof fn unreached_figure_is_unchanged(figure: Figure, survey: Survey, reach: Reach) {
  claim figure.is_reached(survey, reach) or figure.ignores(survey, reach)

  if not figure.is_reached(survey, reach) {
    prove every a: State {
      every b: State {
        every value: Value? {
          if reach.confines(a, b) and figure.has_value(survey, a, value) {
            figure.has_value(survey, b, value)
          }
        }
      }
    } by {
      value_is_kept(figure, survey, reach, a, b, value)
    }
  }
}

spec fn are_equal(a: Rational?, b: Rational?) -> Bool {
  (some(p), some(q)) = (a, b) else return true
  p.equals(q)
}

proof fn equals_multiply(a: Rational?, b: Rational?, c: Rational?, d: Rational?) {
  require are_equal(a, b), are_equal(c, d)

  claim if (a, b, c, d) is (some(p), some(q), some(r), some(s)) {
    p.times(r).equals(q.times(s)) and p.over(r).equals(q.over(s))
  }
}

proof fn figures_are_equal(
  figure: Figure,
  survey: Survey,
  a: State,
  b: State,
  in_a: Value,
  in_b: Value,
) {
  require figure is not :gap(_),
    figure.has_value(survey, a, in_a),
    figure.has_value(survey, b, in_b)
  require every at, place in a.places {
    if place is some(point) { b.place(at) is some(other) and point.is_at(other) }
  }

  claim in_a.equals(in_b)

  prove every ends: Ends {
    are_equal(square_between(a.places, ends), square_between(b.places, ends))
  } by {
    (from, to) = (Int(ends.from), Int(ends.to))
    if (a.place(from), a.place(to), b.place(from), b.place(to))
        is (some(p), some(q), some(r), some(s)) {
      same_places_are_as_far_apart(p, q, r, s)
    }
  }

  prove every bone: BoneId {
    are_equal(square_of_bone(survey, a.places, bone), square_of_bone(survey, b.places, bone))
  }

  prove every bone: BoneId {
    are_equal(square_of_length(survey, a.places, bone), square_of_length(survey, b.places, bone))
  } by {
    equals_multiply(
      square_of_bone(survey, a.places, bone),
      square_of_bone(survey, b.places, bone),
      square_of_scale(survey, a.places),
      square_of_scale(survey, b.places),
    )
  }

  if figure is :total(id)
      and survey.totals.get(Int(id)) is some(total)
      and sum_of_bones(survey, a.places, total.bones) is some(p)
      and sum_of_bones(survey, b.places, total.bones) is some(q) {
    prove every at, bone in total.bones { p.squares[at].equals(q.squares[at]) }
  }

  if figure is :ratio(ratio) {
    prove are_equal(
      square_of_ratio(survey, a.places, ratio),
      square_of_ratio(survey, b.places, ratio),
    )
  }
}

spec fn term_of(survey: Survey, places: [Point?], bone: BoneId) -> Rational {
  square_of_length(survey, places, bone) else Rational { above: 0, below: 1 }
}

pub proof fn order_keeps_equal_terms(
  survey: Survey,
  from: State,
  to: State,
  bones: [BoneId],
  reordered: [BoneId],
) {
  require is_permutation(bones, reordered)

  claim if sum_of_bones(survey, from.places, bones) is some(a)
      and sum_of_bones(survey, to.places, bones) is some(b)
      and sum_of_bones(survey, from.places, reordered) is some(c)
      and sum_of_bones(survey, to.places, reordered) is some(d) {
    a.has_the_terms_of(b) == c.has_the_terms_of(d)
  }

  permutation_has_same_items(bones, reordered)
}
