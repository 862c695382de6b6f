// Chooses the four references that define a photo.
part proofs/four

import ./fraction { Fraction, Rational }
import ./mapping {
  Mapping, area_without, can_solve, could_be_seen, least_area, smallest_triangle, solve,
  what_is_seen_has_area,
}
import ./places { Places, pixels_of, places_of, quad_in_photo, quad_on_slab }
import ./plan { mapping_for }
import ./point { doubled_area }
import ./step { solution }
import ./survey { ClickId, PhotoId, Survey }

const candidates_per_group = 12

// A click on a landmark that has a place. For a known point, `placed_by` is none.
pub data Reference { click: ClickId, placed_by: PhotoId? }

// A reference that may be one of the four. The groups are numbered in order.
pub data Candidate { click: ClickId, group: Int }

// Four positions in a list of candidates.
pub data Four { a: Size, b: Size, c: Size, d: Size } where a < b < c < d

pub const first_four = Four { a: 0, b: 1, c: 2, d: 3 }

// What fours are compared by: the last group that one needs, and its smallest triangle.
type Rank { four: Four, group: Int, area: Fraction }
pub spec data Standing { four: Four, group: Int, area: Rational }

pub spec fn Four.corners(self, candidates: [Candidate]) -> [ClickId; 4]? {
  if @d >= candidates.size { return none }
  [candidates[@a].click, candidates[@b].click, candidates[@c].click, candidates[@d].click]
}

pub spec fn Four.can_be_used(
  self,
  survey: Survey,
  places: Places,
  candidates: [Candidate],
) -> Bool {
  opaque
  @corners(candidates) is some(corners)
    and quad_in_photo(survey, corners) is some(in_photo)
    and quad_on_slab(survey, places, corners) is some(on_slab)
    and could_be_seen(in_photo, on_slab)
}

pub spec fn Four.standing(self, survey: Survey, candidates: [Candidate]) -> Standing? {
  opaque

  claim if result is some(own) {
    own.four == self
      and own.area.below > 0
      and @d < candidates.size
      and own.group == candidates[@d].group
  }

  quad = try quad_in_photo(survey, try @corners(candidates))
  Standing { four: self, group: candidates[@d].group, area: least_area(quad) }
}

// Fewer groups win, then a larger area, and then earlier members.
pub spec fn Standing.beats(self, other: Standing) -> Bool {
  if @group != other.group { return @group < other.group }
  if not @area.equals(other.area) { return other.area.is_at_most(@area) }
  (own, theirs) = (@four, other.four)
  if own.a != theirs.a { return own.a < theirs.a }
  if own.b != theirs.b { return own.b < theirs.b }
  if own.c != theirs.c { return own.c < theirs.c }
  own.d < theirs.d
}

pub spec fn Four.is_better(self, other: Four, survey: Survey, candidates: [Candidate]) -> Bool {
  opaque
  @standing(survey, candidates) is some(own)
    and other.standing(survey, candidates) is some(theirs)
    and own.beats(theirs)
}

pub spec fn Four.is_best(self, survey: Survey, places: Places, candidates: [Candidate]) -> Bool {
  opaque
  @can_be_used(survey, places, candidates) and @is_unbeaten(survey, places, candidates)
}

pub spec fn Four.is_unbeaten(
  self,
  survey: Survey,
  places: Places,
  candidates: [Candidate],
) -> Bool {
  every other: Four {
    if other.can_be_used(survey, places, candidates) {
      not other.is_better(self, survey, candidates)
    }
  }
}

// The list has each four that beats this one and has no three on a line in the photo.
pub spec fn Four.has_rivals(self, rivals: [Four], survey: Survey, candidates: [Candidate]) -> Bool {
  opaque
  every other: Four {
    if other.is_better(self, survey, candidates)
        and other.standing(survey, candidates) is some(own)
        and own.area.above > 0 {
      rivals.has(other)
    }
  }
}

// Known points come first, since they carry no error from another photo. Then come those of the
// photo that placed the most. If all four corners are from one photo, its digits cancel and the
// fractions grow by a little. If they're from two, the fractions get several times longer, which
// a mosaic of a few dozen photos can't afford.
pub fn in_groups(references: [Reference]) -> List<Reference> {
  claim is_permutation(result, references)

  var shared = Map<PhotoId, Int>()
  for reference in references {
    if reference.placed_by is some(photo) { shared.increment(photo) }
  }

  references.sorted_by(reference => match reference.placed_by {
    none => (0, 0, 0)
    some(photo) => (1, -shared[photo], Int(photo))
  })
}

pub fn candidates_among(grouped: [Reference]) -> List<Candidate> {
  claim every candidate in result {
    any reference in grouped { reference.click == candidate.click }
  }

  var candidates = List<Candidate>(), group = 0, start = 0
  for at, reference in grouped {
    if reference.placed_by != grouped[start].placed_by {
      group += 1
      start = at
    }

    if at - start < candidates_per_group {
      candidates.push(Candidate { click: reference.click, group })
    }
  }

  candidates
}

pub fn Four.clicks(self, candidates: [Candidate]) -> [ClickId; 4] {
  claim @corners(candidates) == result

  [candidates[@a].click, candidates[@b].click, candidates[@c].click, candidates[@d].click]
}

// Fails with what's wrong with the four, if it isn't usable.
pub fn Four.mapping(self, survey: Survey, places: Places, candidates: [Candidate]) -> Mapping {
  claim if succeeds {
    @corners(candidates) is some(corners) and mapping_for(survey, places, corners) == result
  }

  corners = @clicks(candidates)
  (in_photo, on_slab) = (pixels_of(survey, corners), places_of(survey, places, corners))
  mapping = solve(in_photo, on_slab)
  prove quad_in_photo(survey, corners) == in_photo
    and quad_on_slab(survey, places, corners) == on_slab
  prove solution(in_photo, on_slab) == mapping
  mapping
}

// Returns none if no four is usable.
pub fn best_four(survey: Survey, places: Places, candidates: [Candidate]) -> Four? {
  claim if result is some(four) {
    four.is_best(survey, places, candidates)
  } else {
    every four: Four { not four.can_be_used(survey, places, candidates) }
  }

  var best: Rank? = none
  for last in 0..candidates.size {
    invariant if best is some(bar) {
      bar.is_true(survey, candidates) and bar.four.can_be_used(survey, places, candidates)
    }

    invariant every four: Four {
      if four.d < last and four.can_be_used(survey, places, candidates) {
        not four.challenges(survey, candidates, best)
      }
    }

    spec earlier = best
    fours = challengers(survey, candidates, last, best)
    for done, four in fours {
      invariant if best is some(bar) {
        bar.is_true(survey, candidates) and bar.four.can_be_used(survey, places, candidates)
      }

      invariant every other: Four {
        if other.challenges(survey, candidates, best) {
          other.challenges(survey, candidates, earlier)
        }
      }

      invariant every other in fours[..done] {
        not (other.challenges(survey, candidates, best)
          and other.can_be_used(survey, places, candidates))
      }

      rank = four.rank(survey, candidates)
      if rank.beats(best) and four.is_usable(survey, places, candidates) {
        proof bar_is_raised(survey, candidates, best, rank)
        best = rank
      }
    }
  }

  proof if best is some(bar) {
    unchallenged_is_best(bar, survey, places, candidates)
  } else {
    prove every four: Four { not four.can_be_used(survey, places, candidates) } by {
      if four.can_be_used(survey, places, candidates) {
        usable_fours_have_area(four, survey, places, candidates)
      }
    }
  }

  best?.four
}

// Returns the fours that beat this one, but for some that can't be usable.
pub fn rivals_of(survey: Survey, candidates: [Candidate], four: Four) -> List<Four> {
  claim four.has_rivals(result, survey, candidates)

  bar = four.rank(survey, candidates)
  var rivals = List<Four>()
  for last in 0..candidates.size {
    invariant every other: Four {
      if other.d < last and other.challenges(survey, candidates, bar) { rivals.has(other) }
    }

    rivals.append(challengers(survey, candidates, last, bar))
  }

  rivals
}

pub fn Four.is_usable(self, survey: Survey, places: Places, candidates: [Candidate]) -> Bool {
  claim result == @can_be_used(survey, places, candidates)

  corners = @clicks(candidates)
  can_solve(pixels_of(survey, corners), places_of(survey, places, corners))
}

// Returns the fours that end with candidate `d` and beat `best`, but for some that can't be usable.
// It looks only at the pixels, whose numbers are short.
fn challengers(survey: Survey, candidates: [Candidate], d: Size, best: Rank?) -> List<Four> {
  claim every four: Four {
    if four.d == d and four.challenges(survey, candidates, best) { result.has(four) }
  }

  var found = List<Four>()
  if best is some(bar) and bar.group < candidates[d].group { return found }
  for c in 0..d {
    invariant every four: Four {
      if four.d == d and four.c < c and four.challenges(survey, candidates, best) {
        found.has(four)
      }
    }

    for b in 0..c {
      invariant every four: Four {
        if four.d == d
            and (four.c < c or (four.c == c and four.b < b))
            and four.challenges(survey, candidates, best) {
          found.has(four)
        }
      }

      if b > 0 and may_challenge(survey, candidates, b, c, d, best) {
        fours = List.filled_by(b, a => Four { a, b, c, d })
        prove every four: Four {
          if four.b == b and four.c == c and four.d == d { fours[four.a] == four }
        }

        found.append(fours.filter(four => four.is_challenger(survey, candidates, best)))
      }
    }
  }

  found
}

fn Four.is_challenger(self, survey: Survey, candidates: [Candidate], best: Rank?) -> Bool {
  claim if @challenges(survey, candidates, best) { result }

  rank = @rank(survey, candidates)
  not rank.area.is_zero() and rank.beats(best)
}

// Most fours are ruled out by the triangle of their last three members.
fn may_challenge(
  survey: Survey,
  candidates: [Candidate],
  b: Size,
  c: Size,
  d: Size,
  best: Rank?,
) -> Bool {
  claim every four: Four {
    if four.b == b and four.c == c and four.d == d and four.challenges(survey, candidates, best) {
      result
    }
  }

  area = doubled_area(
    survey.clicks[candidates[d].click].pixel,
    survey.clicks[candidates[b].click].pixel,
    survey.clicks[candidates[c].click].pixel,
  )

  prove every four: Four {
    if four.b == b and four.c == c and four.d == d and four.challenges(survey, candidates, best) {
      area.value().above > 0
        and if best is some(bar) {
          candidates[d].group < bar.group or bar.area.value().is_at_most(area.value())
        }
    }
  } by {
    last_three_bound_it(four, survey, candidates, best, area.value())
  }

  if area.is_zero() { return false }
  bar = best else return true
  candidates[d].group < bar.group or area.compare(bar.area) >= 0
}

fn Four.rank(self, survey: Survey, candidates: [Candidate]) -> Rank {
  claim result.four == self and result.is_true(survey, candidates)

  area = smallest_triangle(pixels_of(survey, @clicks(candidates)))
  Rank { four: self, group: candidates[@d].group, area }
}

fn Rank.beats(self, best: Rank?) -> Bool {
  claim result == if best is some(bar) { @standing().beats(bar.standing()) } else { true }

  other = best else return true
  if @group != other.group { return @group < other.group }
  order = @area.compare(other.area)
  order > 0 or (order == 0 and @four.comes_before(other.four))
}

fn Four.comes_before(self, other: Four) -> Bool {
  (@a, @b, @c, @d) < (other.a, other.b, other.c, other.d)
}
