// Chooses the four references that define a photo.
import ./chain { Places, pixels_of, places_of }
import ./fraction { Fraction }
import ./mapping { can_solve, smallest_triangle }
import ./point { doubled_area }
import ./survey { ClickId, PhotoId, Survey }

const candidates_per_group = 12

// A click on a landmark that has a place. For a known point, `placed_by` is none.
pub data Reference { click: ClickId, placed_by: PhotoId? }

// A reference that may be one of the four. The groups are numbered in order.
pub data Candidate { click: ClickId, group: Int }

// Four positions in a list of candidates.
pub data Four { a: Size, b: Size, c: Size, d: Size } where a < b < c < d

pub const first_four = Four { a: 0, b: 1, c: 2, d: 3 }

// What fours are compared by: the last group that one needs, and its smallest triangle.
type Rank { four: Four, group: Int, area: Fraction }

// Known points come first, since they carry no error from another photo. Then come those of the
// photo that placed the most. If all four corners are from one photo, its digits cancel and the
// fractions grow by a little. If they're from two, the fractions get several times longer, which
// a mosaic of a few dozen photos can't afford.
pub fn in_groups(references: [Reference]) -> List<Reference> {
  claim is_permutation(result, references)

  var shared = Map<PhotoId, Int>()
  for reference in references {
    if reference.placed_by is some(photo) { shared.increment(photo) }
  }

  references.sorted_by(reference => match reference.placed_by {
    none => (0, 0, 0)
    some(photo) => (1, -shared[photo], Int(photo))
  })
}

pub fn candidates_among(grouped: [Reference]) -> List<Candidate> {
  var candidates = List<Candidate>(), group = 0, start = 0
  for at, reference in grouped {
    if reference.placed_by != grouped[start].placed_by {
      group += 1
      start = at
    }

    if at - start < candidates_per_group {
      candidates.push(Candidate { click: reference.click, group })
    }
  }

  candidates
}

pub fn Four.clicks(self, candidates: [Candidate]) -> [ClickId; 4] {
  [candidates[@a].click, candidates[@b].click, candidates[@c].click, candidates[@d].click]
}

// Returns none if no four is usable.
pub fn best_four(survey: Survey, places: Places, candidates: [Candidate]) -> Four? {
  var best: Rank? = none
  for last in 0..candidates.size {
    for rank in challengers(survey, candidates, last, best) {
      if rank.beats(best) and rank.four.is_usable(survey, places, candidates) { best = rank }
    }
  }

  best?.four
}

// Returns the fours that beat this one, but for some that can't be usable.
pub fn rivals_of(survey: Survey, candidates: [Candidate], four: Four) -> List<Four> {
  bar = four.rank(survey, candidates)
  var rivals = List<Four>()
  for last in 0..candidates.size {
    for rank in challengers(survey, candidates, last, bar) { rivals.push(rank.four) }
  }

  rivals
}

pub fn Four.is_usable(self, survey: Survey, places: Places, candidates: [Candidate]) -> Bool {
  corners = @clicks(candidates)
  can_solve(pixels_of(survey, corners), places_of(survey, places, corners))
}

// Returns the fours that end with candidate `d` and beat `best`, but for some that can't be usable.
// It looks only at the pixels, whose numbers are short.
fn challengers(survey: Survey, candidates: [Candidate], d: Size, best: Rank?) -> List<Rank> {
  var found = List<Rank>()
  if best is some(bar) and bar.group < candidates[d].group { return found }
  for c in 0..d {
    for b in 1..c {
      if not may_challenge(survey, candidates, b, c, d, best) { continue }
      for a in 0..b {
        rank = Four { a, b, c, d }.rank(survey, candidates)
        if rank.beats(best) { found.push(rank) }
      }
    }
  }

  found
}

// Most fours are ruled out by the triangle of their last three members.
fn may_challenge(
  survey: Survey,
  candidates: [Candidate],
  b: Size,
  c: Size,
  d: Size,
  best: Rank?,
) -> Bool {
  area = doubled_area(
    survey.clicks[candidates[b].click].pixel,
    survey.clicks[candidates[c].click].pixel,
    survey.clicks[candidates[d].click].pixel,
  )

  if area.is_zero() { return false }
  bar = best else return true
  candidates[d].group < bar.group or area.compare(bar.area) >= 0
}

fn Four.rank(self, survey: Survey, candidates: [Candidate]) -> Rank {
  area = smallest_triangle(pixels_of(survey, @clicks(candidates)))
  Rank { four: self, group: candidates[@d].group, area }
}

fn Rank.beats(self, best: Rank?) -> Bool {
  other = best else return true
  if @group != other.group { return @group < other.group }
  order = @area.compare(other.area)
  order > 0 or (order == 0 and @four.comes_before(other.four))
}

fn Four.comes_before(self, other: Four) -> Bool {
  (@a, @b, @c, @d) < (other.a, other.b, other.c, other.d)
}
