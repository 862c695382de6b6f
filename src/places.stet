// Looks up where clicks are in their photos, and where their landmarks are on the slab.
import ./mapping { Quad }
import ./point { Point }
import ./survey { ClickId, LandmarkId, PhotoId, Survey }

// Where each landmark is on the slab, if anything has placed it.
pub type Places = SideTable<LandmarkId, Point?>

pub spec fn place_of(survey: Survey, places: Places, id: ClickId) -> Point? {
  try places.items.get(survey.landmark_of(id))
}

pub spec fn quad_on_slab(survey: Survey, places: Places, corners: [ClickId; 4]) -> Quad? {
  [
    try place_of(survey, places, corners[0]),
    try place_of(survey, places, corners[1]),
    try place_of(survey, places, corners[2]),
    try place_of(survey, places, corners[3]),
  ]
}

pub spec fn quad_in_photo(survey: Survey, corners: [ClickId; 4]) -> Quad? {
  [
    (try survey.clicks.get(Int(corners[0]))).pixel,
    (try survey.clicks.get(Int(corners[1]))).pixel,
    (try survey.clicks.get(Int(corners[2]))).pixel,
    (try survey.clicks.get(Int(corners[3]))).pixel,
  ]
}

// Returns the photo's clicks on landmarks that have a place.
pub fn references(survey: Survey, places: Places, photo: PhotoId) -> List<ClickId> {
  claim survey.photos.get(Int(photo)) is some(taken) and every id: ClickId {
    result.has(id) == (taken.clicks.has(id) and place_of(survey, places, id) is not none)
  }

  claim result.size
    == survey.photos[photo].clicks.count(id => place_of(survey, places, id) is not none)

  survey.photos[photo].clicks.filter(id => places[survey.clicks[id].landmark] is not none)
}

pub fn pixels_of(survey: Survey, corners: [ClickId; 4]) -> Quad {
  claim every at in 0..4 {
    survey.clicks.get(Int(corners[at])) is some(click) and result[at] == click.pixel
  }

  [a, b, c, d] = corners
  [survey.clicks[a].pixel, survey.clicks[b].pixel, survey.clicks[c].pixel, survey.clicks[d].pixel]
}

pub fn places_of(survey: Survey, places: Places, corners: [ClickId; 4]) -> Quad {
  claim every at in 0..4 {
    survey.clicks.get(Int(corners[at])) is some(click)
      and places.items.get(Int(click.landmark)) is some(some(place))
      and result[at] == place
  }

  [a, b, c, d] = corners
  [
    place_clicked(survey, places, a),
    place_clicked(survey, places, b),
    place_clicked(survey, places, c),
    place_clicked(survey, places, d),
  ]
}

fn place_clicked(survey: Survey, places: Places, reference: ClickId) -> Point {
  places[survey.clicks[reference].landmark] else panic("a reference has a place")
}
