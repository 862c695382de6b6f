// Says why a photo can't be solved, in words for the user.
import ./mapping { Corner, Refusal }
import ./places { Places, place_of, references }
import ./survey { ClickId, PhotoId, Problem, Survey }

pub fn too_few_references(survey: Survey, places: Places, waiting: [PhotoId]) -> Problem {
  // It's only called if none of the photos that are left has four references.
  proved require every id in waiting {
    survey.photos.get(Int(id)) is some(left)
      and left.clicks.count(click => place_of(survey, places, click) is not none) < 4
  }

  photo = waiting[0]
  found = references(survey, places, photo)
  has = if found.is_empty() { "none" } else { "only {survey.names_clicked(found)}" }
  problem_with(
    survey,
    photo,
    "it needs 4 points that are known or placed by another photo, and has {has}",
  )
}

pub fn refused(survey: Survey, photo: PhotoId, corners: [ClickId; 4], refusal: Refusal) -> Problem {
  problem_with(survey, photo, match refusal {
    :clicks_in_line(apart) => "{names_but(survey, corners, apart)} are on one line in the photo"
    :places_in_line(apart) => "{names_but(survey, corners, apart)} are on one line on the slab"
    :folded =>
      "no camera could see {survey.names_clicked(corners)} like this; are two of them swapped?"
  })
}

fn names_but(survey: Survey, corners: [ClickId; 4], apart: Corner) -> Text {
  survey.names_clicked(corners.filter(id => id != corners[apart]))
}

fn problem_with(survey: Survey, id: PhotoId, message: Str) -> Problem {
  photo = survey.photos[id]
  Problem { line: photo.line, message: "photo {photo.name}: {message}" }
}
