part of tables

proof fn placed_just_if_seen(survey: Survey, layout: Layout, id: LandmarkId) {
  require layout.is_exact(survey), layout.invents_nothing(survey)
  require every frame in layout.frames {
    frame.has_its_own_clicks(survey) and frame.places_all_it_can(survey, layout.places)
  }

  require survey.landmarks.get(Int(id)) is some(landmark) and landmark.known is none

  claim is_seen(survey, layout, id) == (layout.places.items.get(Int(id)) is some(some(_)))

  prove every frame in layout.frames {
    every click in frame.measured {
      survey.photo_of(click) == Int(frame.photo) and frame.is_on_slab(survey, click)
    }
  }
}

pub proof fn landmark_is_shown(
  rows: [Row],
  survey: Survey,
  layout: Layout,
  style: Style,
  id: LandmarkId,
) {
  require layout.is_exact(survey), layout.keeps_known(survey), layout.invents_nothing(survey)
  require every frame in layout.frames {
    frame.has_its_own_clicks(survey) and frame.places_all_it_can(survey, layout.places)
  }

  require survey.scale is not none, style.shows_all(rows, :place, survey, layout)

  claim shows_landmark(rows, survey, layout, style, id)

  if survey.landmarks.get(Int(id)) is some(landmark) {
    figure = Figure.place(id)
    prove any row in rows { style.shows_figure(row, figure, survey, layout) }

    if landmark.known is none { placed_just_if_seen(survey, layout, id) }
  }
}
