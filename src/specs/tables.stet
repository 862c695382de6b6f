// What the claims say that a report's rows show.
part of tables

pub spec fn shows_every_figure(
  tables: Tables,
  survey: Survey,
  layout: Layout,
  style: Style,
) -> Bool {
  style.shows_all(tables.ratios.rows, :ratio, survey, layout) and match tables.sizes {
    none => survey.scale is none
    some(sizes) => style.shows_all(sizes.points.rows, :place, survey, layout)
      and style.shows_all(sizes.scale.rows, :scale, survey, layout)
      and style.shows_all(sizes.bones.rows, :length, survey, layout)
      and style.shows_all(sizes.totals.rows, :total, survey, layout)
  }
}

// Some photo has a click on the landmark, on the slab's side of its horizon.
spec fn is_seen(survey: Survey, layout: Layout, landmark: LandmarkId) -> Bool {
  any frame in layout.frames {
    any id: ClickId {
      survey.photo_of(id) == Int(frame.photo)
        and survey.landmark_of(id) == Int(landmark)
        and frame.is_on_slab(survey, id)
    }
  }
}

// A known point is shown at its known position. Any other is measured just if it's seen.
pub spec fn shows_landmark(
  rows: [Row],
  survey: Survey,
  layout: Layout,
  style: Style,
  id: LandmarkId,
) -> Bool {
  opaque
  landmark = survey.landmarks.get(Int(id)) else return true
  any row in rows {
    row.first() == landmark.name and match landmark.known {
      some(position) => style.shows_value(row, :point(position))
      none => style.shows_value(row, none) != is_seen(survey, layout, id)
    }
  }
}

pub spec fn is_row_of(row: Row, survey: Survey, check: Check) -> Bool {
  opaque
  row is [name, gap, allowed, verdict]
    and name == survey.click_label(check.click)
    and verdict == check.verdict().text
    and match check.squared_gap {
      some(square) => square.value().root_rounds_to(gap, 2)
      none => gap == "out of view"
    }
    and match check.allowed {
      some(limit) => limit.value().rounds_to(allowed, 2)
      none => allowed == "-"
    }
}
