// What solving a survey gives: a frame for each photo, and a place for each landmark that has one.
part of chain

// A solved photo. Each of its clicks is in just one of `corners`, `checks`, `measured` and
// `missed`. A further reference is in `checks` even if it's clicked beyond the horizon.
pub data Frame {
  photo: PhotoId,
  mapping: Mapping,
  candidates: List<Candidate>,
  four: Four,                    // Where the corners are among the candidates.
  corners: [ClickId; 4],         // The references that define the mapping.
  checks: List<ClickId>,         // Any further references.
  measured: List<ClickId> = [],  // The clicks that placed a landmark.
  missed: List<ClickId> = [],    // Those that would have, but for the horizon.
}

// The frames and steps are in the order they were solved, so each depends only on earlier ones.
pub data Layout {
  frames: List<Frame>,
  steps: List<Step>,
  places: Places,
  placed_by: SideTable<LandmarkId, PhotoId?>,  // None for a known landmark.
  // The clicks that the horizon kept from placing it.
  missed: SideTable<LandmarkId, List<ClickId>>,
}

pub fn Layout.frame_of(self, photo: PhotoId) -> read Frame {
  @frames.first_where(frame => frame.photo == photo) else panic("every photo is solved")
}

pub fn Layout.mapping_of(self, photo: PhotoId) -> Mapping {
  claim @mapping(photo) == result

  @frame_of(photo).mapping
}
