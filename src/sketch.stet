// What a drawing shows, and where each part of it lies on the slab.
import ./chain { Layout }
import ./mapping { Mapping }
import ./point { Point }
import ./survey { Bone, LandmarkId, Span, Survey, Trace }

pub data Sketch { pieces: List<Piece>, bones: List<Segment>, points: List<Mark> }

// An unbroken part of the trace with this name, from its pixel at `start`.
pub data Piece { name: Text, start: Size, places: List<Point> }
pub data Segment { name: Text, from: Point, to: Point }
pub data Mark { name: Text, place: Point }

pub fn Sketch.new(survey: Survey, layout: Layout, traces: [Trace]) -> Sketch {
  var points = List<Mark>()
  for id: LandmarkId, landmark in survey.landmarks {
    if layout.places[id] is some(place) { points.push(Mark { name: landmark.name, place }) }
  }

  Sketch {
    pieces: traces.flat_map(trace => pieces_of(trace, layout.mapping_of(trace.photo))),
    bones: survey.bones.filter_map(bone => segment_of(bone, layout)),
    points,
  }
}

// Returns every place that's drawn. A bone's ends are among the points.
pub fn Sketch.places(self) -> List<Point> {
  @points.map(mark => mark.place) + @pieces.flat_map(piece => piece.places)
}

// Returns each name that's written, and where.
pub fn Sketch.labels(self) -> List<Mark> {
  @points + @bones.map(bone => Mark { name: bone.name, place: bone.from.halfway_to(bone.to) })
}

// Flattens the trace, and breaks it at each pixel that's on or beyond the horizon.
fn pieces_of(trace: Trace, mapping: Mapping) -> List<Piece> {
  var pieces = List<Piece>(), open = Piece { name: trace.name, start: 0, places: [] }
  for at, pixel in trace.pixels {
    if mapping.apply(pixel) is some(place) {
      open.places.push(place)
    } else {
      if open.places.size >= 2 { pieces.push(open) }
      open = Piece { name: trace.name, start: at + 1, places: [] }
    }
  }

  if open.places.size >= 2 { pieces.push(open) }
  pieces
}

fn segment_of(bone: Bone, layout: Layout) -> Segment? {
  Span { from, to } = bone.span
  Segment { name: bone.name, from: try layout.places[from], to: try layout.places[to] }
}
