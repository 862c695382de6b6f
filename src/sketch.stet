// What a drawing shows, and where each part of it lies on the slab.
part proofs/sketch

import ./chain { Layout }
import ./mapping { Mapping }
import ./point { Point }
import ./survey { Bone, LandmarkId, Survey, Trace }

pub data Sketch { pieces: List<Piece>, bones: List<Segment>, points: List<Mark> }

// An unbroken part of the trace with this name, from its pixel at `start`.
pub data Piece { name: Text, start: Size, places: List<Point> }
pub data Segment { name: Text, from: Point, to: Point }
pub data Mark { name: Text, place: Point }

// The places are where two or more pixels in a row land, all on the slab's side of the horizon. So
// no line of it skips a pixel.
pub spec fn Piece.is_part_of(self, trace: Trace, mapping: Mapping) -> Bool {
  opaque
  @name == trace.name and @places.size >= 2 and every at, place in @places {
    trace.pixels.get(@start + at) is some(pixel) and mapping.takes(pixel, place)
  }
}

// Each two pixels in a row that are both on the slab are joined in some piece.
pub spec fn cover(pieces: [Piece], trace: Trace, mapping: Mapping) -> Bool {
  opaque
  every at in 1..trace.pixels.size {
    if mapping.side(trace.pixels[at - 1]) > 0 and mapping.side(trace.pixels[at]) > 0 {
      any piece in pieces {
        piece.is_part_of(trace, mapping) and piece.start < at < piece.start + piece.places.size
      }
    }
  }
}

pub spec fn are_the_traces(pieces: [Piece], layout: Layout, traces: [Trace]) -> Bool {
  opaque
  (every piece in pieces {
    any trace in traces {
      layout.mapping(trace.photo) is some(mapping) and piece.is_part_of(trace, mapping)
    }
  })
    and every trace in traces {
      layout.mapping(trace.photo) is some(mapping) and cover(pieces, trace, mapping)
    }
}

pub spec fn Mark.is_of(self, survey: Survey, layout: Layout, at: Int) -> Bool {
  survey.landmarks.get(at) is some(landmark)
    and landmark.name == @name
    and layout.places.items.get(at) is some(some(place))
    and place == @place
}

// They're just the landmarks that have places, and each is at its own.
pub spec fn are_the_points(points: [Mark], survey: Survey, layout: Layout) -> Bool {
  opaque
  every mark: Mark {
    points.has(mark) == any at in 0..survey.landmarks.size { mark.is_of(survey, layout, at) }
  }
}

pub spec fn Segment.is_of(self, bone: Bone, layout: Layout) -> Bool {
  @name == bone.name
    and layout.places.items.get(Int(bone.ends.from)) is some(some(from))
    and from == @from
    and layout.places.items.get(Int(bone.ends.to)) is some(some(to))
    and to == @to
}

pub spec fn are_the_bones(bones: [Segment], survey: Survey, layout: Layout) -> Bool {
  opaque
  every segment: Segment {
    bones.has(segment) == any bone in survey.bones { segment.is_of(bone, layout) }
  }
}

pub spec fn Sketch.is_true_of(self, survey: Survey, layout: Layout, traces: [Trace]) -> Bool {
  are_the_traces(@pieces, layout, traces)
    and are_the_bones(@bones, survey, layout)
    and are_the_points(@points, survey, layout)
}

pub fn Sketch.new(survey: Survey, layout: Layout, traces: [Trace]) -> Sketch {
  claim result.is_true_of(survey, layout, traces)

  var pieces = List<Piece>()
  for done, trace in traces {
    // The pieces so far are just those of the traces so far.
    invariant are_the_traces(pieces, layout, traces[..done])

    more = pieces_of(trace, layout.mapping_of(trace.photo))
    proof one_more_trace(pieces, more, layout, traces[..done], trace)
    pieces.append(more)
  }

  Sketch { pieces, bones: bones_of(survey, layout), points: points_of(survey, layout) }
}

// Returns every place that's drawn. A bone's ends are among the points.
pub fn Sketch.places(self) -> List<Point> {
  @points.map(mark => mark.place) + @pieces.flat_map(piece => piece.places)
}

// Returns each name that's written, and where.
pub fn Sketch.labels(self) -> List<Mark> {
  @points + @bones.map(bone => Mark { name: bone.name, place: bone.from.halfway_to(bone.to) })
}

// Flattens the trace, and breaks it at each pixel that's on or beyond the horizon.
fn pieces_of(trace: Trace, mapping: Mapping) -> List<Piece> {
  claim every piece in result { piece.is_part_of(trace, mapping) }
  claim cover(result, trace, mapping)

  var pieces = List<Piece>(), open = Piece { name: trace.name, start: 0, places: [] }
  for at, pixel in trace.pixels {
    invariant open.name == trace.name and open.start + open.places.size == at
    invariant every k, place in open.places { mapping.takes(trace.pixels[open.start + k], place) }
    invariant open.start == 0 or mapping.side(trace.pixels[open.start - 1]) <= 0
    invariant every piece in pieces { piece.is_part_of(trace, mapping) }
    invariant every k in 1..open.start {
      if mapping.side(trace.pixels[k - 1]) > 0 and mapping.side(trace.pixels[k]) > 0 {
        any piece in pieces { piece.start < k < piece.start + piece.places.size }
      }
    }

    if mapping.apply(pixel) is some(place) {
      open.places.push(place)
    } else {
      if open.places.size >= 2 { pieces.push(open) }
      open = Piece { name: trace.name, start: at + 1, places: [] }
    }
  }

  if open.places.size >= 2 { pieces.push(open) }
  pieces
}

fn bones_of(survey: Survey, layout: Layout) -> List<Segment> {
  claim are_the_bones(result, survey, layout)

  var bones = List<Segment>()
  for bone in survey.bones {
    if layout.places[bone.ends.from] is some(from) and layout.places[bone.ends.to] is some(to) {
      bones.push(Segment { name: bone.name, from, to })
    }
  }

  bones
}

fn points_of(survey: Survey, layout: Layout) -> List<Mark> {
  claim are_the_points(result, survey, layout)

  var points = List<Mark>()
  for id: LandmarkId, landmark in survey.landmarks {
    if layout.places[id] is some(place) { points.push(Mark { name: landmark.name, place }) }
  }

  points
}
