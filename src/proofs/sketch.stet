part of sketch

proof fn one_more_trace(
  pieces: [Piece],
  more: [Piece],
  layout: Layout,
  done: [Trace],
  trace: Trace,
) {
  require are_the_traces(pieces, layout, done)
  require layout.mapping(trace.photo) is some(mapping)
    and cover(more, trace, mapping)
    and every piece in more { piece.is_part_of(trace, mapping) }

  claim are_the_traces(pieces + more, layout, done + [trace])

  prove every each in done + [trace] {
    layout.mapping(each.photo) is some(mapping) and cover(pieces + more, each, mapping)
  } by {
    if layout.mapping(each.photo) is some(mapping) { either_covers(pieces, more, each, mapping) }
  }
}

proof fn either_covers(a: [Piece], b: [Piece], trace: Trace, mapping: Mapping) {
  require cover(a, trace, mapping) or cover(b, trace, mapping)

  claim cover(a + b, trace, mapping)
}
