part of cutter

// Where the boundary before the one with this index ends.
spec fn end_before(boundaries: [Boundary], index: Int) -> Int {
  if 0 < index <= boundaries.size { boundaries[index - 1].end } else { 0 }
}

// A span goes on to the next boundary, or to the text's end after the last one.
proof fn reaches_next(lines: [u8], boundaries: [Boundary], index: Int, span: Span) {
  require are_boundaries(lines, boundaries, lines.size), 0 <= index <= boundaries.size
  require span.reaches(lines, end_before(boundaries, index))
  require span.station is none or is_break(lines, end_before(boundaries, index))
  claim span.reaches(
    lines,
    if index < boundaries.size { boundaries[index].start } else { lines.size },
  )
  claim if boundaries.get(index) is some(found) and found.kind is :odd_word {
    span.reaches_word(lines, found.start, found.end)
      and not words.is_five_digits(lines[found.start..found.end])
  }

  start = end_before(boundaries, index)
  end = if index < boundaries.size { boundaries[index].start } else { lines.size }
  prove index == 0 or is_boundary(lines, boundaries[index - 1])
  prove index == boundaries.size or is_boundary(lines, boundaries[index])
  prove start <= end
  words.between_boundaries(lines, start, end)
  if span.station is not none {
    prove start == end or not plain_scanner.starts_boundary(lines, start)
    cuts.add_groups(lines, span.start, start, end, span.bad_groups)
  }
}

// It also goes on through a group that touches the next station's name, if there is one.
proof fn reaches_past_group(lines: [u8], start: Int, end: Int, span: Span) {
  require span.reaches(lines, start)
  require start == end
    or (span.reaches_word(lines, start, end) and words.is_five_digits(lines[start..end]))
  claim span.reaches(lines, end)

  if start < end and span.station is not none {
    words.one_word(lines[start..end])
    cuts.add_groups(lines, span.start, start, end, span.bad_groups)
  }
}
