part of cutter

// Whether the span is right about what has been read of it, which is up to `lines[end]`.
spec fn Span.reaches(self, lines: [u8], end: Int) -> Bool {
  @start <= end <= lines.size and match @station {
    some(station) => follows_name(lines, @start, station, @resumes)
      and is_one_report(lines, @start, end, @bad_groups)
    none => every at in @start..end { not is_mark_at(lines, at) }
  }
}

// Whether it reaches `lines[start..end]`, which is a word or the start of one.
spec fn Span.reaches_word(self, lines: [u8], start: Int, end: Int) -> Bool {
  @reaches(lines, start)
    and start < end <= lines.size
    and (every at in start..end { not is_break(lines, at) })
    and (@station is none or (@start < start and is_blank(lines[start - 1])))
}

// Whether its pieces are rightly cut, and any heading that it has open is the one at `lines[at]`.
spec fn Cutter.has_read(self, lines: [u8], first: Heading?, at: Int) -> Bool {
  are_cut_from(lines, first, @events)
    and if @open is some(open) { is_open_at(lines, first, at, open) }
}

// Whether it's still right at `lines[end]`, if `before` was right at `lines[start]`.
spec fn Cutter.goes_on_from(self, before: Cutter, lines: [u8], start: Int, end: Int) -> Bool {
  @offset == before.offset and before.events.is_prefix_of(@events) and every first: Heading? {
    if before.has_read(lines, first, start) { @has_read(lines, first, end) }
  }
}

spec fn Cutter.adds_no_piece_to(self, before: Cutter) -> Bool {
  @offset == before.offset
    and before.events.is_prefix_of(@events)
    and every event in @events[before.events.size..] { event is not :piece(_) }
}

// Where the boundary before the one with this index ends.
spec fn end_before(boundaries: [Boundary], index: Int) -> Int {
  if 0 < index <= boundaries.size { boundaries[index - 1].end } else { 0 }
}

// A span goes on to the next boundary, or to the text's end after the last one.
proof fn reaches_next(lines: [u8], boundaries: [Boundary], index: Int, span: Span) {
  require are_boundaries(lines, boundaries, lines.size), 0 <= index <= boundaries.size
  require span.reaches(lines, end_before(boundaries, index))
  require span.station is none or is_break(lines, end_before(boundaries, index))
  claim span.reaches(
    lines,
    if index < boundaries.size { boundaries[index].start } else { lines.size },
  )
  claim if boundaries.get(index) is some(found) and found.kind is :odd_word {
    span.reaches_word(lines, found.start, found.end)
      and not words.is_five_digits(lines[found.start..found.end])
  }

  start = end_before(boundaries, index)
  end = if index < boundaries.size { boundaries[index].start } else { lines.size }
  words.between_boundaries(lines, start, end)
  if span.station is not none {
    cuts.add_groups(lines, span.start, start, end, span.bad_groups)
  }
}

// It also goes on through a group that touches the next station's name, if there is one.
proof fn reaches_past_group(lines: [u8], start: Int, end: Int, span: Span) {
  require span.reaches(lines, start)
  require start == end
    or (span.reaches_word(lines, start, end) and words.is_five_digits(lines[start..end]))
  claim span.reaches(lines, end)

  if start < end and span.station is not none {
    cuts.add_groups(lines, span.start, start, end, span.bad_groups)
  }
}

// No heading starts in a report, since its series has three capitals.
proof fn no_heading_in_report(lines: [u8], end: Int, span: Span) {
  require span.station is not none, span.reaches(lines, end)
  require end == lines.size or is_break(lines, end) or is_break(lines, end - 1)
  claim spelling.has_no_heading(lines, span.start, end)
}

// If a span runs to a mark or the text's end, a heading in it is at the end of its trimmed text.
proof fn headings_end_span(lines: [u8], span: Span, text_start: Int, text_end: Int, end: Int) {
  require span.reaches(lines, end), text_start <= text_end
  require are_blanks(lines, span.start, text_start), are_blanks(lines, text_end, end)
  require text_start == text_end or not is_blank(lines[text_end - 1])
  claim every at in span.start..end {
    every heading: Heading {
      if (end == lines.size or is_mark_at(lines, end))
          and spelling.ends_line_at(lines, at, heading) {
        span.station is none
          and text_end == at + usual_size
          and spelling.is_usual_at(
            lines[text_start..text_end],
            text_end - text_start - usual_size,
            heading,
          )
      }
    }
  }
}

proof fn no_heading_in_sound_reports(lines: [u8], start: Int, end: Int) {
  require start == end or sound_reports.are_passed(lines, start, end)
  claim spelling.has_no_heading(lines, start, end)
}

proof fn only_heading(lines: [u8], start: Int, found: Heading) {
  require spelling.is_usual_at(lines, start, found)
  claim every at in start..start + usual_size {
    every heading: Heading {
      if spelling.is_usual_at(lines, at, heading) { at == start and heading == found }
    }
  }
}

// A heading that starts in a line ends there too.
proof fn headings_in_line(lines: [u8], start: Int, end: Int) {
  require 0 <= start < end <= lines.size, end == lines.size or lines[end - 1] == '\n'
  claim every at in start..end {
    every heading: Heading {
      if spelling.ends_line_at(lines, at, heading) {
        spelling.ends_line_at(lines[start..end], at - start, heading)
      }
    }
  }
}
