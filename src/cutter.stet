// Cuts a feed into headings and pieces of reports, by walking the scanner's boundaries.
//
// When it's in doubt it cuts, since a report that's labeled as truncated or is skipped does less
// harm than one that holds another station's groups or is filed under the wrong heading.
part proofs/cutter

import ./cuts { follows_name, has_ending, has_sign_of_name, is_cut_from, is_one_report, is_open_at }
import ./damage { Damage }
import ./heading { Heading, can_be_outstanding, usual_size }
import ./piece { Ending, Heard, Piece, Station, is_group }
import ./plain_scanner { Boundary, are_boundaries, is_boundary, is_break, is_mark_at }
import ./scanner
import ./sound_reports
import ./spelling
import ./station_list { StationList }
import ./syntax { blank, closes_report, ends_line, is_capital, report_goes_on }
import ./words { are_blanks, ends_in_word, is_blank, words_in }

// A point in the feed.
pub data Place { offset: Size, line: Int }

pub type Event =
  | heading(Heading, end: Place)
  | read_through(Heading)  // A correction's part reached its `>` with no unreadable text.
  | piece(Piece)
  | damage(line: Int, Damage)

pub type Cutter {
  offset: Size = 0,  // of the text that it's given next, or is reading
  line: Int = 1,
  saw_start_signal: Bool = false,  // and no heading or end signal since
  bare_signal_line: Int? = none,   // of a start signal with only blanks and line ends since
  open: Heading? = none,
  skipped_text: Bool = false,  // as unreadable, since the last heading
  events: List<Event> = [],
}

// The stretch of a line that's being read. It's a report if it follows a station's name, and is
// otherwise a heading, noise or nothing.
data Span { start: Size, station: Station? = none, resumes: Bool = false, bad_groups: Size = 0 }

// Whether only blanks lie between its station's name and `lines[at]`.
inline fn Span.is_blank_until(self, lines: [u8], at: Size) -> Bool {
  not @resumes and lines.skip(@start, blank) == at
}

// Whether it's a report, and has more than its station's name before `lines[at]`.
inline fn Span.has_content_before(self, lines: [u8], at: Size) -> Bool {
  @station is not none and not @is_blank_until(lines, at)
}

spec fn are_cut_from(lines: [u8], first: Heading?, events: [Event]) -> Bool {
  every event in events {
    if event is :piece(piece) { is_cut_from(lines, first, piece) }
  }
}

// Whether there's an event for each heading that starts in `lines[start..end]`, is spaced in the
// usual way and ends its line, whatever comes before it. `offset` is where the lines are in the
// feed.
spec fn has_headings(events: [Event], lines: [u8], offset: Int, start: Int, end: Int) -> Bool {
  every at in start..end {
    every heading: Heading {
      if spelling.ends_line_at(lines, at, heading) {
        has_heading(events, heading, offset + at + usual_size)
      }
    }
  }
}

spec fn has_heading(events: [Event], heading: Heading, offset: Int) -> Bool {
  any event in events {
    event is :heading(found, end) and found == heading and end.offset == offset
  }
}

pub fn Cutter.new() -> Cutter { Cutter {} }

// These two take up a feed in the middle, at points where it doesn't matter what came before.
pub fn Cutter.after_start_signal(place: Place) -> Cutter {
  Cutter {
    offset: place.offset,
    line: place.line,
    saw_start_signal: true,
    bare_signal_line: place.line,
  }
}

pub fn Cutter.after_heading(open: Heading, end: Place) -> Cutter {
  Cutter { offset: end.offset, line: end.line, open }
}

pub fn Cutter.place(self) -> Place { Place { offset: @offset, line: @line } }

// Reads the next whole lines of the feed. They may instead end with a start signal, a heading or
// the feed itself.
pub fn Cutter.read(edit self, lines: [u8]) -> List<Event> {
  proved require @events.is_empty()

  claim are_cut_from(lines, old @open, result)
  claim has_headings(result, lines, old @offset, 0, lines.size)
  claim @has_read(lines, old @open, lines.size) and @events.is_empty()

  boundaries = scanner.scan(lines)
  var span = Span { start: 0 }
  for index, found in boundaries {
    // The span is right as far as the last boundary, and all before the span has been dealt with.
    invariant span.reaches(lines, end_before(boundaries, index))
    invariant @has_read(lines, old @open, span.start)
    invariant @offset == old @offset and has_headings(@events, lines, @offset, 0, span.start)

    proof reaches_next(lines, boundaries, index, span)
    if found.kind is :odd_word {
      @read_word(lines, found.start, found.end, edit span)
      continue
    }

    // It only looks ahead from a report, so that a line of separators isn't searched once for each.
    is_closed = found.kind is :separator
      and span.has_content_before(lines, found.start)
      and closes_report(lines, found.start)
    @end_span(span, lines, found.start, if is_closed { :closed } else { :cut })
    proof cuts.stays_open(lines, found.start, found.end)
    span = Span { start: found.end }
    if found.kind is :separator { @bare_signal_line = none }  // A `=` isn't a blank.
    if found.kind is :line_end { @line += 1 }
    if found.kind is :start_signal | :end_signal { @read_signal(found.kind is :start_signal) }
  }

  proof reaches_next(lines, boundaries, boundaries.size, span)
  @end_span(span, lines, lines.size, :cut)
  @offset += lines.size
  @events.take()
}

// Does what `read` does, but passes each piece to `file` instead of returning it. Signals, headings
// and reports that have their usual shape are taken whole, and only the other lines go to `read`.
// It also marks each piece that's misfiled, and notes that among the other damage.
pub simd fn Cutter.skim<E>(
  edit self,
  lines: [u8],
  list: StationList,
  file: fn(take Heard) fails E,
) -> List<Event> {
  claim before Heard.pass_to(heard, _) { is_cut_from(lines, old @open, heard.piece()) }
  claim before Heard.pass_to(heard, _) { list.agrees_with(heard) }
  claim if succeeds and @open is some(open) { is_open_at(lines, old @open, lines.size, open) }
  claim if succeeds { has_headings(result, lines, old @offset, 0, lines.size) }

  offset = @offset
  proof cuts.was_open(lines)

  // Each pass starts where `read` would be in an empty span.
  var at: Size = 0
  while at < lines.size {
    invariant at <= lines.size and if @open is some(open) { is_open_at(lines, old @open, at, open) }
    invariant has_headings(@events, lines, offset, 0, at)

    spec start = at
    if @open is some(open) {
      (at, @line) =
        sound_reports.skim(lines, at, @line, open.bulletin.hour, open.issue(), list, file)
    }

    proof no_heading_in_sound_reports(lines, start, at)
    proof cuts.stays_open(lines, start, at)
    proof cuts.stays_open(lines, at, at + 1)
    match lines.get(at) else break {
      '\n' => (at, @line) = (at + 1, @line + 1)
      ' ' | '\r' => at += 1
      '>' => {
        @read_signal(false)
        at += 1
      }
      '<' => {
        @read_signal(true)
        at += if lines.get(at + 1) == ' ' { 2 } else { 1 }
      }
      else => if heading.parse_usual(lines, at) is some(found)
          and ends_line(lines, at + usual_size) {
        proof cuts.opens_as_usual(lines, at, found)
        proof only_heading(lines, at, found)
        at += usual_size
        @open_bulletin(found, offset + at)
      } else {
        end = min(at + lines[at..].find_or_end('\n') + 1, lines.size)
        @offset = offset + at
        proof cuts.widen(lines, old @open, at, end, @open)
        proof headings_in_line(lines, at, end)
        @read_unusual(lines[at..end], list, file)
        at = end
      }
    }
  }

  @offset = offset + lines.size
  @events.take()
}

fn Cutter.read_unusual<E>(edit self, line: [u8], list: StationList, file: fn(take Heard) fails E) {
  claim before Heard.pass_to(heard, _) { is_cut_from(line, old @open, heard.piece()) }
  claim before Heard.pass_to(heard, _) { list.agrees_with(heard) }
  claim if succeeds and @open is some(open) { is_open_at(line, old @open, line.size, open) }
  claim if succeeds {
    (old @events).is_prefix_of(@events) and has_headings(@events, line, old @offset, 0, line.size)
  }

  var events = @events.take()
  found = @read(line)
  spec all_found = found
  for index, event in take found {
    invariant every earlier in all_found[..index] { earlier is :piece(_) or events.has(earlier) }

    match take event {
      :piece(piece) if list.is_misfiled(piece.station, piece.heading.bulletin.series) => {
        events.push(:damage(piece.line, :misfiled(piece.station, piece.heading.bulletin.series)))
        Heard.misfiled(piece).pass_to(file)
      }
      :piece(piece) => Heard.other(piece).pass_to(file)
      other => events.push(other)
    }
  }

  @events = events
}

// Says that the feed has ended.
pub fn Cutter.finish(edit self) -> List<Event> {
  @note_bare_signal()
  @close_unended()
  @events.take()
}

fn Cutter.read_signal(edit self, is_start: Bool) {
  @note_bare_signal()
  if is_start {
    @close_unended()
  } else if @open.take() is some(heading) and not @skipped_text {
    // The event only serves to find what's outstanding, and one for every part would be slow.
    if can_be_outstanding(heading.bulletin.revision) { @events.push(:read_through(heading)) }
  }

  @saw_start_signal = is_start
  if is_start { @bare_signal_line = @line }
}

fn Cutter.note_bare_signal(edit self) {
  if @bare_signal_line.take() is some(line) { @events.push(:damage(line, :bare_signal)) }
}

fn Cutter.close_unended(edit self) {
  if @open is some(heading) { @note(:no_end_signal(heading)) }
  @open = none
}

fn Cutter.note(edit self, take found: Damage) { @events.push(:damage(@line, found)) }

// Reads a word that isn't five digits. A station's name always begins a new report, even if it
// touches the last one's groups.
fn Cutter.read_word(edit self, lines: [u8], start: Size, end: Size, edit span: Span) {
  proved require span.reaches_word(lines, start, end)
    and is_break(lines, start - 1)
    and is_break(lines, end)
  proved require not words.is_five_digits(lines[start..end])

  claim span.reaches(lines, end) and @goes_on_from(old self, lines, old span.start, span.start)
  claim old span.start <= span.start and spelling.has_no_heading(lines, old span.start, span.start)

  station =
    station_at_end(lines[start..end]) else return @read_other_word(lines, start, end, edit span)

  name_start = end - station.name.size
  if start < name_start and not is_group(lines[start..name_start]) {
    @read_other_word(lines, start, name_start, edit span)
  } else {
    proof reaches_past_group(lines, start, name_start, span)
  }

  @end_span(span, lines, name_start, :cut)
  proof cuts.stays_open(lines, name_start, end)
  span = Span { start: end, station }
}

fn Cutter.read_other_word(edit self, lines: [u8], start: Size, end: Size, edit span: Span) {
  proved require span.reaches_word(lines, start, end)
  proved require not words.is_five_digits(lines[start..end])

  claim span.reaches(lines, end) and @goes_on_from(old self, lines, old span.start, span.start)
  claim old span.start <= span.start and spelling.has_no_heading(lines, old span.start, span.start)

  if span.station is none { return }
  proof no_heading_in_report(lines, start, span)
  word = lines[start..end]
  if word == "..." {
    if span.is_blank_until(lines, start) {
      proof cuts.stays_open(lines, span.start, end)
      span = Span { ..span, start: end, resumes: true }
    } else {
      @end_span(span, lines, start, if report_goes_on(lines, end) { :cut } else { :continued })
      proof cuts.stays_open(lines, start, end)
      span = Span { start: end }
    }
  } else if could_be_group(word) {
    proof cuts.add_bad_group(lines, span.start, start, end, span.bad_groups)
    span.bad_groups += 1
  } else if word == "NIL"
      and span.is_blank_until(lines, start)
      and closes_report(lines, lines.skip(end, blank)) {
    @end_span(span, lines, start, :nil)
    span = Span { start: end }
  } else {
    @end_span(span, lines, start, :cut)
    span = Span { start }
  }
}

// Ends the span just before `lines[end]`.
fn Cutter.end_span(edit self, span: Span, lines: [u8], end: Size, ending: Ending) {
  proved require span.reaches(lines, end) and has_ending(lines, end, ending)
  proved require if ending is :nil { not span.resumes and are_blanks(lines, span.start, end) }
  proved require if ending is :closed | :continued {
    span.station is not none and (span.resumes or not are_blanks(lines, span.start, end))
  }

  claim @goes_on_from(old self, lines, span.start, end)
  claim if end == lines.size or is_mark_at(lines, end) {
    has_headings(@events, lines, @offset, span.start, end)
  }

  (text_start, text_end) = without_blanks(lines, span.start, end)
  text = lines[text_start..text_end]
  is_bare = span.station is none and text.is_empty()
  if not is_bare { @bare_signal_line = none }
  proof cuts.stays_open(lines, span.start, end)
  proof headings_end_span(lines, span, text_start, text_end, end)
  station = span.station else {
    if not is_bare {
      @read_other_text(text, text_end, has_separator: lines.get(end) == '=')
    }

    proof cuts.opens(lines, text_start, text_end)
    proof cuts.stays_open(lines, text_end, end)
    return
  }

  heading = @open else return @note(:no_heading(station))

  if ending is :cut {
    @note(:truncated(station))
  } else if span.bad_groups > 0 {
    @note(:garbled(station))
  }

  piece = Piece {
    heading,
    station,
    resumes: span.resumes,
    groups: evenly_spaced(text),
    bad_groups: span.bad_groups,
    ending,
    line: @line,
  }

  proof words.trimming_keeps(lines[span.start..end], text_start - span.start, text_end - span.start)
  @events.push(:piece(piece))
}

// Where `lines[start..end]` starts and ends without the blanks around it.
inline fn without_blanks(lines: [u8], start: Size, end: Size) -> (Size, Size) {
  require start <= end <= lines.size

  claim result.0 <= result.1
    and are_blanks(lines, start, result.0)
    and are_blanks(lines, result.1, end)
    and (result.0 == result.1 or not is_blank(lines[result.1 - 1]))

  first = lines[..end].skip(start, blank)
  (first, first + lines[first..end].trim_end_chars(blank).size)
}

fn Cutter.read_other_text(edit self, text: [u8], end: Size, has_separator: Bool) {
  claim @adds_no_piece_to(old self)
  claim if @open is some(open) {
    spelling.ends_with(text, open) or (old @open == open and not text.has('/'))
  }

  claim every sent: Heading {
    if spelling.is_usual_at(text, text.size - usual_size, sent) {
      has_heading(@events, sent, @offset + end)
    }
  }

  (noise, found) = heading.parse_at_end(text) else {
    @note(damage.unreadable(text))
    @skipped_text = true
    if @open is some(open) and could_be_heading(text, has_separator) {
      @open = none
      @note(:abandoned(open))
    }

    return
  }

  if not noise.is_empty() { @note(damage.unreadable(noise.trim_end_chars(blank))) }
  @open_bulletin(found, @offset + end)
}

fn Cutter.open_bulletin(edit self, found: Heading, end: Size) {
  @close_unended()
  if not @saw_start_signal { @note(:no_start_signal(found)) }
  @saw_start_signal = false
  @bare_signal_line = none
  @open = found
  @skipped_text = false
  @events.push(:heading(found, Place { offset: end, line: @line }))
}

// The station whose name the word ends with, if that's a run of exactly four capitals.
fn station_at_end(word: [u8]) -> Station? {
  claim if result is some(station) {
    appears_at(word, station.name, word.size - 4)
      and every letter in station.name { letter is 'A'..='Z' }
      and not spelling.is_capital_at(word, word.size - 5)
  }

  [a, b, c, d] = word.last_items(4) else return none
  if not (is_capital(a) and is_capital(b) and is_capital(c) and is_capital(d)) { return none }
  if word.size > 4 and is_capital(word[word.size - 5]) { return none }
  Station { name: [a, b, c, d] }
}

fn count_non_digits(text: [u8]) -> Int {
  text.count(byte => not byte.is_digit() and not blank.has(byte))
}

// Up to this many bytes that aren't digits or blanks are a speck of noise. One more may be the
// three capitals that begin a heading, or what one fault leaves of a station's name.
const speck_size = 2

// A station's name with one fault in it fails this test, and so does each word of a heading. So
// does the end of a name or of a heading, which a dropout may join to the start of a group.
fn could_be_group(word: [u8]) -> Bool {
  claim if result { not has_sign_of_name(word) and not word.has('/') }

  count_non_digits(word) <= speck_size
    and word.any(byte => byte.is_digit())
    and not is_capital(word[word.size - 1])
    and not word.has('/')
}

const name_size = "EGLL".size

// Whether unreadable text is more than a speck of noise. If a separator follows, it's likelier to
// be a report with a damaged name, so it may have a name's bytes too. Nor is the word of a damaged
// NIL counted. Only a heading has a slash.
fn could_be_heading(text: [u8], has_separator: Bool) -> Bool {
  allowed = if has_separator { name_size + speck_size } else { speck_size }
  text.has('/') or count_non_digits(text.replace("NIL", "")) > allowed
}

// The groups have no blank at either end.
simd fn evenly_spaced(groups: [u8]) -> List<u8> {
  claim words_in(result) == words_in(groups)

  // Nearly every report is spaced evenly already. This loop has no branch, so it's vectorized.
  var uneven: u8 = 0
  for at in 1..groups.size {
    byte = groups[at]
    uneven |= u8((byte == '\t') | (byte == '\r') | ((byte == ' ') & (groups[at - 1] == ' ')))
  }

  if uneven == 0 { return copy groups }

  var out = List.filled(groups.size, u8(' ')), size = 0, was_blank = false
  for at, byte in groups {
    invariant 0 <= size <= at and out.size == groups.size and are_blanks(out, size, out.size)
    invariant words_in(out[..size]) == words_in(groups[..at])
    invariant ends_in_word(out[..size]) == ends_in_word(groups[..at])
    invariant if was_blank { not ends_in_word(groups[..at]) }

    is_gap = blank.has(byte)
    if not is_gap { out[size] = byte }
    if not (is_gap and was_blank) { size += 1 }
    was_blank = is_gap
  }

  out.truncate(size)
  out
}
