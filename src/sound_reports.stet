// Cuts the reports that have no damage and one space between their words, which is nearly all of
// them, by their shape. It stops at anything else, even a misfiled report, and leaves that to the
// cutter.
part proofs/sound_reports

import ./blocks { block_size }
import ./cuts { follows_name, is_cut_after, is_one_part }
import ./heading { Hour, Issue }
import ./piece { Heard, SoundPiece, Station }
import ./shapes { Shape, fits_groups, group_size }
import ./station_list { StationList }
import ./syntax { closes_report, ends_line }
import ./words

// Whether `lines[start..end]` stays in one part, and ends where a report or its line does.
pub spec fn are_passed(lines: [u8], start: Int, end: Int) -> Bool {
  is_one_part(lines, start, end) and (start == end or lines[end - 1] is '=' | '.' | '\r' | '\n')
}

// Passes on the sound reports from `start` on, and returns the offset and the line where they end.
pub inline fn skim<E>(
  lines: [u8],
  start: Size,
  first_line: Int,
  hour: Hour,
  issue: Issue,
  list: StationList,
  file: fn(take Heard) fails E,
) -> (Size, Int) {
  proved require start <= lines.size

  claim before Heard.pass_to(heard, _) {
    is_cut_after(lines, start, issue.heading(hour), heard.piece())
  }

  claim before Heard.pass_to(heard, _) { list.agrees_with(heard) }
  claim if succeeds { are_passed(lines, start, result.0) }

  var at = start, line = first_line
  while starts_with_station(lines, at) {
    invariant are_passed(lines, start, at)

    proof cuts.stays_open(lines, start, at)
    if list.is_empty() {
      (at, line) = skim_whole_reports(lines, at, line, hour, issue, file)
    }

    // What's left is a split report, a very long one, the last few of the text, one that has to be
    // looked up in the list, or anything else.
    if not starts_with_station(lines, at) { break }
    resumes = lines.load_le32(at + 4) == dots
    groups_start = if resumes { at + 8 } else { at + 4 }
    size = shapes.size_of_groups(lines, groups_start) / group_size * group_size
    if size == 0 and not resumes { break }

    mark = groups_start + size
    is_continued = lines.le32(mark) == dots and ends_line(lines, mark + 4)
    is_closed = closes_report(lines, mark)
    if not is_continued and not is_closed { break }

    station = Station { name: lines.load_le32(at).le_bytes() }
    if list.is_misfiled(station, issue.series()) { break }

    rest = lines[groups_start..]
    sound = SoundPiece(hour, issue, station, rest, size, line, resumes, is_continued)
    proof name_starts_report(lines, at, station, resumes)
    proof cuts.sound_piece(lines, start, groups_start, sound)
    Heard.sound(sound).pass_to(file)
    at = if is_continued { mark + 4 } else { mark + 1 }
    if lines.get(at) == '\r' { at += 1 }
    if lines.get(at) != '\n' { break }
    (at, line) = (at + 1, line + 1)
  }

  (at, line)
}

const whole_report = "aaaa" + " nnnnn".repeat(21)
const first_block = Shape(whole_report)
const second_block = Shape(whole_report[block_size..])

// For each number of bytes that fit a whole report's shape, the two that have to come next. If that
// many don't end with a whole group, it has a number that no two bytes make.
const report_ends: List<u32> = List.filled_by(2 * block_size + 1, size => {
  if size > 4 and size % group_size == 4 { "=\n".bytes.load_le16(0) } else { u32.max_value() }
})

// Whether the byte belongs at this distance from the start of a whole report.
spec fn fits_report(distance: Int, byte: u8) -> Bool {
  if distance < 4 { byte is 'A'..='Z' } else { fits_groups(distance - 4, byte) }
}

// How many bytes of the window's first two blocks fit a whole report's shape.
inline fn fitting_size(window: [u8]) -> Size {
  proved require window.size >= 2 * block_size

  claim result <= 2 * block_size and every at in 0..result { fits_report(at, window[at]) }

  size =
    blocks.first_in_two(first_block.misfits(window, 0), second_block.misfits(window, block_size))
  prove every at in 0..size { fits_report(at, window[at]) } by {
    blocks_allow_a_report(at % block_size, window[at])
  }

  size
}

// The loop that most of a feed goes through if there's no list. Even a lookup that it never made
// would slow it, since the call would move its constants out of their registers.
simd fn skim_whole_reports<E>(
  lines: [u8],
  start: Size,
  first_line: Int,
  hour: Hour,
  issue: Issue,
  file: fn(take Heard) fails E,
) -> (Size, Int) {
  proved require start <= lines.size

  claim before Heard.pass_to(heard, _) {
    is_cut_after(lines, start, issue.heading(hour), heard.piece())
  }

  claim before Heard.pass_to(heard, _) { heard is :sound(_) }
  claim if succeeds { are_passed(lines, start, result.0) }

  var at = start, line = first_line
  while at <= lines.size - 2 * block_size - 4 {
    invariant are_passed(lines, start, at)

    lines.prefetch(at + 512)
    window = lines[at..at + 2 * block_size + 4]
    fitting = fitting_size(window)
    if window.load_le16(fitting) != report_ends[fitting] { break }
    proof report_ends_are_right(fitting)

    station = Station { name: window.load_le32(0).le_bytes() }
    sound = SoundPiece(hour, issue, station, window[4..], fitting - 4, line)
    proof cuts.sound_piece(lines, start, at + 4, sound)
    Heard.sound(sound).pass_to(file)
    (at, line) = (at + fitting + 2, line + 1)
  }

  (at, line)
}

const dots = " ...".bytes.load_le32(0)

inline fn starts_with_station(lines: [u8], at: Size) -> Bool {
  lines.size - at >= 8 and is_station(lines.load_le32(at))
}

// Whether all four bytes are capitals. The sums set a byte's top bit from `A` on, and after `Z`.
inline fn is_station(name: u32) -> Bool {
  claim result == every k in 0..4 { name.le_bytes()[k] is 'A'..='Z' }

  (~name & (name +% 0x3f3f_3f3f) & ~(name +% 0x2525_2525) & 0x8080_8080) == 0x8080_8080
}
