part of cuts

pub proof fn opens(text: [u8], start: Int, end: Int) {
  require 0 <= start <= end <= text.size
  claim every first: Heading? {
    every heading: Heading {
      if spelling.ends_with(text[start..end], heading) { is_open_at(text, first, end, heading) }
    }
  }
}

pub proof fn was_open(text: [u8]) {
  claim every heading: Heading { is_open_at(text, heading, 0, heading) }
}

pub proof fn stays_open(text: [u8], start: Int, end: Int) {
  claim every first: Heading? {
    every heading: Heading {
      if is_one_part(text, start, end) and is_open_at(text, first, start, heading) {
        is_open_at(text, first, end, heading)
      }
    }
  }
}

// A report goes on through blanks and groups.
pub proof fn add_groups(text: [u8], start: Int, middle: Int, end: Int, bad_groups: Int) {
  require is_one_report(text, start, middle, bad_groups), middle <= end <= text.size
  require start == middle or middle == end or is_blank(text[middle - 1]) or is_blank(text[middle])
  require has_only_groups(text[middle..end])
  require every at in middle..end { is_blank(text[at]) or text[at] is '0'..='9' }
  claim is_one_report(text, start, end, bad_groups)

  words.split_at(text, start, middle, end)
}

proof fn few_capitals(word: [u8], at: Int) {
  require 0 <= at < word.size - 2
  claim if has_three_capitals_at(word, at) { has_sign_of_name(word) }
}

// It also goes on through a garbled group, which is counted.
pub proof fn add_bad_group(text: [u8], start: Int, middle: Int, end: Int, bad_groups: Int) {
  require is_one_report(text, start, middle, bad_groups), start < middle < end <= text.size
  require is_blank(text[middle - 1])
  require every at in middle..end { not plain_scanner.is_break(text, at) and text[at] != '/' }
  require not has_sign_of_name(text[middle..end]), not words.is_five_digits(text[middle..end])
  claim is_one_report(text, start, end, bad_groups + 1)

  words.split_at(text, start, middle, end)
  words.one_word(text[middle..end])
  prove every at in middle..end - 2 { not has_three_capitals_at(text, at) } by {
    few_capitals(text[middle..end], at - middle)
  }
}

// What's rightly cut from a stretch of the text is rightly cut from all of it.
pub proof fn widen(text: [u8], first: Heading?, from: Int, to: Int, open: Heading?) {
  require 0 <= from <= to <= text.size
  require if open is some(heading) { is_open_at(text, first, from, heading) }
  claim every piece: Piece {
    if is_cut_from(text[from..to], open, piece) { is_cut_from(text, first, piece) }
  }

  claim every heading: Heading {
    if is_open_at(text[from..to], open, to - from, heading) { is_open_at(text, first, to, heading) }
  }

  prove every heading: Heading {
    every at in 0..=to - from {
      if is_open_at(text[from..to], open, at, heading) {
        is_open_at(text, first, from + at, heading)
      }
    }
  } by {
    widen_heading(text, first, from, to, open, at, heading)
  }

  prove every piece: Piece {
    every start in 0..=to - from {
      every end in start..=to - from {
        if is_cut_at(text[from..to], open, start, end, piece) { is_cut_from(text, first, piece) }
      }
    }
  } by {
    widen_report(text, from, to, start, end, piece)
  }
}

proof fn widen_heading(
  text: [u8],
  first: Heading?,
  from: Int,
  to: Int,
  open: Heading?,
  at: Int,
  heading: Heading,
) {
  require 0 <= from <= to <= text.size, is_open_at(text[from..to], open, at, heading)
  require if open is some(earlier) { is_open_at(text, first, from, earlier) }
  claim is_open_at(text, first, from + at, heading)

  prove every end in 0..=at {
    if is_one_part(text[from..to], end, at) { is_one_part(text, from + end, from + at) }
  }
}

proof fn widen_report(text: [u8], from: Int, to: Int, start: Int, end: Int, piece: Piece) {
  require 0 <= from <= to <= text.size
  require follows_name(text[from..to], start, piece.station, piece.resumes)
  require is_one_report(text[from..to], start, end, piece.bad_groups),
    has_ending(text[from..to], end, piece.ending)
  claim follows_name(text, from + start, piece.station, piece.resumes)
  claim is_one_report(text, from + start, from + end, piece.bad_groups)
    and has_ending(text, from + end, piece.ending)
  claim text[from..to][start..end] == text[from + start..from + end]
}

// A series of groups that has the usual shape is a report with no bad group.
proof fn usual_groups(text: [u8], start: Int, end: Int) {
  require shapes.are_whole_groups(text, start, end)
  claim is_one_report(text, start, end, 0)
  decreases end - start

  if start < end {
    last = end - shapes.group_size
    usual_groups(text, start, last)
    add_groups(text, start, last, end, 0)
  }
}

// A sound piece is rightly cut if its groups are at `text[start..]`, between its name and its mark.
pub proof fn sound_piece(text: [u8], from: Int, start: Int, sound: SoundPiece) {
  spec end = start + sound.size

  require 0 <= from <= start <= end <= text.size, sound.rest[..sound.size] == text[start..end]
  require is_one_part(text, from, start), follows_name(text, start, sound.station, sound.resumes)
  require if sound.is_continued { appears_at(text, " ...", end) } else { text.get(end) == '=' }
  require sound.resumes or sound.size > 0

  claim is_cut_after(text, from, sound.issue.heading(sound.hour), sound.piece())
  claim is_one_part(text, from, end)

  usual_groups(text, start, end)
  if start < end {
    words.split_at(text, start, start + 1, end)
    prove sound.piece().groups == text[start + 1..end]
  }

  mark = if sound.is_continued { end + 1 } else { end }
  add_groups(text, start, end, mark, 0)
  stays_open(text, from, mark)
}

pub proof fn opens_as_usual(text: [u8], at: Int, heading: Heading) {
  require spelling.is_usual_at(text, at, heading)
  claim every first: Heading? { is_open_at(text, first, at + usual_size, heading) }

  spelling.found_at(text[0..at + usual_size], at, at + 6, at + 21, at + 27, heading)
  opens(text, 0, at + usual_size)
}
