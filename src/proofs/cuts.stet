part of cuts

pub proof fn cut_at(text: [u8], start: Int, end: Int, piece: Piece) {
  claim every first: Heading? {
    if is_cut_at(text, first, start, end, piece) { is_cut_from(text, first, piece) }
  }
}

pub proof fn opens(text: [u8], start: Int, end: Int) {
  require 0 <= start <= end <= text.size
  claim every first: Heading? {
    every heading: Heading {
      if spelling.ends_with(text[start..end], heading) { is_open_at(text, first, end, heading) }
    }
  }
}

pub proof fn was_open(text: [u8]) {
  claim every heading: Heading { is_open_at(text, heading, 0, heading) }
}

pub proof fn stays_open(text: [u8], start: Int, end: Int) {
  claim every first: Heading? {
    every heading: Heading {
      if is_one_part(text, start, end) and is_open_at(text, first, start, heading) {
        is_open_at(text, first, end, heading)
      }
    }
  }
}

pub proof fn group_is_no_name(word: [u8]) {
  require words.is_five_digits(word)
  claim not has_sign_of_name(word)
}

// A report goes on through blanks and groups.
pub proof fn add_groups(text: [u8], start: Int, middle: Int, end: Int, bad_groups: Int) {
  require is_one_report(text, start, middle, bad_groups), middle <= end <= text.size
  require start == middle or middle == end or is_blank(text[middle - 1]) or is_blank(text[middle])
  require has_only_groups(text[middle..end])
  require every at in middle..end { is_blank(text[at]) or text[at] is '0'..='9' }
  claim is_one_report(text, start, end, bad_groups)

  words.split_at(text, start, middle, end)
  prove every word in words_in(text[middle..end]) { not has_sign_of_name(word) } by {
    group_is_no_name(word)
  }

  prove bad_words(text[middle..end]) == 0
}

proof fn few_capitals(word: [u8], at: Int) {
  require 0 <= at < word.size - 2
  claim if has_three_capitals_at(word, at) { has_sign_of_name(word) }

  prove word == word[..at] + [word[at], word[at + 1], word[at + 2]] + word[at + 3..]
}

// It also goes on through a garbled group, which is counted.
pub proof fn add_bad_group(text: [u8], start: Int, middle: Int, end: Int, bad_groups: Int) {
  require is_one_report(text, start, middle, bad_groups), start < middle < end <= text.size
  require is_blank(text[middle - 1])
  require every at in middle..end { not plain_scanner.is_break(text, at) and text[at] != '/' }
  require not has_sign_of_name(text[middle..end]), not words.is_five_digits(text[middle..end])
  claim is_one_report(text, start, end, bad_groups + 1)

  words.split_at(text, start, middle, end)
  words.one_word(text[middle..end])
  prove every at in middle..end - 2 { not has_three_capitals_at(text, at) } by {
    few_capitals(text[middle..end], at - middle)
  }
}

// What's rightly cut from a stretch of the text is rightly cut from all of it.
pub proof fn widen(text: [u8], first: Heading?, from: Int, to: Int, open: Heading?) {
  require 0 <= from <= to <= text.size
  require if open is some(heading) { is_open_at(text, first, from, heading) }
  claim every piece: Piece {
    if is_cut_from(text[from..to], open, piece) { is_cut_from(text, first, piece) }
  }

  claim every heading: Heading {
    if is_open_at(text[from..to], open, to - from, heading) { is_open_at(text, first, to, heading) }
  }

  prove every heading: Heading {
    every at in 0..=to - from {
      if is_open_at(text[from..to], open, at, heading) {
        is_open_at(text, first, from + at, heading)
      }
    }
  } by {
    widen_heading(text, first, from, to, open, at, heading)
  }

  prove every piece: Piece {
    every start in 0..=to - from {
      every end in start..=to - from {
        if is_cut_at(text[from..to], open, start, end, piece) { is_cut_from(text, first, piece) }
      }
    }
  } by {
    widen_report(text, from, to, start, end, piece)
    cut_at(text, from + start, from + end, piece)
  }
}

proof fn widen_heading(
  text: [u8],
  first: Heading?,
  from: Int,
  to: Int,
  open: Heading?,
  at: Int,
  heading: Heading,
) {
  require 0 <= from <= to <= text.size, is_open_at(text[from..to], open, at, heading)
  require if open is some(earlier) { is_open_at(text, first, from, earlier) }
  claim is_open_at(text, first, from + at, heading)

  prove every end in 0..=at {
    if is_one_part(text[from..to], end, at) { is_one_part(text, from + end, from + at) }
  } by {
    prove every inside in from + end..from + at { text[inside] == text[from..to][inside - from] }
  }

  stays_open(text, from, from + at)
  prove every start in 0..=to - from {
    every end in start..=to - from {
      if spelling.ends_with(text[from..to][start..end], heading)
          and is_one_part(text[from..to], end, at) {
        is_open_at(text, first, from + at, heading)
      }
    }
  } by {
    prove text[from..to][start..end] == text[from + start..from + end]
    opens(text, from + start, from + end)
    stays_open(text, from + end, from + at)
  }
}

proof fn widen_report(text: [u8], from: Int, to: Int, start: Int, end: Int, piece: Piece) {
  require 0 <= from <= to <= text.size
  require follows_name(text[from..to], start, piece.station, piece.resumes)
  require is_one_report(text[from..to], start, end, piece.bad_groups),
    has_ending(text[from..to], end, piece.ending)
  claim follows_name(text, from + start, piece.station, piece.resumes)
  claim is_one_report(text, from + start, from + end, piece.bad_groups)
    and has_ending(text, from + end, piece.ending)
  claim text[from..to][start..end] == text[from + start..from + end]

  prove text[from..to][start..end] == text[from + start..from + end]
  prove every inside in from..to { text[inside] == text[from..to][inside - from] }
  prove every name_end in 4..=start - 3 {
    if appears_at(text[from..to], piece.station.name, name_end - 4)
        and are_blanks(text[from..to], name_end, start - 3) {
      appears_at(text, piece.station.name, from + name_end - 4)
        and are_blanks(text, from + name_end, from + start - 3)
    }
  }
}

// A series of groups that has the usual shape is a report with no bad group.
proof fn usual_groups(text: [u8], start: Int, end: Int) {
  require shapes.are_whole_groups(text, start, end)
  claim is_one_report(text, start, end, 0)
  decreases end - start

  if start < end {
    last = end - shapes.group_size
    usual_groups(text, start, last)
    words.one_word(text[last + 1..end])
    words.no_words(text[last..last + 1])
    words.split_at(text, last, last + 1, end)
    add_groups(text, start, last, end, 0)
  }
}

// A sound piece is rightly cut if its groups are at `text[start..]`, between its name and its mark.
pub proof fn sound_piece(text: [u8], from: Int, start: Int, sound: SoundPiece) {
  spec end = start + sound.size

  require 0 <= from <= start <= end <= text.size, sound.rest[..sound.size] == text[start..end]
  require is_one_part(text, from, start), follows_name(text, start, sound.station, sound.resumes)
  require if sound.is_continued { appears_at(text, " ...", end) } else { text.get(end) == '=' }

  claim is_cut_after(text, from, sound.issue.heading(sound.hour), sound.piece())
  claim is_one_part(text, from, end)

  prove every at in start..end { text[at] == sound.rest[at - start] }
  usual_groups(text, start, end)
  if start < end {
    words.no_words(text[start..start + 1])
    words.split_at(text, start, start + 1, end)
    prove sound.piece().groups == text[start + 1..end]
  }

  mark = if sound.is_continued { end + 1 } else { end }
  words.no_words(text[end..mark])
  words.split_at(text, start, end, mark)
  add_groups(text, start, end, mark, 0)
  stays_open(text, from, mark)
  cut_at(text, start, mark, sound.piece())
}

pub proof fn opens_as_usual(text: [u8], at: Int, heading: Heading) {
  require spelling.is_usual_at(text, at, heading)
  claim every first: Heading? { is_open_at(text, first, at + 34, heading) }

  spelling.found_at(text[0..at + 34], at, at + 6, at + 21, at + 27, heading)
  opens(text, 0, at + 34)
}
