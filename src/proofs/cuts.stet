part of cuts

pub proof fn cut_at(text: [u8], start: Int, end: Int, piece: Piece) {
  claim every first: Heading? {
    if is_cut_at(text, first, start, end, piece) { is_cut_from(text, first, piece) }
  }
}

pub proof fn opens(text: [u8], start: Int, end: Int) {
  require 0 <= start <= end <= text.size
  claim every first: Heading? {
    every heading: Heading {
      if spelling.ends_with(text[start..end], heading) { is_open_at(text, first, end, heading) }
    }
  }
}

pub proof fn was_open(text: [u8]) {
  claim every heading: Heading { is_open_at(text, heading, 0, heading) }
}

pub proof fn stays_open(text: [u8], start: Int, end: Int) {
  claim every first: Heading? {
    every heading: Heading {
      if is_one_part(text, start, end) and is_open_at(text, first, start, heading) {
        is_open_at(text, first, end, heading)
      }
    }
  }
}

pub proof fn group_is_no_name(word: [u8]) {
  require words.is_five_digits(word)
  claim not has_sign_of_name(word)
}

// A report goes on through blanks and groups.
pub proof fn add_groups(text: [u8], start: Int, middle: Int, end: Int, bad_groups: Int) {
  require is_one_report(text, start, middle, bad_groups), middle <= end <= text.size
  require start == middle or middle == end or is_blank(text[middle - 1]) or is_blank(text[middle])
  require has_only_groups(text[middle..end])
  require every at in middle..end { is_blank(text[at]) or text[at] is '0'..='9' }
  claim is_one_report(text, start, end, bad_groups)

  words.split_at(text, start, middle, end)
  prove every word in words_in(text[middle..end]) { not has_sign_of_name(word) } by {
    group_is_no_name(word)
  }

  prove bad_words(text[middle..end]) == 0
}

// It also goes on through a garbled group, which is counted.
pub proof fn add_bad_group(text: [u8], start: Int, middle: Int, end: Int, bad_groups: Int) {
  require is_one_report(text, start, middle, bad_groups), start < middle < end <= text.size
  require is_blank(text[middle - 1])
  require every at in middle..end { not plain_scanner.is_break(text, at) and text[at] != '/' }
  require not has_sign_of_name(text[middle..end]), not words.is_five_digits(text[middle..end])
  claim is_one_report(text, start, end, bad_groups + 1)

  words.split_at(text, start, middle, end)
  words.one_word(text[middle..end])
}
