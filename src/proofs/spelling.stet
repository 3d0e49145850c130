part of spelling

pub proof fn found_at(
  text: [u8],
  series: Int,
  hour: Int,
  revision: Int,
  part: Int,
  heading: Heading,
) {
  require has_words_at(text, series, hour, revision, part, heading),
    are_spaces(text, part + 7, text.size)
  claim ends_with(text, heading)
}

// What a heading's bytes are, as far as that decides where a cutter may stop.
pub proof fn bytes_of_usual(text: [u8], at: Int, heading: Heading) {
  require is_usual_at(text, at, heading)
  claim 0 <= at <= text.size - 34 and text[at + 31] == '/' and text[at + 33] is '0'..='9'
  claim every inside in at..at + 34 {
    if inside - at is 5 | 20 | 26 {
      text[inside] == ' '
    } else {
      text[inside] is 'A'..='Z' | '0'..='9' | '-' | '/'
    }
  }
}

pub proof fn usual_ones_are_apart(
  text: [u8],
  at: Int,
  heading: Heading,
  other_at: Int,
  other: Heading,
) {
  require is_usual_at(text, at, heading),
    is_usual_at(text, other_at, other),
    at <= other_at < at + 34
  claim other_at == at and other == heading

  bytes_of_usual(text, at, heading)
  bytes_of_usual(text, other_at, other)
  prove other_at == at by { cases other_at - at }
}

pub proof fn usual_in_stretch(text: [u8], start: Int, end: Int, at: Int, heading: Heading) {
  require is_usual_at(text, at, heading), 0 <= start <= at, at + 34 <= end <= text.size
  claim is_usual_at(text[start..end], at - start, heading)
}
