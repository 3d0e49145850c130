part of spelling

pub proof fn found_at(
  text: [u8],
  series: Int,
  hour: Int,
  revision: Int,
  part: Int,
  heading: Heading,
) {
  require has_words_at(text, series, hour, revision, part, heading),
    are_spaces(text, part + 7, text.size)
  claim ends_with(text, heading)
}

// What a heading's bytes are, as far as that decides where a cutter may stop.
pub proof fn bytes_of_usual(text: [u8], at: Int, heading: Heading) {
  require is_usual_at(text, at, heading)
  claim 0 <= at <= text.size - usual_size and text[at + 31] == '/' and text[at + 33] is '0'..='9'
  claim every inside in at..at + usual_size {
    if inside - at is 5 | 20 | 26 {
      text[inside] == ' '
    } else {
      text[inside] is 'A'..='Z' | '0'..='9' | '-' | '/'
    }
  }
}
