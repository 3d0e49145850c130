part of spelling

pub proof fn found_at(
  text: [u8],
  series: Int,
  hour: Int,
  revision: Int,
  part: Int,
  heading: Heading,
) {
  require has_words_at(text, series, hour, revision, part, heading),
    are_spaces(text, part + 7, text.size)
  claim ends_with(text, heading)
}
