part of words

// A text's words are those of its two halves, if it isn't cut in the middle of one.
pub proof fn split_at(text: [u8], start: Int, middle: Int, end: Int) {
  require 0 <= start <= middle <= end <= text.size
  require start == middle or middle == end or is_blank(text[middle - 1]) or is_blank(text[middle])
  claim words_in(text[start..end]) == words_in(text[start..middle]) + words_in(text[middle..end])
  decreases end - middle

  if middle < end { split_at(text, start, middle, end - 1) }
}

pub proof fn one_word(word: [u8]) {
  require word.size > 0, every byte in word { not is_blank(byte) }
  claim words_in(word) == [word]

  if word.size > 1 { one_word(word[..word.size - 1]) }
}

// Blanks at a text's ends make no difference.
pub proof fn trimming_keeps(text: [u8], start: Int, end: Int) {
  require start <= end, are_blanks(text, 0, start), are_blanks(text, end, text.size)
  claim words_in(text[start..end]) == words_in(text)
}

// All that lies between two boundaries is blanks and groups.
pub proof fn between_boundaries(text: [u8], start: Int, end: Int) {
  require 0 <= start, end <= text.size, has_no_boundary(text, start, end)
  require is_break(text, start - 1) or is_break(text, start)
  require is_break(text, end - 1) or is_break(text, end)
  claim has_only_groups(text[start..end])
  claim every at in start..end { is_blank(text[at]) or text[at] is '0'..='9' }
  decreases end - start

  if start < end {
    if is_blank(text[start]) {
      between_boundaries(text, start + 1, end)
      split_at(text, start, start + 1, end)
    } else {
      between_boundaries(text, start + 5, end)
      split_at(text, start, start + 5, end)
    }
  }
}
