// The words of a text, for claims about a report's groups.
part proofs/words

import ./plain_scanner { has_no_boundary, is_break, is_group_at, is_mark_at, starts_boundary }

pub spec fn is_blank(byte: u8) -> Bool { byte is ' ' | '\t' | '\r' }

pub spec fn are_blanks(text: [u8], start: Int, end: Int) -> Bool {
  0 <= start <= end <= text.size and every at in start..end { is_blank(text[at]) }
}

pub spec fn ends_in_word(text: [u8]) -> Bool { text.size > 0 and not is_blank(text[text.size - 1]) }

pub spec fn words_in(text: [u8]) -> List<List<u8>> {
  claim if ends_in_word(text) { result.size > 0 }

  last = text.last() else return []
  before = text[..text.size - 1]
  earlier = words_in(before)
  if is_blank(last) { return earlier }
  if not ends_in_word(before) { return earlier + [[last]] }
  earlier[..earlier.size - 1] + [earlier[earlier.size - 1] + [last]]
}

pub spec fn is_five_digits(word: [u8]) -> Bool {
  word.size == 5 and every byte in word { byte is '0'..='9' }
}

// How many of the words aren't five digits.
pub spec fn bad_words(text: [u8]) -> Int { words_in(text).count(word => not is_five_digits(word)) }

pub spec fn has_only_groups(text: [u8]) -> Bool {
  every word in words_in(text) { is_five_digits(word) }
}
