part of plain_scanner

pub proof fn one_more(text: [u8], found: [Boundary], next: Boundary) {
  require are_boundaries(text, found, next.start), is_boundary(text, next)
  claim are_boundaries(text, found + [next], next.start + 1)
}

// A text has only one list of boundaries.
pub proof fn are_unique(text: [u8], left: [Boundary], right: [Boundary]) {
  require are_boundaries(text, left, text.size), are_boundaries(text, right, text.size)
  claim left == right
}
