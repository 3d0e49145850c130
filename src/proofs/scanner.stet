part of scanner

proof fn starts_are_right(
  text: [u8],
  at: Int,
  block: Block,
  next: Block,
  break_before: u64,
  k: Int,
) {
  require block.describes(text, at), next.describes(text, at + block_size), 0 <= k < block_size
  require break_before == if is_break(text, at - 1) { 1 } else { 0 }
  claim has_bit(boundary_starts(block, next, break_before), k) == starts_boundary(text, at + k)
}
