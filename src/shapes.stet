// Compares 64 bytes of a feed at once with the shape that they have if they're sound. One mask then
// shows where a report's separator is, or else its first group that isn't five digits.
part proofs/shapes

import masks
import ./blocks { block_size }

// Byte k fits if it's from `lowest[k]` to `lowest[k] + spread[k]`.
pub type Shape { lowest: [u8; block_size], spread: [u8; block_size] }

// In a pattern, `a` stands for any capital, `n` for any digit and `?` for any byte.
table range_of(wanted: u8) -> (u8, u8) {
  'a'  => ('A', 25)
  'n'  => ('0', 9)
  '?'  => (0, 255)
  else => (wanted, 0)
}

// Any byte fits after the pattern's end.
pub fn Shape.new(pattern: [u8]) -> Shape {
  var shape = Shape { lowest: [0; block_size], spread: [255; block_size] }
  for at, wanted in pattern.first_items(block_size) {
    (shape.lowest[at], shape.spread[at]) = range_of(wanted)
  }

  shape
}

// Past its end, the text reads as line ends.
pub spec fn byte_at(text: [u8], at: Int) -> u8 { text.get(at) else '\n' }

pub spec fn Shape.allows(self, k: Int, byte: u8) -> Bool {
  0 <= k < block_size and byte -% @lowest[k] <= @spread[k]
}

inline fn Shape.misfits_in(self, block: [u8]) -> u64 {
  require block.size == block_size

  claim every k in 0..block_size { has_bit(result, k) == not @allows(k, block[k]) }

  masks.bitmask_x64(k => block[k] -% @lowest[k] > @spread[k])
}

// Has a bit for each of the 64 bytes from `at` on that doesn't fit.
pub inline fn Shape.misfits(self, text: [u8], at: Size) -> u64 {
  claim every k in 0..block_size { has_bit(result, k) == not @allows(k, byte_at(text, at + k)) }

  if at + block_size <= text.size { return @misfits_in(text[at..at + block_size]) }

  @misfits_in(padded(text, at))
}

fn padded(text: [u8], at: Size) -> [u8; block_size] {
  claim every k in 0..block_size { result[k] == byte_at(text, at + k) }

  var block = [u8('\n'); block_size]
  if at < text.size {
    rest = text[at..].first_items(block_size)
    block[..rest.size].copy_from(rest)
  }

  block
}

// A group and the space before it.
pub const group_size = 6

const groups = " nnnnn".repeat(22)
const first_block = Shape(groups)
const second_block = Shape(groups[block_size..])

// The whole groups that two blocks have room for.
const stride = 21 * group_size

// Whether the byte belongs at this distance from the start of a series of groups.
pub spec fn fits_groups(distance: Int, byte: u8) -> Bool {
  if distance % group_size == 0 { byte == ' ' } else { byte is '0'..='9' }
}

// Whether `text[start..end]` is a series of groups, of which the last may be unfinished.
pub spec fn are_groups(text: [u8], start: Int, end: Int) -> Bool {
  0 <= start <= end <= text.size and every at in start..end { fits_groups(at - start, text[at]) }
}

pub spec fn are_whole_groups(text: [u8], start: Int, end: Int) -> Bool {
  are_groups(text, start, end) and (end - start) % group_size == 0
}

// How many bytes from `start` on fit a series of groups, each with one space before it. The last
// group may be unfinished.
pub inline fn size_of_groups(text: [u8], start: Size) -> Size {
  proved require start <= text.size

  claim are_groups(text, start, start + result)
  claim not fits_groups(result, byte_at(text, start + result))

  var at = start
  loop {
    invariant are_groups(text, start, at) and (at - start) % group_size == 0

    size = blocks.first_in_two(
      first_block.misfits(text, at),
      second_block.misfits(text, at + block_size),
    )
    prove every next in at..at + min(size + 1, 2 * block_size) {
      fits_groups(next - start, byte_at(text, next)) == (next < at + size)
    } by {
      blocks_allow_groups((next - at) % block_size, byte_at(text, next))
    }

    if size < 2 * block_size { return at - start + size }
    at += stride
  }
}
