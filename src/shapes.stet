// Compares 64 bytes of a feed at once with the shape that they have if they're sound. One mask then
// shows where a report's separator is, or else its first group that isn't five digits.
import masks
import ./blocks { block_size }

// Byte k fits if it's from `lowest[k]` to `lowest[k] + spread[k]`.
pub type Shape { lowest: [u8; block_size], spread: [u8; block_size] }

// In a pattern, `a` stands for any capital, `n` for any digit and `?` for any byte.
table range_of(wanted: u8) -> (u8, u8) {
  'a'  => ('A', 25)
  'n'  => ('0', 9)
  '?'  => (0, 255)
  else => (wanted, 0)
}

// Any byte fits after the pattern's end.
pub fn Shape.new(pattern: [u8]) -> Shape {
  var shape = Shape { lowest: [0; block_size], spread: [255; block_size] }
  for at, wanted in pattern.first_items(block_size) {
    (shape.lowest[at], shape.spread[at]) = range_of(wanted)
  }

  shape
}

inline fn Shape.misfits_in(self, block: [u8]) -> u64 {
  require block.size == block_size

  masks.bitmask_x64(k => block[k] -% @lowest[k] > @spread[k])
}

// Has a bit for each of the 64 bytes from `at` on that doesn't fit. Past its end, the text reads as
// line ends.
pub inline fn Shape.misfits(self, text: [u8], at: Size) -> u64 {
  if at + block_size <= text.size { return @misfits_in(text[at..at + block_size]) }

  @misfits_in(padded(text, at))
}

fn padded(text: [u8], at: Size) -> [u8; block_size] {
  var block = [u8('\n'); block_size]
  if at < text.size {
    rest = text[at..].first_items(block_size)
    block[..rest.size].copy_from(rest)
  }

  block
}

// A group and the space before it.
pub const group_size = 6

const groups = " nnnnn".repeat(22)
const first_block = Shape(groups)
const second_block = Shape(groups[block_size..])

// The whole groups that two blocks have room for.
const stride = 21 * group_size

// How many bytes from `start` on fit a series of groups, each with one space before it. The last
// group may be unfinished.
pub inline fn size_of_groups(text: [u8], start: Size) -> Size {
  var at = start
  loop {
    size = blocks.first_in_two(
      first_block.misfits(text, at),
      second_block.misfits(text, at + block_size),
    )
    if size < 2 * block_size { return at - start + size }
    at += stride
  }
}
