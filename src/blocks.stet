// Copies and compares a report's groups as two whole blocks, whatever their size. Sizes vary from
// one report to the next, so code that branched on them would often be mispredicted.
import masks

pub const block_size = 64
const window_size = 2 * block_size

pub inline fn extend(edit out: List<u8>, source: [u8], size: Size) {
  require size <= source.size

  claim out == old out + source[..size]

  if size > window_size or source.size < window_size { return out.extend(source[..size]) }

  end = out.size + size
  out.extend(source[..window_size])
  out.truncate(end)
}

pub inline fn start_alike(left: [u8], right: [u8], size: Size) -> Bool {
  require size <= left.size, size <= right.size

  claim result == (left[..size] == right[..size])

  if size > window_size or min(left.size, right.size) < window_size {
    return left[..size] == right[..size]
  }

  first = masks.bitmask_x64(k => left[k] != right[k])
  second = masks.bitmask_x64(k => left[block_size + k] != right[block_size + k])
  first_in_two(first, second) >= size
}

// The position of the first set bit in two blocks' masks, or 128 if there's none.
pub inline fn first_in_two(first: u64, second: u64) -> Size {
  claim result <= window_size
  claim every k in 0..min(result, block_size) { not has_bit(first, k) }
  claim every k in 0..result - block_size { not has_bit(second, k) }
  claim result == window_size or has_bit(first, result) or has_bit(second, result - block_size)

  (in_first, in_second) = (masks.first_set_bit(first), block_size + masks.first_set_bit(second))
  if first != 0 { in_first } else { in_second }
}
