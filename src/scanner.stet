// Finds a feed's boundaries 64 bytes at a time, with a bit for each byte. Five-digit groups are
// ruled out by arithmetic on those masks, so only the marks and the odd words are ever visited.
part proofs/scanner

import masks
import ./plain_scanner {
  Boundary, Kind, are_boundaries, is_break, is_digit_at, is_group_at, is_mark_at, starts_boundary,
}

const block_size = 64

// What the bytes of one block are. The first byte has the lowest bit.
data Block {
  digits: u64,
  marks: u64,
  breaks: u64,  // The marks and the blanks, either of which ends a word.
}

// Whether these are the masks of the 64 bytes from `text[at]` on.
spec fn Block.describes(self, text: [u8], at: Int) -> Bool {
  every k in 0..block_size {
    has_bit(@digits, k) == is_digit_at(text, at + k)
      and has_bit(@marks, k) == is_mark_at(text, at + k)
      and has_bit(@breaks, k) == is_break(text, at + k)
  }
}

inline fn classify(bytes: [u8]) -> Block {
  require bytes.size == block_size

  claim result.describes(bytes, 0)

  digits = masks.bitmask_x64(k => bytes[k] -% '0' < 10)

  // '<', '=' and '>' are neighbors in ASCII.
  marks = masks.bitmask_x64(k => (bytes[k] -% '<' < 3) | (bytes[k] == '\n'))
  blanks = masks.bitmask_x64(k => (bytes[k] == ' ') | (bytes[k] == '\t') | (bytes[k] == '\r'))
  Block { digits, marks, breaks: marks | blanks }
}

// Past its end, the text reads as blanks.
inline fn block_at(text: [u8], at: Size) -> Block {
  claim result.describes(text, at)

  if at + block_size <= text.size { return classify(text[at..at + block_size]) }

  var padded = [u8(' '); block_size]
  if at < text.size { padded[..text.size - at].copy_from(text[at..]) }
  classify(padded)
}

// Bit k of the result says what the mask holds for the byte that's `distance` after byte k.
inline fn ahead(mask: u64, next_mask: u64, distance: Int) -> u64 {
  require 0 < distance < block_size

  claim every k in 0..block_size {
    has_bit(result, k)
      == (has_bit(mask, k + distance) or has_bit(next_mask, k + distance - block_size))
  }

  (mask >> distance) | (next_mask <<% (block_size - distance))
}

// The bytes at which five digits begin, with a break after them.
inline fn group_starts(block: Block, next: Block) -> u64 {
  var starts = block.digits & ahead(block.breaks, next.breaks, 5)
  for distance in 1..5 { starts &= ahead(block.digits, next.digits, distance) }
  starts
}

// The bytes of a block at which a mark or an odd word starts.
inline fn boundary_starts(block: Block, next: Block, break_before: u64) -> u64 {
  word_starts = ~block.breaks & ((block.breaks <<% 1) | break_before)
  block.marks | (word_starts & ~group_starts(block, next))
}

inline fn kind_at(first_byte: u8) -> Kind {
  match first_byte {
    '<' => :start_signal
    '>' => :end_signal
    '=' => :separator
    '\n' => :line_end
    else => :odd_word
  }
}

// Where the first break at or after `from` is, or else the text's end.
inline fn next_break(text: [u8], from: Size) -> Size {
  claim min(from, text.size) <= result <= text.size and is_break(text, result)
  claim every at in from..result { not is_break(text, at) }

  for at in from..text.size by block_size {
    breaks = block_at(text, at).breaks
    if breaks != 0 { return at + masks.first_set_bit(breaks) }
  }

  text.size
}

pub simd fn scan(text: [u8]) -> List<Boundary> {
  claim same as plain_scanner.scan
  claim are_boundaries(text, result, text.size)

  var found = List<Boundary>(), block = block_at(text, 0)
  var break_before: u64 = 1  // Whether the byte before this block is a break.
  for at in 0..text.size by block_size {
    invariant block.describes(text, at) and are_boundaries(text, found, min(at, text.size))

    next = block_at(text, at + block_size)
    var starts = boundary_starts(block, next, break_before)
    prove every k in 0..block_size { has_bit(starts, k) == starts_boundary(text, at + k) } by {
      starts_are_right(text, at, block, next, break_before, k)
    }

    spec var done = 0
    while starts != 0 {
      invariant 0 <= done <= block_size
        and at + done <= text.size
        and are_boundaries(text, found, at + done)
      invariant every k in 0..block_size {
        has_bit(starts, k) == (k >= done and starts_boundary(text, at + k))
      }

      decreases starts

      lane = masks.first_set_bit(starts)
      boundary = boundary_at(text, at, lane, block)

      proof plain_scanner.one_more(text, found, boundary)
      found.push(boundary)
      starts = masks.clear_first_set_bit(starts)
      spec done = lane + 1
    }

    prove every skipped in at + done..at + block_size {
      not has_bit(starts, skipped - at) and not starts_boundary(text, skipped)
    }

    break_before = block.breaks >> 63
    block = next
  }

  proof plain_scanner.are_unique(text, found, plain_scanner.scan(text))
  found
}

// The boundary that starts in this lane of the block at `text[at]`.
inline fn boundary_at(text: [u8], at: Size, lane: Size, block: Block) -> Boundary {
  proved require lane < block_size
    and block.describes(text, at)
    and starts_boundary(text, at + lane)

  claim result.start == at + lane and plain_scanner.is_boundary(text, result)

  start = at + lane
  breaks = block.breaks >> lane
  prove every inside in start..at + block_size {
    has_bit(breaks, inside - start) == is_break(text, inside)
  }

  // A mark is a break itself, and is one byte long.
  end = if breaks != 0 {
    start + max(masks.first_set_bit(breaks), 1)
  } else {
    next_break(text, at + block_size)
  }

  Boundary { kind: kind_at(text[start]), start, end }
}
