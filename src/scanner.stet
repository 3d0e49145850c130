// Finds a feed's boundaries 64 bytes at a time, with a bit for each byte. Five-digit groups are
// ruled out by arithmetic on those masks, so only the marks and the odd words are ever visited.
import masks
import ./plain_scanner { Boundary, Kind }

const block_size = 64

// What the bytes of one block are. The first byte has the lowest bit.
data Block {
  digits: u64,
  marks: u64,
  breaks: u64,  // The marks and the blanks, either of which ends a word.
}

inline fn classify(bytes: [u8]) -> Block {
  require bytes.size == block_size

  digits = masks.bitmask_x64(k => bytes[k] -% '0' < 10)

  // '<', '=' and '>' are neighbors in ASCII.
  marks = masks.bitmask_x64(k => (bytes[k] -% '<' < 3) | (bytes[k] == '\n'))
  blanks = masks.bitmask_x64(k => (bytes[k] == ' ') | (bytes[k] == '\t') | (bytes[k] == '\r'))
  Block { digits, marks, breaks: marks | blanks }
}

// Past its end, the text reads as blanks.
inline fn block_at(text: [u8], at: Size) -> Block {
  if at + block_size <= text.size { return classify(text[at..at + block_size]) }

  var padded = [u8(' '); block_size]
  if at < text.size { padded[..text.size - at].copy_from(text[at..]) }
  classify(padded)
}

// Bit k of the result says what the mask holds for the byte that's `distance` after byte k.
inline fn ahead(mask: u64, next_mask: u64, distance: Int) -> u64 {
  require 0 < distance < block_size

  (mask >> distance) | (next_mask <<% (block_size - distance))
}

// The bytes at which five digits begin, with a break after them.
inline fn group_starts(block: Block, next: Block) -> u64 {
  var starts = block.digits & ahead(block.breaks, next.breaks, 5)
  for distance in 1..5 { starts &= ahead(block.digits, next.digits, distance) }
  starts
}

inline fn kind_at(first_byte: u8) -> Kind {
  match first_byte {
    '<' => :start_signal
    '>' => :end_signal
    '=' => :separator
    '\n' => :line_end
    else => :odd_word
  }
}

// Where the first break at or after `from` is, or else the text's end.
inline fn next_break(text: [u8], from: Size) -> Size {
  for at in from..text.size by block_size {
    breaks = block_at(text, at).breaks
    if breaks != 0 { return at + masks.first_set_bit(breaks) }
  }

  text.size
}

pub simd fn scan(text: [u8]) -> List<Boundary> {
  tested claim same as plain_scanner.scan

  var found = List<Boundary>(), block = block_at(text, 0)
  var break_before: u64 = 1  // Whether the byte before this block is a break.
  for at in 0..text.size by block_size {
    next = block_at(text, at + block_size)
    word_starts = ~block.breaks & ((block.breaks <<% 1) | break_before)
    var starts = block.marks | (word_starts & ~group_starts(block, next))
    while starts != 0 {
      lane = masks.first_set_bit(starts)
      start = at + lane
      breaks = block.breaks >> lane

      // A mark is a break itself, and is one byte long.
      end = if breaks != 0 {
        start + max(masks.first_set_bit(breaks), 1)
      } else {
        next_break(text, at + block_size)
      }

      found.push(Boundary { kind: kind_at(text[start]), start, end })
      starts = masks.clear_first_set_bit(starts)
    }

    break_before = block.breaks >> 63
    block = next
  }

  found
}
