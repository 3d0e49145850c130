expect Shape("an?-").misfits("A0x-", 0) == 0
expect Shape("an?-").misfits("x@:x+", 1) == 0b1011
expect Shape("an?-").misfits("Z9", 0) == 0b1000

test "a series of groups ends at the first byte that doesn't fit, or at the text's end" {
  sound = " 12345".repeat(50)
  for size in 0..=sound.size {
    for after in ["", "=", "/", ":", "x 12345"] {
      expect size_of_groups("EGLL{sound[..size]}{after}", 4) == size
    }
  }
}
