test "just the bytes that were asked for are copied, however many follow them" {
  source = List.filled_by(each(0, 127, 128, 200), at => u8(at))
  for size in 0..=source.size {
    var out: List<u8> = [255]
    extend(edit out, source, size)
    expect out == [u8(255)] + source[..size].list()
  }
}

test "a difference counts only if it's among the bytes that were asked about" {
  left = List.filled(each(127, 128, 140), u8(0))
  for at in 0..left.size {
    var right = copy left
    right[at] = 1
    expect start_alike(left, right, at) and not start_alike(left, right, at + 1)
    expect start_alike(left, left, at + 1) and not start_alike(left, right, left.size)
  }
}
