import ./samples { sample }

// A sound piece of `count` groups, which are at the start of `rest`.
fn sound(
  rest: [u8],
  count: Size,
  line: Int = 1,
  revision: u8 = 0,
  resumes: Bool = false,
  is_continued: Bool = false,
) -> SoundPiece {
  Piece { heading, station, .. } = sample("11111=", revision)
  (hour, issue) = (heading.bulletin.hour, heading.issue())
  SoundPiece(hour, issue, station, rest, count * 6, line, resumes, is_continued)
}

// Files the pieces in a ledger and in a history, which have to agree, and says if the entry is
// lone.
fn stays_lone(pieces: [SoundPiece]) -> Bool {
  var ledger = Ledger.new(pieces[0].hour), history = History.new()
  for piece in pieces {
    ledger.add(:sound(piece))
    history.add(piece.to_piece())
  }

  expect ledger.with_history(0, filed => filed == history)
  ledger.entries[0] is :lone(_)
}

test "a report stays lone while only exact repeats of it come" {
  expect stays_lone([sound(" 11111=", 1), sound(" 11111 ", 1, line: 5)])
}

test "anything else gives it a history, which has all that was heard before" {
  first = sound(" 11111 22222", 2)
  other = each(
    sound(" 11111 22222", 1),
    sound(" 11111 22223", 2),
    sound(" 11111 22222", 2, resumes: true),
    sound(" 11111 22222", 2, is_continued: true),
    sound(" 11111 22222", 2, revision: 1),
  )
  expect not stays_lone([first, first, other, first])
  expect not stays_lone([other, first])
}

test "a lone report's small fields put no limit on its copies or its groups" {
  expect not stays_lone(List.filled(1 << 16, sound(" 11111", 1)))
  expect not stays_lone([sound(" 11111".repeat(11_000), 11_000)])
}
