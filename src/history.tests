import sim
import ./samples { sample }

fn history_of(pieces: [Piece]) -> History {
  var history = History.new()
  for piece in pieces { history.add(piece) }
  history
}

fn listed(pieces: [Piece]) -> List<Text> {
  history = history_of(pieces)
  history.reports().map(found => "{found.bulletin().revision}: {found.text().utf8_lossy()}")
}

fn in_other_series(take piece: Piece) -> Piece {
  piece.heading.bulletin.series.name[4] = '2'
  piece
}

test "corrections apply in their issued order, in whatever order the parts and repeats arrive" {
  var waiting: List<Piece> = [
    sample("11111="),
    sample("11111="),
    sample("22222 ...", revision: 2, part: 1, parts: 2),
    sample("... 33333=", revision: 2, part: 2, parts: 2),
    sample("44444=", revision: 10),
  ]
  var arrived = List<Piece>()
  while not waiting.is_empty() { arrived.push(waiting.remove(each(0..waiting.size))) }
  expect listed(arrived) == ["10: 44444", "2: 22222 33333", "0: 11111"]
}

test "a truncated correction replaces a whole original" {
  expect listed([sample("22222", revision: 1), sample("11111=")]) == ["1: 22222 ...", "0: 11111"]
}

test "a late copy of an original doesn't displace its correction" {
  expect correction_stands(history_of([sample("11111=")]), sample("22222=", 1), [sample("11111=")])
}

test "a repeat that has gained or lost a `...` doesn't break up a report that came whole" {
  (good, damaged) = each<(List<Piece>, Piece)>(
    ([sample("11111 22222=", parts: 2)], sample("11111 22222 77777 ...", parts: 2)),
    (
      [sample("11111 ...", parts: 2), sample("... 22222=", part: 2, parts: 2)],
      each(sample("22222=", part: 2, parts: 2), sample("11111=", parts: 2)),
    ),
  )
  expect listed(good + [damaged]) == ["0: 11111 22222"]
  expect listed([damaged] + good) == ["0: 11111 22222"]
}

test "the copy that doesn't fit is the rival, whichever came first" {
  (good, damaged) = (sample("11111 ...", parts: 2, line: 5), sample("11111=", parts: 2, line: 9))
  rest = sample("... 22222=", part: 2, parts: 2)
  history = history_of(each<List<Piece>>([good, damaged, rest], [rest, damaged, good]))
  expect history.reports().map(found => found.rival_line()) == [9]
}

// A piece that differs from the sent one at either end or by a bad group, with any number of
// groups.
fn damaged_repeat(sent: Piece) -> Piece {
  loop {
    start = sim.one_of(["", "... "])
    groups = "77777 ".repeat(Sim.below(3)) + sim.one_of(["77777", "77777", "7x777"])
    repeat = sample(start + groups + sim.one_of(["=", " ...", ""]), 0, sent.heading.part, 4)
    if (repeat.resumes, repeat.ending, repeat.bad_groups) != (sent.resumes, sent.ending, 0) {
      return repeat
    }
  }
}

test "a report that came whole is current as it was sent, among any damaged repeats in any order" (
  span: (u8, u8),
) {
  first = span.0 % 4 + 1
  last = first + span.1 % (5 - first)
  var arrived = List<Piece>(), groups = List<Text>()
  for part in first..=last {
    (start, end) = (if part > first { "... " } else { "" }, if part < last { " ..." } else { "=" })
    groups.push("0000{part} 1111{part}")
    sent = sample("{start}0000{part} 1111{part}{end}", 0, part, 4)
    for _ in 0..Sim.below(5) {
      arrived.insert(Sim.below(arrived.size + 1), damaged_repeat(sent))
    }

    arrived.insert(Sim.below(arrived.size + 1), sent)
  }

  expect listed(arrived) == ["0: {groups.join(" ")}"]
}

test "if two series carry one revision, the sounder report is current" {
  expect listed([sample("11111"), in_other_series(sample("11111 22222="))])
    == ["0: 11111 22222", "0: 11111 ..."]
}

test "a NIL gives way to a real report from another part or series, whichever comes first" {
  (text, is_real) = each(
    (each("11111=", "1x111=", "11111", "11111 ...", "... 11111="), true),
    (each("", "=", "1x111", "1x111 ...", "... ="), false),
  )
  part = each(1, 3)
  other = each(sample(text, part: u8(part), parts: 3), in_other_series(sample(text)))
  nil = sample("NIL=", part: 2, parts: 3)
  history = history_of(each<List<Piece>>([nil, other], [other, nil]))
  reports = history.entry()
  expect reports.map(found => found.is_nil()) == [not is_real, is_real]
  expect reports[0].rival_line() == none
}

test "but a NIL in a correction doesn't give way to an original, from any series" {
  original = each(sample("11111="), in_other_series(sample("11111=")))
  expect listed([original, sample("NIL=", revision: 1), original]) == ["1: NIL", "0: 11111"]
}

test "two series are rivals only if they differ about one revision" {
  (other, rival_line) = each<(Piece, Int?)>(
    (sample("11117=", revision: 1, line: 9), 9),
    (sample("11111=", revision: 1, line: 9), none),
    (sample("1111x=", revision: 1, line: 9), none),
    (sample("11117=", revision: 0, line: 9), none),
  )
  history = history_of([sample("11111=", revision: 1), in_other_series(other)])
  reports = history.entry()
  expect reports[0].rival_line() == rival_line
}

test "a piece's effect is known if it's a repeat, or from another revision than the latest" {
  history = history_of([sample("11111="), sample("22222=", revision: 1)])
  expect History.new().effect_of(sample("11111=")) == :replaces
  expect history.effect_of(sample("22222=", revision: 2)) == :replaces
  expect history.effect_of(sample("33333=")) == :nothing
  expect history.effect_of(sample("22222=", revision: 1, line: 9)) == :nothing
  expect history.effect_of(sample("22227=", revision: 1)) == :unknown
  expect history.effect_of(in_other_series(sample("22222=", revision: 1))) == :unknown
}
