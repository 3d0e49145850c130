import sim
import ./feeds

const first = "GBR01 2027-01-07T12Z FIRST PT01/01"
const correction = "GBR01 2027-01-07T12Z COR01 PT01/01"

fn events_in(feed: [u8]) -> List<Event> {
  expect_skim_agrees(feed)
  var cutter = Cutter.new()
  cutter.read(feed) + cutter.finish()
}

fn piece_of(heard: Heard) -> Piece {
  match heard {
    :sound(sound) => sound.to_piece()
    :other(piece) | :misfiled(piece) => piece
  }
}

fn expect_skim_agrees(feed: [u8]) {
  var reader = Cutter.new(), skimmer = Cutter.new(), pieces = List<Event>()
  events = reader.read(feed)
  others =
    skimmer.skim(feed, StationList.empty(), (take heard) => pieces.push(:piece(piece_of(heard))))
  expect pieces == events.filter(event => event is :piece(_))
  expect others == events.filter(event => event is not :piece(_))
  expect skimmer == reader
}

// Each piece, with its revision and with the marks that it had.
fn pieces_in(feed: [u8]) -> List<Text> {
  events_in(feed).filter_map(event => {
    :piece(found) = event else return none
    start = if found.resumes { "..." } else { "" }
    end = match found.ending {
      :closed => "="
      :nil => "NIL="
      :continued => "..."
      :cut => ""
    }

    groups = damage.printable(found.groups)
    "{found.heading.bulletin.revision} {found.station} {start}{groups}{end}"
  })
}

fn damage_in(feed: [u8]) -> List<Text> {
  events_in(feed).filter_map(event => {
    if event is :damage(line, found) { "{line}: {found}" } else { none }
  })
}

fn bulletin(body: Str) -> Text { "< {first}\n{body}\n>\n" }

test "a clean bulletin is cut into its reports, however it's spaced" {
  feed = each(
    bulletin("EGLL 11111 22222=\nEGPH 33333="),
    bulletin("  EGLL  11111\t22222 = \r\n\r\nEGPH 33333=\r"),
    bulletin("EGLL 11111 22222=EGPH 33333="),
    "<\n{first} EGLL 11111 22222= EGPH 33333=>",
  )
  expect pieces_in(feed) == ["0 EGLL 11111 22222=", "0 EGPH 33333="]
  expect damage_in(feed) == []
}

test "any run of blanks between groups becomes one space" (gaps: List<u8>) {
  blanks = [" ", "\t", "\r", "  ", " \t\r "]
  uneven = "1" + gaps.map(gap => "{blanks[gap % 5]}{gap}").join("")
  expect evenly_spaced(uneven) == uneven.words().list().join(" ").bytes
}

test "a report may go on from one part to the next" {
  feed = bulletin("EGLL ... 11111=\nEGPH ... 22222 ...\nEGCC 33333 ...")
  expect pieces_in(feed) == ["0 EGLL ...11111=", "0 EGPH ...22222...", "0 EGCC 33333..."]
  expect damage_in(feed) == []
}

test "a missing separator doesn't merge two reports" {
  feed = bulletin("EGLL 11111{each("\n", " ", "")}EGPH 22222=")
  expect pieces_in(feed) == ["0 EGLL 11111", "0 EGPH 22222="]
}

test "nor does it if the next station's name is damaged too" {
  name = each("EG#H", "EG1H", "EGH", "EGXPH", "EG PH", "E GPH", "EGP H", "####", "egph")
  pieces = pieces_in(bulletin("EGLL 11111{each("\n", " ", "")}{name} 22222=\nEGCC 33333="))
  expect not pieces[0].contains("22222") and not pieces[0].ends_with("=")
  expect pieces[1..] == ["0 EGCC 33333="]
}

test "nor if a dropout joins the end of that name to a group" {
  word = each("222PH", "22222H", "2H")
  expect pieces_in(bulletin("EGLL 11111 {word} 33333=\nEGCC 44444="))
    == ["0 EGLL 11111", "0 EGCC 44444="]
}

test "a group that isn't five digits is kept and counted" {
  feed = bulletin("EGLL 1111 22222 3x3x3 444444=")
  expect pieces_in(feed) == ["0 EGLL 1111 22222 3x3x3 444444="]
  expect events_in(feed).any(event => event is :piece(found) and found.bad_groups == 3)
  expect damage_in(feed) == ["2: the report from EGLL is garbled"]
}

test "a separator in the middle of a report doesn't make it look whole" {
  expect pieces_in(bulletin("EGLL 11111=22222=")) == ["0 EGLL 11111"]
  expect pieces_in(bulletin("EGLL 11111= ...")) == ["0 EGLL 11111"]
}

test "nor does one that has more noise after it, or a `...` in the middle" {
  rest = each("=#222 33333=", "==222 33333=", "=>222 33333=", "=# ...", "... 33333=")
  expect pieces_in(bulletin("EGLL 11111 {rest}")) == ["0 EGLL 11111"]
}

test "noise after a report's end doesn't spoil it, and nor do the digits of what comes next" {
  after = each("#", "=", "#EGPH 22222=", "><7 {first}", "#{first}", "\n22222=")
  expect pieces_in(bulletin("EGLL 11111={after}"))[0] == "0 EGLL 11111="
}

test "a NIL is no damage, with any blanks, and any separator that would end another report" {
  (before, after) = (each(" ", "\t \r"), each("", " ", "\t \r"))
  feed = bulletin("EGPH{before}NIL{after}={each("\n", "\r\n", "", " ", "=")}EGCC 33333=")
  expect pieces_in(feed) == ["0 EGPH NIL=", "0 EGCC 33333="]
  expect damage_in(feed) == []
}

test "a NIL may follow a report that's broken off, or end the feed" {
  expect pieces_in("< {first}\nEGLL 11111EGPH NIL=") == ["0 EGLL 11111", "0 EGPH NIL="]
}

test "a NIL outside any bulletin is skipped, as any report is" {
  expect damage_in("EGPH NIL=") == ["1: skipped a report from EGPH that has no heading"]
}

test "anywhere else, the word is read as any three capitals are, but is no sign of a heading" {
  text = each(
    "EGPH {each("11111 ", "1#111 ", "... ", "\n", "=", ">", "1", "NIL ")}NIL=",
    "EGPH NIL{each(" 11111=", " ...", " ...=", "", "\n=", ">=", "#=", "=11111", "= #...")}",
    "{each("", "EGPH", "EG#H ")}NIL=",
  )
  (feed, other) = (bulletin(text), bulletin(text.replace("NIL", "NIX")))
  expect pieces_in(feed) == pieces_in(other)

  // Three dots are enough by themselves to end the bulletin.
  is_abandoned = text.ends_with("...")
  notices = damage_in(other).filter(notice => is_abandoned or not notice.ends_with(" ends here"))
  expect damage_in(feed) == notices.map(notice => notice.replace("NIX", "NIL"))
  expect keeps_next_report(text) == not (is_abandoned or text.has('>'))
}

test "a feed may end in the middle of a report" {
  feed = "< {first}\nEGLL 11111 22"
  expect pieces_in(feed) == ["0 EGLL 11111 22"]
  expect damage_in(feed) == ["2: the report from EGLL is truncated", "2: {first} never closed"]
}

test "a heading is recognized without the end signal or the start signal before it" {
  feed = "< {correction}\nEGLL 11111{each("\n< ", "<", "\n", " ")}{first}\nEGPH 22222=\n>"
  expect pieces_in(feed) == ["1 EGLL 11111", "0 EGPH 22222="]
  expect damage_in(feed).any(line => line.ends_with("{correction} never closed"))
}

test "a heading is recognized in the middle of a group" {
  feed = "< {correction}\nEGLL 11111 22{first}\nEGPH 33333=\n>"
  expect pieces_in(feed) == ["1 EGLL 11111", "0 EGPH 33333="]
  expect damage_in(feed) == [
    "2: the report from EGLL is truncated",
    "2: skipped unreadable text: 22",
    "2: {correction} never closed",
    "2: {first} has no start signal",
  ]
}

test "the reports after a damaged heading aren't filed under the one before" {
  remains = each("<", "< GBR01 2027-", "GBR01 2027-01-07T12Z FIRS PT01/01", "PT01/01", "#%&#%&")
  feed = "< {correction}\nEGLL 11111=\n{remains}\nEGPH 22222=\n>"
  expect pieces_in(feed) == ["1 EGLL 11111="]
  expect damage_in(feed).has("4: skipped a report from EGPH that has no heading")
}

test "nor are they if a dropout leaves only the heading's end" {
  remains = each("=\n", " ", " 22") + each("T01/01", "1/01", "/01")
  feed = "< {correction}\nEGLL 11111{remains}\nEGPH 33333=\n>"
  expect pieces_in(feed).size == 1 and pieces_in(feed)[0].trim_suffix("=") == "1 EGLL 11111"
}

test "a speck of noise doesn't cost the rest of the bulletin" {
  feed = bulletin("EGLL 11111=\n{each("#", "12345", "22222=", "EG#H 22222=")}\nEGCC 33333=")
  expect pieces_in(feed) == ["0 EGLL 11111=", "0 EGCC 33333="]
  expect damage_in(feed).size == 1
}

test "noise ends the bulletin from its third odd byte, or its seventh if it ends as a report does" {
  (most, end) = each((2, ""), (6, "="))
  count = each(most, most + 1)
  pieces = pieces_in(bulletin("{"#".repeat(count)} 22222{end}\nEGCC 33333="))
  expect pieces.join("") == if count == most { "0 EGCC 33333=" } else { "" }
}

fn keeps_next_report(text: [u8]) -> Bool {
  pieces_in(concat(["< {first}\n", text, "\nEGLL 33333=\n>\n"])).has("0 EGLL 33333=")
}

test "no wrong, extra or lost byte in a NIL costs the next report, unless it would in figures" {
  (nil, figures) = ("EGCC NIL=", "EGCC 123=")
  at = each(0..=nil.size)
  rest = min(at + each(0, 1), nil.size)
  for byte in -1..=255 {
    noise: List<u8> = if byte < 0 { [] } else { [u8(byte)] }
    expect keeps_next_report(concat([nil[..at], noise, nil[rest..]]))
      or not keeps_next_report(concat([figures[..at], noise, figures[rest..]]))
  }
}

test "wherever NIL stands in unreadable text, just the other bytes decide if the bulletin ends" (
  count: u8,
) {
  scraps =
    List.filled_by(count % 12, _ => sim.one_of(["NIL", "NIL", "#", "#", "LI#", "7", " ", "/"]))
  (most, end) = sim.one_of([(2, ""), (6, "=")])
  odd_bytes = scraps.sum(scrap => if scrap.has('#') { scrap.size } else { 0 })
  text = scraps.join("") + end
  expect (text, keeps_next_report(text)) == (text, odd_bytes <= most and not text.has('/'))
}

test "noise is quoted briefly, and can't control a terminal" {
  expect damage_in(concat([[u8(27), 255], "x".repeat(50)]))
    == ["1: skipped unreadable text: ??{"x".repeat(38)} and 12 more bytes"]
}

test "skimming a generated feed finds what reading it does" (parts: u8) {
  expect_skim_agrees(feeds.any_feed(parts % 32))
}

test "so does skimming a report of any size, at any distance from the text's end" {
  after = "\n".repeat(each(0, 1, 60, 140))
  for size in 0..300 {
    expect_skim_agrees("< {first}\nEGLL{" 12345".repeat(50)[..size]}={after}")
  }
}

test "skimming finds what reading does, with one wrong, extra or lost byte at any position" {
  noise = each("", " ", "\r", "\n", "<", ">", "=", ".", "/", "0", "9", ":", "@", "A", "Z", "[", "é")
  damaged =
    bulletin("EGLL ... 11111=\nEGPH 22222=\r\nEGCC=\nEGBB NIL=\nEGAA 33333=\nEGKK 44444 ...")

  // The innermost loop only runs when there are two whole blocks left.
  feed = concat([damaged, " ".repeat(each(0, 128))])
  for at in 0..damaged.size {
    expect_skim_agrees(concat([feed[..at], noise, feed[at..]]))
    expect_skim_agrees(concat([feed[..at], noise, feed[at + 1..]]))
    expect_skim_agrees(concat([feed[..at], noise]))
  }
}
