// These tests send copies of a station's parts in any order, and judge the printed entry by all the
// copies that were sent. Their rules share no code with the program's.
import sim
import ./listing
import ./outstanding { Outstanding }
import ./samples { archive_of }

// `words` is all after the station's name, but for a separator.
data Sent { revision: Str, part: Int, words: Text, is_cut: Bool, line: Int }

fn Sent.is_sound(self) -> Bool { not @is_cut and not @words.has('#') }

fn Sent.text(self) -> Text {
  end = if @is_cut or @words.ends_with("...") { "" } else { "=" }
  "< GBR01 2027-01-07T12Z {@revision} PT0{@part}/03\nEGLL {@words}{end}\n>\n"
}

fn any_copies(count: Int) -> List<Sent> {
  parts = 1 + Sim.below(3)
  List.filled_by(count, at => {
    start = sim.one_of(["", "", "", "... "])
    groups = sim.one_of(["11111", "11111", "22222", "11111 22222", "11111 2#222"])
    end = sim.one_of(["", "", "", " ..."])
    words = if Sim.below(6) == 0 { "NIL" } else { "{start}{groups}{end}" }
    Sent {
      revision: sim.one_of(["FIRST", "FIRST", "FIRST", "COR01"]),
      part: 1 + Sim.below(parts),
      words,
      is_cut: end.is_empty() and Sim.below(8) == 0,
      line: 3 * at + 2,
    }
  })
}

fn printed_for(sent: [Sent]) -> Text {
  archive = archive_of(sent.map(one => one.text()).join(""))
  var out = List<u8>()
  for _, ledger in archive.hours { listing.put_reports(edit out, ledger, Outstanding.new()) }
  out.utf8_lossy()
}

// The first copy of each sound version of this one's part, and how many copies it has.
fn versions_beside(sent: [Sent], one: Sent) -> List<(Sent, Int)> {
  sound = sent.filter(other => {
    (other.revision, other.part) == (one.revision, one.part) and other.is_sound()
  })

  firsts = sound.filter(first => {
    not sound.any(other => other.words == first.words and other.line < first.line)
  })

  firsts.map(first => (first, sound.count(other => other.words == first.words)))
}

// At how many of its ends it has a `...` just if the bulletin has more from the station there.
fn fit(sent: [Sent], one: Sent) -> Int {
  same_bulletin = sent.filter(other => other.revision == one.revision)
  Int(one.words.starts_with("...") == same_bulletin.any(other => other.part < one.part))
    + Int(one.words.ends_with("...") == same_bulletin.any(other => other.part > one.part))
}

// The copies that a report's line gives as its source.
fn sources(sent: [Sent], printed: Str) -> List<Sent> {
  source = printed.cut_text("(GBR01, line ").1 else panic("a report has a source")
  lines = source.cut(',').0.trim_suffix(")").split('+').list()
  sent.filter(one => lines.has("{one.line}")).sorted_by(one => one.part)
}

test "the version that fits best and then has most copies is shown, with every other below it" (
  count: u8,
) {
  sent = any_copies(count % 24)
  printed = printed_for(sent)
  var expected = "", shown = List<Sent>()
  for report in printed.lines().filter(line => not line.trim().starts_with("or ")) {
    expected.add("{report}\n")
    var first_other: Int? = none
    for source in sources(sent, report) {
      shown.push(source)
      versions = versions_beside(sent, source)
      (best, _) = versions.max_by(((first, copies)) => {
        (
          fit(sent, first),
          copies,
          first.words.words().list().count(word => word.size == 5),
          -first.line,
        )
      }) else continue

      expect (source, report.contains(best.words.trim_chars(ascii_set(". ")))) == (best, true)
      for (first, copies) in versions.filter(((first, _)) => first != best) {
        counted = if copies > 1 { ", {copies} copies" } else { "" }
        expected.add("{" ".repeat(26)}or        {first.words} (line {first.line}{counted})\n")
        first_other = first_other else first.line
      }
    }

    // With no other version, only a report from another part can differ.
    named = sent.first_where(one => report.ends_with(", line {one.line} differs)"))
    match first_other {
      some(line) => expect named?.line == line
      none => expect sources(sent, report).all(source => named?.part != source.part)
    }
  }

  expect printed == expected
  expect sent.all(one => {
    shown.count(source => (source.revision, source.part) == (one.revision, one.part)) == 1
  })
}

test "however many copies of an original come, its one correction is current" (count: u8) {
  var sent = any_copies(count % 64).map(one => Sent { ..one, revision: "FIRST" })
  correction = Sent { revision: "COR01", part: 1, words: "33333", is_cut: false, line: 0 }
  sent.insert(Sim.below(sent.size + 1), correction)
  expect printed_for(sent).starts_with("2027-01-07T12Z EGLL COR01 complete  33333 (")
}
