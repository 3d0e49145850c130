// These tests drop every stretch of bytes from a feed, or put a burst of noise at every position,
// and judge what's filed by what was sent.
// Each group is one digit five times, so that no two can be spliced into a third.
import ./samples { archive_of }

// A correction, and then the original that it corrects.
const whole_feed = """
  < GBR01 2027-01-07T12Z COR01 PT01/01
  EGLL 00000 11111=
  KJFK 22222=
  >
  < GBR01 2027-01-07T12Z FIRST PT01/02
  EGLL 33333 44444=
  RJTT 55555 ...
  >
  < GBR01 2027-01-07T12Z FIRST PT02/02
  RJTT ... 66666 77777=
  KJFK 88888 99999=
  >

  """

table sent(station: Str, revision: u8) -> Str {
  "EGLL" | 1 => "00000 11111"
  "KJFK" | 1 => "22222"
  "EGLL" | 0 => "33333 44444"
  "RJTT" | 0 => "55555 66666 77777"
  "KJFK" | 0 => "88888 99999"
  _      | _ => ""
}

data Filed { station: Text, revision: u8, is_complete: Bool, text: Text }

fn filed_from(text: [u8]) -> List<Filed> {
  var filed = List<Filed>()
  for _, ledger in archive_of(text).hours {
    for number in ledger.stations.order() {
      ledger.with_history(
        number,
        history => for report in history.reports() {
          filed.push(Filed {
            station: "{ledger.stations.at(number)}",
            revision: report.bulletin().revision,
            is_complete: report.condition() is :complete,
            text: report.text().utf8_lossy(),
          })
        },
      )
    }
  }

  filed
}

fn Filed.has_stray_group(self) -> Bool {
  own = sent(@station, @revision)
  @text.words().any(word => is_sent_group(word) and not own.contains(word))
}

fn is_sent_group(word: Str) -> Bool {
  word.size == 5 and word.bytes.all(byte => byte.is_digit() and byte == word.bytes[0])
}

// The feed with `feed[start..end]` dropped.
data Dropout { feed: Str, start: Size, end: Size }

fn Dropout.received(self) -> Text { @feed[..@start] + @feed[@end..] }

const names: [Str; 3] = ["EGLL", "KJFK", "RJTT"]

// How many letters of a station's name come just before this byte, if it's in one.
fn Dropout.depth_in_name(self, at: Size) -> Int? {
  for depth in 1..=min(at, 3) {
    if names.any(name => @feed[at - depth..].starts_with(name)) { return depth }
  }

  none
}

// Whether it leaves no sign of a heading, or of whose report it ends in. That's so if it takes the
// heading's slash or the report's whole name, or if it splices two names into a third.
fn Dropout.hides_a_sender(self) -> Bool {
  lost = @feed[@start..@end]
  from_last_line = lost.cut_last('\n').1 else lost
  lost.has('/')
    or names.any(name => from_last_line.contains(name))
    or (@depth_in_name(@start) is some(depth) and @depth_in_name(@end) == depth)
}

// Whether it takes a multiple of five digits from one report, which may then still look sound.
fn Dropout.only_shortens_a_report(self) -> Bool {
  lost = @feed[@start..@end]
  digits = lost.replace(" ", "")
  digits.size % 5 == 0 and not digits.is_empty() and digits.bytes.all(byte => byte.is_digit())
}

fn each_dropout(check: fn(Dropout)) {
  lost_marks = each("", ">\n", ">\n< ", "=")
  feed = if lost_marks.is_empty() { copy whole_feed } else { whole_feed.replace(lost_marks, "") }
  start = each(0..feed.size)
  for end in start + 1..=feed.size { check(Dropout { feed, start, end }) }
}

test "a dropout that leaves any sign of a report's sender misfiles no group and hides no damage" {
  each_dropout(dropout => if not dropout.hides_a_sender() {
    received = dropout.received()
    wrong = filed_from(received).filter(filed => {
      looks_sent = filed.text == sent(filed.station, filed.revision)
      filed.has_stray_group()
        or (filed.is_complete and not looks_sent and not dropout.only_shortens_a_report())
    })

    expect (received, wrong) == (received, [])
  })
}

// The groups of a text's reports, apart from those before its first heading or after its last line.
fn groups_under_headings(text: Str) -> List<Text> {
  whole_lines = text.cut_last('\n').0
  headed = whole_lines.cut_text("GBR01").1 else ""
  headed.replace("=", " ").words().filter(is_sent_group).map(word => copy word)
}

test "nor does it cost a line before it, or a part whose heading comes after it" {
  each_dropout(dropout => {
    if dropout.hides_a_sender() { return }
    received = dropout.received()
    filed = filed_from(received)
    (before, after) = (dropout.feed[..dropout.start], dropout.feed[dropout.end..])
    lost = (groups_under_headings(before) + groups_under_headings(after)).filter(group => {
      not filed.any(report => {
        report.text.contains(group) and sent(report.station, report.revision).contains(group)
      })
    })

    expect (received, lost) == (received, [])
  })
}

test "no wrong, extra or lost byte in a repeat spoils a good NIL, whichever comes first" {
  (start, nil) = ("< GBR01 2027-01-07T12Z FIRST PT01/01\n", "EGPH NIL=\n")
  at = each(0..nil.size)
  rest = at + each(0, 1)
  for byte in -1..=255 {
    noise: List<u8> = if byte < 0 { [] } else { [u8(byte)] }
    (good, bad) = (concat([start, nil]), concat([start, nil[..at], noise, nil[rest..]]))
    for received in [good + bad, bad + good] {
      expect filed_from(received).filter(filed => filed.station == "EGPH")
        == [Filed { station: "EGPH", revision: 0, is_complete: true, text: "NIL" }]
    }
  }
}

// Whether it may end a report just as the sender would. That's so if it has a separator, and either
// starts a new line or part, or takes the place of a whole `...`.
fn passes_for_an_end(noise: Str, lost: Str) -> Bool {
  noise.has('=') and (noise.has('\n') or noise.has('<') or lost == "...")
}

test "a burst of noise misfiles no group and hides no damage, unless it passes for a report's end" {
  bytes = ["", " ", "\n", "<", ">", "=", ".", "#", "Q"]
  noise = each("=", ".", "#", " ... ") + each(bytes) + each(bytes)
  for at in 0..whole_feed.size - 3 {
    for lost in ["", whole_feed[at..at + 3]] {
      if passes_for_an_end(noise, lost) { continue }
      received = whole_feed[..at] + noise + whole_feed[at + lost.size..]

      // A name that has had a letter changed to Q can't be told from another station's.
      wrong = filed_from(received).filter(filed => {
        looks_sent = filed.text == sent(filed.station, filed.revision)
        not filed.station.has('Q')
          and (filed.has_stray_group() or (filed.is_complete and not looks_sent))
      })

      expect (received, wrong) == (received, [])
    }
  }
}
