// Which corrections are outstanding, and how the default view and the roll call name them.
import sim
import server/scenarios { CommandResult }
import ../feeds { copies_of, in_any_order, part_of }
import ../heading
import ../main { disputed_on, result_of, roll_call }

test "a correction that never came is noted on the reports that it may replace, and listed"
    with scenarios {
  input = part_of("FIRST PT01/01", "EGLL 10112 20087=\nEGPH 10054 20031=")
    + part_of("COR02 PT01/01", "EGPH 10055 20031=")
  stdout = """
    2027-01-07T12Z EGLL FIRST complete  10112 20087 (GBR01, line 2, COR01 outstanding)
    2027-01-07T12Z EGPH COR02 complete  10055 20031 (GBR01, line 6)
                    was FIRST complete  10054 20031 (GBR01, line 3)

    """
  stderr = "bulletins: GBR01 2027-01-07T12Z lacks COR01\n"
  expect result_of(input) == CommandResult { exit_code: 1, stdout, stderr }

  other_view = result_of(input, "--show {each("changes", "bulletins")}")
  expect (other_view.exit_code, other_view.stderr) == (1, stderr)
  expect not other_view.stdout.contains("outstanding")
}

test "corrections that come late aren't outstanding, and nor is a FIRST that never came"
    with scenarios {
  input = part_of("COR02 PT02/02", "EGPH 10056=")
    + part_of("COR01 PT01/01", "EGLL 10113=")
    + part_of("COR02 PT01/02", "EGCC 10099=")
  stdout = """
    2027-01-07T12Z EGCC COR02 complete  10099 (GBR01, line 8)
    2027-01-07T12Z EGLL COR01 complete  10113 (GBR01, line 5)
    2027-01-07T12Z EGPH COR02 complete  10056 (GBR01, line 2)

    """
  expect result_of(input) == CommandResult { stdout }
}

test "a correction is outstanding if one bulletin of it lacks a part, though another is whole"
    with scenarios {
  (early, late) = each(("01/01", "01/02"), ("01/02", "01/01"))
  input = part_of("COR98 PT01/01", "EGLL 11111=")
    + part_of("COR99 PT{early}", "")
    + part_of("COR99 PT{late}", "")
  expect result_of(input).stdout
    == "2027-01-07T12Z EGLL COR98 complete  11111 (GBR01, line 2, COR99 outstanding)\n"
}

test "the note comes last on a report's own line, and one line lists all that a series lacks"
    with scenarios {
  input = copies_of("FIRST PT01/01", ["EGLL 11111=", "EGLL 11117="])
    + part_of("COR02 PT01/01", "")
    + part_of("COR04 PT01/01", "")
  stdout = """
    2027-01-07T12Z EGLL FIRST disputed  11111 (GBR01, line 2, 2 copies, line 5 differs, COR01 outstanding)
                              or        11117 (line 5)

    """
  stderr = "bulletins: GBR01 2027-01-07T12Z lacks COR01, COR03\n{disputed_on(2)}"
  expect result_of(input) == CommandResult { exit_code: 1, stdout, stderr }
}

test "a report names the lowest later correction of its series and hour that's outstanding"
    with scenarios {
  input = part_of("FIRST PT01/01", "EGCC 10098=\nEGLL 10112=\nEGPH 10054=")
    + part_of("COR01 PT02/02", "EGPH 10055=")
    + part_of("COR03 PT01/01", "EGCC 10099=")
    + part_of("FIRST PT01/01", "LFPG 10131=", "FRA01")
    + part_of("FIRST PT01/01", "EGLL 10120=", hour: "2027-01-07T13Z")
  stdout = """
    2027-01-07T12Z EGCC COR03 complete  10099 (GBR01, line 10)
                    was FIRST complete  10098 (GBR01, line 2)
    2027-01-07T12Z EGLL FIRST complete  10112 (GBR01, line 3, COR01 outstanding)
    2027-01-07T12Z EGPH COR01 complete  10055 (GBR01, line 7, COR02 outstanding)
                    was FIRST complete  10054 (GBR01, line 4)
    2027-01-07T12Z LFPG FIRST complete  10131 (FRA01, line 13)
    2027-01-07T13Z EGLL FIRST complete  10120 (GBR01, line 16)

    """
  stderr = """
    bulletins: GBR01 2027-01-07T12Z COR01 in 2 parts lacks PT01
    bulletins: GBR01 2027-01-07T12Z lacks COR02

    """
  expect result_of(input) == CommandResult { exit_code: 1, stdout, stderr }
}

// A part that was sent. Each series and hour has two stations of its own, one for each part.
data SentPart { series: Str, hour: Str, revision: u8, part: Int, has_report: Bool, is_lost: Bool }

fn SentPart.station(self) -> Text { "{@series[..3]}{["A", "B"][@part - 1]}" }

fn any_sent_parts() -> List<SentPart> {
  var sent = List<SentPart>()
  for (series, hour) in [("GBR01", "09"), ("GBR01", "12"), ("FRA01", "12")] {
    for revision in 0..=u8(Sim.below(5)) {
      for part in 1..=2 {
        (has_report, is_lost) = (revision == 0 or Sim.below(2) == 0, Sim.below(3) == 0)
        one = SentPart { series, hour, revision, part, has_report, is_lost }
        sent.insert(Sim.below(sent.size + 1), one)
      }
    }
  }

  sent
}

test "whichever parts are lost, a report that may be out of date says so, if the feed shows it" (
  _run: u8,
) with scenarios {
  sent = any_sent_parts()
  came = sent.filter(one => not one.is_lost)
  run = result_of(
    came
      .map(one => {
        issue = "{heading.revision_text(one.revision)} PT0{one.part}/02"
        report = if one.has_report { "{one.station()} 11111=" } else { "" }
        part_of(issue, report, one.series, "2027-01-07T{one.hour}Z")
      })
      .join("")
  )

  for printed in run.stdout.lines() {
    [hour, station, revision, ..] = printed.words().list() else continue
    if hour == "was" {
      expect not printed.contains("outstanding")
      continue
    }

    shown = revision.trim_prefix("COR").to_int() else 0
    own = sent.filter(one => one.series[..3] == station[..3] and one.hour == hour[11..13])
    missed = own.filter(lost => {
      left_a_trace = own.any(other => not other.is_lost and other.revision >= lost.revision)
      lost.is_lost and lost.revision > shown and left_a_trace
    })

    lowest = missed.map(lost => lost.revision).min() else {
      expect not printed.contains("outstanding")
      continue
    }

    expect (printed.cut_last(',').1, run.exit_code) == (" COR0{lowest} outstanding)", 1)
  }
}

test "a correction with text skipped is outstanding, though no part of it is listed as lacking"
    with scenarios {
  input = part_of("FIRST PT01/01", "EGLL 10112=\nEGPH 10054=")
    + part_of("COR01 PT01/01", "EGPH 10055=\n###\nEGLL 10999=")
  stdout = """
    2027-01-07T12Z EGLL FIRST complete  10112 (GBR01, line 2, COR01 outstanding)
    2027-01-07T12Z EGPH COR01 complete  10055 (GBR01, line 6)
                    was FIRST complete  10054 (GBR01, line 3)

    """
  stderr = """
    bulletins: line 7: skipped unreadable text: ###
    bulletins: line 7: that may have been a heading, so GBR01 2027-01-07T12Z COR01 PT01/01 ends here
    bulletins: line 8: skipped a report from EGLL that has no heading

    """
  expect result_of(input) == CommandResult { exit_code: 1, stdout, stderr }
  expect not result_of(input, "--show bulletins").stdout.contains("lacks")
}

test "a correction that's cut off or loses a name leaves stations wanting, and a FIRST doesn't"
    with scenarios {
  input = part_of("COR01 PT01/01", "EGPH 10055=").trim_suffix(">\n")
    + part_of("FIRST PT01/01", "EGLL 10112=\nEGPH 10054=")
    + part_of("FIRST PT01/01", "LFPG 10131=", "FRA01")
    + part_of("COR01 PT01/01", "LF#G 10132=", "FRA01")
    + part_of("FIRST PT01/01", "EDDF 10140=", "DEU01").trim_suffix(">\n")
  stdout = """
    2027-01-07T12Z EGLL COR01 outstanding (GBR01)
    2027-01-07T12Z LFPG COR01 outstanding (FRA01)
    2027-01-07T12Z 2 of 4 in hand

    """
  run = roll_call("GBR01 1h EGLL EGPH\nFRA01 1h LFPG\nDEU01 1h EDDF\n", input)
  expect (run.exit_code, run.stdout) == (1, stdout)
}

test "a correction that never closes is outstanding for the stations that it didn't bring"
    with scenarios {
  input = part_of("COR01 PT01/01", "EGLL 10112 20087 39990=").trim_suffix(">\n")
    + part_of("FIRST PT02/02", "EGPH ... 39871=")
    + part_of("FIRST PT01/02", "EGCC 10098 200EGLL 10112 20087 39984=\nEGPH 10054 20031 ...")
  stdout = """
    2027-01-07T12Z EGCC FIRST truncated 10098 [200] ... (GBR01, line 7, COR01 outstanding)
    2027-01-07T12Z EGLL COR01 complete  10112 20087 39990 (GBR01, line 2)
                    was FIRST complete  10112 20087 39984 (GBR01, line 7)
    2027-01-07T12Z EGPH FIRST complete  10054 20031 39871 (GBR01, line 8+4, COR01 outstanding)

    """
  stderr = """
    bulletins: line 3: GBR01 2027-01-07T12Z COR01 PT01/01 never closed
    bulletins: line 7: the report from EGCC is truncated

    """
  expect result_of(input) == CommandResult { exit_code: 1, stdout, stderr }
}

test "one copy of each part that's read through is enough, even if its reports are damaged"
    with scenarios {
  input = part_of("FIRST PT01/01", "EGLL 10112=\nEGPH 10054=")
    + part_of("COR01 PT01/02", "###\nEGPH 10055=")
    + part_of("COR01 PT02/02", "EGCC 1#099=\nEGKK 10101")
    + part_of("COR01 PT01/02", "EGPH 10055=")
    + "< GBR01 2027-01-07T12Z COR01 PT02/02\n"
  run = roll_call("GBR01 1h EGLL EGPH\nGBR01 24h EGCC EGKK\n", input)
  expect (run.exit_code, run.stdout) == (0, "2027-01-07T12Z 2 of 2 in hand\n")
}

// What may come of a copy after its heading, and whether that's all read as far as its `>`.
const fates: List<(Text, Bool)> = [
  ("\nEGPH 22222=\n>\n", true),
  (">", true),
  (" EGPH NIL= = >", true),
  ("\nEGPH 2#222=\nEGCC 22222\nLFPG 22222=\n>\n", true),
  ("\nEGPH 22222=\n>###\n>\n", true),
  ("\n", false),
  ("\nEGPH 22222=\n", false),
  ("\nEGPH 22222=\n<\nEGLL 22222=\n>\n", false),
  ("\n###\nEGLL 22222=\n>\n", false),
  ("\nEG#L 22222=\nEGPH 22222=\n>\n", false),
  ("\nEGPH 22222=22222=\n>\n", false),
  ("\nEGPH 22222=\n#>>\n", false),
]

test "in any order, an original is in hand just if each part of its corrections was read through" (
  _run: u8,
) with scenarios {
  var copies = List<Text>(), expected = ""
  for hour in ["2027-01-07T11Z", "2027-01-07T12Z"] {
    copies.push("< GBR01 {hour} FIRST PT01/01\nEGLL 11111=\n{sim.one_of([">", "#>", ""])}")
    var lowest: Text? = none
    for revision in ["COR01", "COR02"] {
      for part in sim.one_of(["01/01", "01/02 02/02", "01/01 01/02 02/02"]).words() {
        came = List.filled_by(1 + Sim.below(4), _ => sim.one_of(fates))
        if not came.any(fate => fate.1) { lowest = lowest else revision }
        for (rest, _) in came {
          copies.push("{sim.one_of(["< ", "", "< # "])}GBR01 {hour} {revision} PT{part}{rest}")
        }
      }
    }

    if lowest is some(revision) { expected.add("{hour} EGLL {revision} outstanding (GBR01)\n") }
    expected.add("{hour} {Int(lowest is none)} of 1 in hand\n")
  }

  options = "--show missing --hours 2027-01-07T11Z..2027-01-07T12Z"
  run = result_of(in_any_order(copies), options, "GBR01 1h EGLL", sim.one_of([13, 64, 1000]))
  expect (run.stdout, run.exit_code) == (expected, Int(expected.contains("outstanding")))
}

test "a correction is noted from any series that has the station's report, unless that's misfiled"
    with scenarios {
  input = part_of("FIRST PT01/01", "EGCC 10098=\nEGLL 10112=\nEGPH 10054=")
    + part_of("FIRST PT01/01", "EGCC 10098=\nEGPH 10054=", "GBR06")
    + part_of("COR01 PT01/02", "EGAA 10061=", "GBR06")
    + part_of("COR01 PT01/01", "EGKK 10101=")
    + part_of("COR02 PT01/02", "EGKK 10102=")
  stdout = """
    2027-01-07T12Z EGAA COR01 complete  10061 (GBR06, line 11)
    2027-01-07T12Z EGCC FIRST complete  10098 (GBR01, line 2, COR02 outstanding)
               misfiled FIRST complete  10098 (GBR06, line 7)
    2027-01-07T12Z EGKK COR02 complete  10102 (GBR01, line 17)
                    was COR01 complete  10101 (GBR01, line 14)
    2027-01-07T12Z EGLL FIRST complete  10112 (GBR01, line 3, COR02 outstanding)
    2027-01-07T12Z EGPH FIRST complete  10054 (GBR01, line 4, COR01 outstanding in GBR06)
                    was FIRST complete  10054 (GBR06, line 8)

    """
  run = result_of(input, stations: "GBR01 1h EGCC EGKK EGLL EGPH\nGBR06 6h EGAA EGLL EGPH\n")
  expect (run.exit_code, run.stdout) == (1, stdout)
}

test "on a tie, the roll call names the current report's series, or else the first by name"
    with scenarios {
  stations = "GBR01 1h EGCC EGPH\nGBR03 3h EGCC EGKK EGLL EGPH\nGBR06 6h EGAA EGLL EGPH\n"
  input = part_of("FIRST PT01/01", "EGLL 10112=\nEGPH 10054=", "GBR06")
    + part_of("FIRST PT01/01", "EGLL NIL=\nEGPH NIL=\nEGCC 10098=", "GBR03")
    + part_of("FIRST PT01/01", "EGPH 10054=")
    + part_of("COR01 PT01/02", "EGAA 10061=", "GBR06")
    + part_of("COR01 PT02/02", "EGKK 10101=", "GBR03")
    + part_of("COR01 PT01/01", "EGCC 10099=")
  stdout = """
    2027-01-07T12Z EGLL COR01 outstanding (GBR03, GBR06)
    2027-01-07T12Z EGPH COR01 outstanding in GBR03 (GBR01, GBR03, GBR06)
    2027-01-07T12Z 3 of 5 in hand

    """
  run = roll_call(stations, input)
  expect (run.exit_code, run.stdout) == (1, stdout)
}

test "whichever series carry a station, it's told of the lowest correction that may replace it" (
  _run: u8,
) with scenarios {
  var parts = List<Text>(), reports = List<(u8, Text)>(), unfinished = List<(u8, Text)>()
  for series in ["GBR01", "GBR03", "GBR06"] {
    for revision in 0..=u8(Sim.below(4)) {
      (has_report, lacks_part) = (Sim.below(3 + 6 * revision) < 2, Sim.below(2) == 0)
      issue = "{heading.revision_text(revision)} PT01/0{1 + Int(lacks_part)}"
      parts.push(part_of(issue, if has_report { "EGPH 11111=" } else { "" }, series))
      if has_report { reports.push((revision, series)) }
      if lacks_part { unfinished.push((revision, series)) }
    }
  }

  // It's misfiled in this series, which never counts.
  parts.push(part_of("FIRST PT01/01", "EGPH 11111=", "FRA01"))
  parts.push(part_of("COR01 PT01/02", "", "FRA01"))

  (shown, own) = reports.min_by(((revision, _)) => -Int(revision)) else return
  reason = unfinished
    .filter(((revision, series)) => revision > shown and reports.any(sent => sent.1 == series))
    .map(((revision, series)) => {
      "COR0{revision} outstanding{if series == own { "" } else { " in {series}" }}"
    })
    .min()

  (stations, input) = ("GBR01 1h EGPH\nGBR03 24h EGPH\nGBR06 24h EGPH\n", in_any_order(parts))
  headline = result_of(input, stations: stations, chunk: 200).stdout.cut(')').0
  expect headline.split_text(", ").get(2) == reason

  called = result_of(input, "--show missing --hours 2027-01-07T12Z", stations, 200)
  expect (called.exit_code, called.stdout.lines()[0]) == match reason {
    some(text) => (1, "2027-01-07T12Z EGPH {text} (GBR01)")
    none => (0, "2027-01-07T12Z 1 of 1 in hand")
  }
}
