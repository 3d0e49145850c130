// NILs: which are sound, what a damaged one costs, and what they give way to.
import sim
import server/scenarios { CommandResult }
import ../feeds { copies_of, part_of }
import ../main { list, not_listed, result_of, roll_call }

test "a NIL is a complete report in every view, and isn't damage" with scenarios {
  input =
    copies_of("FIRST PT01/01", ["EGLL 10112=\nEGPH NIL=\nEGCC  NIL = EGKK 10101=", "EGPH NIL="])
  stdout = """
    2027-01-07T12Z EGCC FIRST complete  NIL (GBR01, line 4)
    2027-01-07T12Z EGKK FIRST complete  10101 (GBR01, line 4)
    2027-01-07T12Z EGLL FIRST complete  10112 (GBR01, line 2)
    2027-01-07T12Z EGPH FIRST complete  NIL (GBR01, line 3, 2 copies)

    """
  expect result_of(input) == CommandResult { stdout }
  expect result_of(input, "--show bulletins").stdout
    .ends_with("  EGPH complete  NIL (GBR01, line 3, 2 copies)\n")
  expect result_of(input, "--show changes").stdout.count("EGPH FIRST complete  NIL (GBR01, line 3")
    == 1
}

test "the word NIL truncates a report if it has a group, a `...` or no end" with scenarios {
  run = result_of(
    part_of(
      "FIRST PT01/01",
      "EGBB 10090 NIL=\nEGCC NIL 10098=\nEGKK ... NIL=\nEGLL NIL=10112\nEGPH NIL",
    )
  )
  stdout = """
    2027-01-07T12Z EGBB FIRST truncated 10090 ... (GBR01, line 2)
    2027-01-07T12Z EGCC FIRST truncated ... (GBR01, line 3)
    2027-01-07T12Z EGKK FIRST truncated ... ... (GBR01, line 4)
    2027-01-07T12Z EGLL FIRST truncated ... (GBR01, line 5)
    2027-01-07T12Z EGPH FIRST truncated ... (GBR01, line 6)

    """
  expect (run.exit_code, run.stdout, run.stderr.count(" is truncated\n")) == (1, stdout, 5)
}

test "a damaged NIL is unreadable, but doesn't cost the rest of its part unless it has a slash"
    with scenarios {
  reports = """
    EG#C NIL=
    EGAA 10061=
    EGCCNIL=
    EGBB 10090=
    EGCC NIL
    EGKK NIL#
    EGLL 10112=
    NIL/02
    LFPG 10131=
    """
  stdout = """
    2027-01-07T12Z EGAA FIRST complete  10061 (GBR01, line 3)
    2027-01-07T12Z EGBB FIRST complete  10090 (GBR01, line 5)
    2027-01-07T12Z EGCC FIRST truncated ... (GBR01, line 6)
    2027-01-07T12Z EGKK FIRST truncated ... (GBR01, line 7)
    2027-01-07T12Z EGLL FIRST complete  10112 (GBR01, line 8)

    """
  run = result_of(part_of("FIRST PT01/01", reports))
  expect (run.exit_code, run.stdout, run.stderr.count("skipped unreadable text")) == (1, stdout, 5)
  expect run.stderr.ends_with("line 10: skipped a report from LFPG that has no heading\n")
}

test "a stray `=` in one copy of a NIL doesn't dispute a good one" with scenarios {
  input = copies_of("FIRST PT01/01", ["EGPH=NIL=\nEGCC =IL=", "EGPH NIL=\nEGCC NIL="])
  stdout = """
    2027-01-07T12Z EGCC FIRST complete  NIL (GBR01, line 7, 2 copies)
    2027-01-07T12Z EGPH FIRST complete  NIL (GBR01, line 6, 2 copies)

    """
  stderr = """
    bulletins: line 2: the report from EGPH is truncated
    bulletins: line 2: skipped unreadable text: NIL
    bulletins: line 3: the report from EGCC is truncated
    bulletins: line 3: skipped unreadable text: IL

    """
  expect result_of(input) == CommandResult { exit_code: 1, stdout, stderr }
}

test "among copies of one part, a NIL gets votes, and can dispute or be disputed" with scenarios {
  input =
    copies_of("FIRST PT01/01", ["EGCC NIL=\nEGPH NIL=", "EGCC 10098=\nEGPH 10054=", "EGPH NIL="])
  stdout = """
    2027-01-07T12Z EGCC FIRST disputed  10098 (GBR01, line 6, 2 copies, line 2 differs)
                              or        NIL (line 2)
    2027-01-07T12Z EGPH FIRST disputed  NIL (GBR01, line 3, 3 copies, line 7 differs)
                              or        10054 (line 7)

    """
  stderr = """
    bulletins: line 3: the report from EGPH is disputed
    bulletins: line 6: the report from EGCC is disputed

    """
  expect result_of(input) == CommandResult { exit_code: 1, stdout, stderr }
}

test "a NIL gives way to another bulletin's figures, and neither disputes the other"
    with scenarios {
  input = part_of("FIRST PT01/01", "EGPH NIL=\nEGCC 10098=\nEGLL NIL=")
    + part_of("FIRST PT01/01", "EGPH 10054 20031=\nEGCC NIL=\nEGLL NIL=", "GBR06")
  stdout = """
    2027-01-07T12Z EGCC FIRST complete  10098 (GBR01, line 3)
                    was FIRST complete  NIL (GBR06, line 8)
    2027-01-07T12Z EGLL FIRST complete  NIL (GBR01, line 4)
                    was FIRST complete  NIL (GBR06, line 9)
    2027-01-07T12Z EGPH FIRST complete  10054 20031 (GBR06, line 7)
                    was FIRST complete  NIL (GBR01, line 2)

    """
  expect result_of(input) == CommandResult { stdout }
}

test "it gives way to a damaged report too, unless that's truncated and has no good group"
    with scenarios {
  input = part_of("FIRST PT01/01", "EGCC 1#098=\nEGLL 10112\nEGPH N#L=")
    + part_of("FIRST PT01/01", "EGCC NIL=\nEGLL NIL=\nEGPH NIL=", "GBR06")
  stdout = """
    2027-01-07T12Z EGCC FIRST garbled   [1#098] (GBR01, line 2)
                    was FIRST complete  NIL (GBR06, line 7)
    2027-01-07T12Z EGLL FIRST truncated 10112 ... (GBR01, line 3)
                    was FIRST complete  NIL (GBR06, line 8)
    2027-01-07T12Z EGPH FIRST complete  NIL (GBR06, line 9)
                    was FIRST truncated ... (GBR01, line 4)

    """
  stderr = """
    bulletins: line 2: the report from EGCC is garbled
    bulletins: line 3: the report from EGLL is truncated
    bulletins: line 4: the report from EGPH is truncated
    bulletins: line 4: skipped unreadable text: N#L

    """
  expect result_of(input) == CommandResult { exit_code: 1, stdout, stderr }
}

test "a NIL is a change if it becomes current, and so is what replaces it" with scenarios {
  input = part_of("FIRST PT01/01", "EGCC 10098=\nEGPH NIL=")
    + part_of("FIRST PT01/01", "EGCC NIL=\nEGPH NIL=", "GBR06")
    + part_of("COR01 PT01/01", "EGPH 10054=")
  stdout = """
    2027-01-07T12Z EGCC FIRST complete  10098 (GBR01, line 2)
    2027-01-07T12Z EGPH FIRST complete  NIL (GBR01, line 3)
    2027-01-07T12Z EGPH COR01 complete  10054 (GBR01, line 10)
                    was FIRST complete  NIL (GBR01, line 3)
                    was FIRST complete  NIL (GBR06, line 7)

    """
  expect result_of(input, "--show changes") == CommandResult { stdout }
}

test "a NIL's station is in hand, unless the NIL is misfiled or gave way to damage" with scenarios {
  input = part_of("FIRST PT01/01", "EGCC NIL=\nEGLL 10112=\nEGPH NIL=\nLFPG NIL=")
    + part_of("FIRST PT01/01", "EGCC 10098 2#011=", "GBR06")
  stdout = """
    2027-01-07T12Z EGCC garbled (GBR01, GBR06)
    2027-01-07T12Z LFPG missing (FRA01)
    2027-01-07T12Z 2 of 4 in hand

    """
  stderr = not_listed(5, "LFPG", "GBR01") + "bulletins: line 8: the report from EGCC is garbled\n"
  expect roll_call(list + "GBR06 6h EGCC\n", input)
    == CommandResult { exit_code: 1, stdout, stderr }
}

// From the most wanted to the least, each as it's sent and as it's printed.
const preferences: List<(Text, Text)> = [
  ("11111=", "complete  11111"),
  ("1#111=", "garbled   [1#111]"),
  ("11111", "truncated 11111 ..."),
  ("NIL=", "complete  NIL"),
  ("NIL", "truncated ..."),
]

test "in any order, the latest issue comes first, and within an issue a NIL follows what's real" (
  count: u8,
) with scenarios {
  var waiting = List.filled_by(1 + count % 8, at => "GBR0{at}")
  var input = "", sent = List<(Int, Int, Text)>()
  while not waiting.is_empty() {
    series = waiting.remove(Sim.below(waiting.size))
    (revision, choice) = (Sim.below(2), Sim.below(preferences.size))
    (issue, (words, shown)) = (["FIRST", "COR01"][revision], preferences[choice])
    input.add(part_of("{issue} PT01/01", "EGLL {words}", series))
    sent.push((-revision, choice, "{issue} {shown} ({series}, line {3 * sent.size + 2})\n"))
  }

  lines = sent.sorted().map(one => one.2)
  expect result_of(input).stdout == "2027-01-07T12Z EGLL " + lines.join("was ".pad_start(20))
}
