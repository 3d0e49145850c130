// Reports that the list of stations shows to be misfiled.
import sim
import server/scenarios { CommandResult, start_command, write_file }
import ../feeds { part_of }
import ../main { list, not_listed, reply_to, result_of, with_tool }

test "a piece is misfiled if the list names its station or its series, but not the two together"
    with scenarios {
  (series, station, is_misfiled) = each(
    ("GBR01", "EGLL", false),
    ("DEU01", "EDDF", false),
    ("FRA01", "EGLL", true),
    ("DEU01", "EGLL", true),
    ("GBR01", "EDDF", true),
  )
  view = each("reports", "changes", "bulletins")
  input = part_of("FIRST PT01/01", "{station} 10112=", series).repeat(2)
  run = result_of(input, "--show {view}", list)
  listed = (1, not_listed(2, station, series) + not_listed(5, station, series))
  expect (run.exit_code, run.stderr) == if is_misfiled { listed } else { (0, "") }
  expect result_of(input, "-q --show {view}", list) == CommandResult { ..run, stderr: "" }
}

test "misfiled pieces are listed in order among a line's other damage, wherever a chunk ends"
    with scenarios {
  input = part_of("FIRST PT01/01", "EGLL 1#112= LFPG 101 EGPH 10054=", "FRA01")
    .replace("\n", " ")
    .repeat(2)
  once = not_listed(1, "EGLL", "FRA01")
    + "bulletins: line 1: the report from LFPG is truncated\n"
    + not_listed(1, "EGPH", "FRA01")
  expect result_of(input, stations: list, chunk: each(30..90)).stderr
    == "bulletins: line 1: the report from EGLL is garbled\n{once}".repeat(2)
}

test "a misfiled report comes last in its entry, and is never current and disputes nothing"
    with scenarios {
  input = part_of("FIRST PT01/01", "EGLL 10112 20087=\nEGCC 10098=")
    + part_of("COR01 PT01/01", "LFPG 10131=\nEGLL 10099 20001=\nEGPH 10054=", "FRA01")
    + part_of("FIRST PT01/01", "EGCC 10077=", "FRA01")
    + part_of("FIRST PT01/01", "EDDF 10140=", "DEU01")
  stdout = """
    2027-01-07T12Z EDDF FIRST complete  10140 (DEU01, line 14)
    2027-01-07T12Z EGCC FIRST complete  10098 (GBR01, line 3)
               misfiled FIRST complete  10077 (FRA01, line 11)
    2027-01-07T12Z EGLL FIRST complete  10112 20087 (GBR01, line 2)
               misfiled COR01 complete  10099 20001 (FRA01, line 7)
    2027-01-07T12Z EGPH no report
               misfiled COR01 complete  10054 (FRA01, line 8)
    2027-01-07T12Z LFPG COR01 complete  10131 (FRA01, line 6)

    """
  stderr = not_listed(7, "EGLL", "FRA01")
    + not_listed(8, "EGPH", "FRA01")
    + not_listed(11, "EGCC", "FRA01")
  expect result_of(input, stations: list) == CommandResult { exit_code: 1, stdout, stderr }
  expect result_of(input, "--show bulletins", list)
    == CommandResult { ..result_of(input, "--show bulletins"), stderr }
}

test "misfiled reports are ordered and printed as replaced ones are, whether they're due or not"
    with scenarios {
  hour = "2027-01-07T13Z"
  input = part_of("FIRST PT01/01", "EGLL 10111=", "GBR07", hour)
    + part_of("COR01 PT01/01", "EGLL 10113", "GBR07", hour)
    + part_of("FIRST PT01/01", "EGLL 10117=", "GBR07", hour)
    + part_of("COR01 PT01/01", "EGLL 10114=", "GBR01", hour)
    + part_of("FIRST PT01/01", "EGLL 10112=\nEGQL 10054=", "GBR01", hour)
  stdout = """
    2027-01-07T13Z EGLL COR01 complete  10114 (GBR01, line 11)
                    was FIRST complete  10112 (GBR01, line 14)
               misfiled COR01 truncated 10113 ... (GBR07, line 5)
               misfiled FIRST disputed  10111 (GBR07, line 2, 2 copies, line 8 differs)
                              or        10117 (line 8)
    2027-01-07T13Z EGQL no report
               misfiled FIRST complete  10054 (GBR01, line 15)

    """
  stderr = """
    bulletins: line 2: EGLL isn't listed in GBR07
    bulletins: line 5: the report from EGLL is truncated
    bulletins: line 5: EGLL isn't listed in GBR07
    bulletins: line 8: EGLL isn't listed in GBR07
    bulletins: line 15: EGQL isn't listed in GBR01
    bulletins: line 2: the report from EGLL is disputed

    """
  expect result_of(input, stations: "GBR01 6h EGLL\n")
    == CommandResult { exit_code: 1, stdout, stderr }
}

test "a misfiled piece is never a change, though later entries include it" with scenarios {
  input = part_of("COR01 PT01/01", "EGLL 10099=", "FRA01")
    + part_of("FIRST PT01/01", "EGLL 10112=")
    + part_of("FIRST PT01/01", "EGLL 10077=", "FRA01")
    + part_of("COR01 PT01/01", "EGLL 10113=")
  stdout = """
    2027-01-07T12Z EGLL FIRST complete  10112 (GBR01, line 5)
               misfiled COR01 complete  10099 (FRA01, line 2)
    2027-01-07T12Z EGLL COR01 complete  10113 (GBR01, line 11)
                    was FIRST complete  10112 (GBR01, line 5)
               misfiled COR01 complete  10099 (FRA01, line 2)
               misfiled FIRST complete  10077 (FRA01, line 8)

    """
  stderr = not_listed(2, "EGLL", "FRA01") + not_listed(8, "EGLL", "FRA01")
  expect result_of(input, "--show changes", list) == CommandResult { exit_code: 1, stdout, stderr }
}

test "on a feed that stays open, a misfiled piece is listed as soon as its line arrives"
    with scenarios {
  with_tool(() => {
    write_file("list", list)
    process = start_command("--stations list --show changes")
    expect reply_to(process, "< FRA01 2027-01-07T12Z FIRST PT01/01\nEGLL 11111=\n") == ""
    expect process.stderr() == not_listed(2, "EGLL", "FRA01")

    process.close_input()
    expect process.wait_for_exit(1m) == 1
  })
}

fn lines_not_misfiled(printed: Str) -> Text {
  var kept = "", is_misfiled = false
  for line in printed.lines() {
    if not line.trim().starts_with("or ") { is_misfiled = line.trim().starts_with("misfiled ") }
    if not is_misfiled and not line.ends_with(" no report") { kept.add("{line}\n") }
  }

  kept
}

test "whatever lands under another series is printed, and changes no other line" (count: u8)
    with scenarios {
  var mixed = "", without = "", strays = List<Text>()
  for at in 0..count % 16 {
    series = sim.one_of(["GBR01", "GBR01", "FRA01", "DEU01"])
    issue = "{sim.one_of(["FIRST", "COR01", "COR02"])} PT0{1 + Sim.below(2)}/02"
    report = "EGLL {sim.one_of(["", "... "])}{at.zero_pad(5)}{sim.one_of(["=", "=", " ..."])}"
    mixed.add(part_of(issue, report, series))
    without.add(part_of(issue, if series == "GBR01" { report } else { "" }, series))
    if series != "GBR01" { strays.push(at.zero_pad(5)) }
  }

  printed = result_of(mixed, stations: list, chunk: 200).stdout
  expect lines_not_misfiled(printed) == result_of(without).stdout
  expect strays.filter(group => not printed.contains(" {group} ")) == []
}

test "the view of bulletins prints a misfiled report under the heading that it came with"
    with scenarios {
  input = part_of("FIRST PT03/03", "EGPH ... 39871=\nLFPG 10131=")
    + part_of("FIRST PT01/03", "EGLL 10112=\nEGPH 10054 ...")
    + part_of("FIRST PT01/01", "LFPG NIL=", "FRA01")
  stdout = """
    FRA01 2027-01-07T12Z FIRST in 1 part
      LFPG complete  NIL (FRA01, line 10)
    GBR01 2027-01-07T12Z FIRST in 3 parts lacks PT02
      EGLL complete  10112 (GBR01, line 6)
      EGPH truncated 10054 ... 39871 (GBR01, line 7+2)
      LFPG complete  10131 (GBR01, line 3)

    """
  run = result_of(input, "--show bulletins", "GBR01 1h EGLL EGPH\nFRA01 1h LFPG\n")
  expect (run.exit_code, run.stdout) == (1, stdout)
  expect run.stderr.starts_with(not_listed(3, "LFPG", "GBR01"))
}

test "a list changes nothing in the view of boundaries" with scenarios {
  input = part_of("FIRST PT01/01", "EGLL 10112=", "FRA01")
  expect result_of(input, "--show boundaries", list) == result_of(input, "--show boundaries")
}
