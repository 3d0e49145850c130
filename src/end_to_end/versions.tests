// Copies that differ: which is shown, and when a report is disputed.
import server/scenarios { CommandResult, run_command, write_file }
import ../feeds { copies_of, part_of }
import ../main { disputed_on, result_of, with_tool }

test "two copies that agree beat a merged one, which is printed below them" with scenarios {
  good = "EGLL 10112 20087=\nEGPH 10054 20031="
  input = copies_of("FIRST PT01/01", ["EGLL 10112 20087 10054 20031=", good, good])
  stdout = """
    2027-01-07T12Z EGLL FIRST disputed  10112 20087 (GBR01, line 5, 3 copies, line 2 differs)
                              or        10112 20087 10054 20031 (line 2)
    2027-01-07T12Z EGPH FIRST complete  10054 20031 (GBR01, line 6, 2 copies)

    """
  expect result_of(input) == CommandResult { exit_code: 1, stdout, stderr: disputed_on(5) }
}

test "a replaced report has its other versions too, and garbled copies get no vote" with scenarios {
  garbled = "EGLL 10112 2#087="
  input = copies_of("FIRST PT01/01", [
    "EGLL 10112=",
    "EGLL 10112 20081=",
    "EGLL 10112 20087=",
    garbled,
    garbled,
  ]) + part_of("COR01 PT01/01", "EGLL 10113 20087=")
  stdout = """
    2027-01-07T12Z EGLL COR01 complete  10113 20087 (GBR01, line 17)
                    was FIRST disputed  10112 20081 (GBR01, line 5, 5 copies, line 2 differs)
                              or        10112 (line 2)
                              or        10112 20087 (line 8)

    """
  stderr = """
    bulletins: line 11: the report from EGLL is garbled
    bulletins: line 14: the report from EGLL is garbled
    bulletins: line 5: the report from EGLL is disputed

    """
  expect result_of(input) == CommandResult { exit_code: 1, stdout, stderr }
}

test "each part has its own vote, and a version that fits beats one with more copies"
    with scenarios {
  input = copies_of("FIRST PT01/02", ["EGLL 10112=", "EGLL 10112=", "EGLL 10112 20087 ..."])
    + copies_of("FIRST PT02/02", ["EGLL ... 39990=", "EGLL ... 39984=", "EGLL ... 39984="])
  stdout = """
    GBR01 2027-01-07T12Z FIRST in 2 parts
      EGLL disputed  10112 20087 39984 (GBR01, line 8+14, 3 copies, line 2 differs)
           or        10112 (line 2, 2 copies)
           or        ... 39990 (line 11)

    """
  expect result_of(input, "--show bulletins")
    == CommandResult { exit_code: 1, stdout, stderr: disputed_on(8) }
}

test "a repeat is a change if it tips the count" with scenarios {
  good = "EGLL 10112 20087="
  input = copies_of("FIRST PT01/01", ["EGLL 10112 20081=", good, good, good])
  stdout = """
    2027-01-07T12Z EGLL FIRST complete  10112 20081 (GBR01, line 2)
    2027-01-07T12Z EGLL FIRST disputed  10112 20081 (GBR01, line 2, 2 copies, line 5 differs)
                              or        10112 20087 (line 5)
    2027-01-07T12Z EGLL FIRST disputed  10112 20087 (GBR01, line 5, 3 copies, line 2 differs)
                              or        10112 20081 (line 2)

    """
  expect result_of(input, "--show changes")
    == CommandResult { exit_code: 1, stdout, stderr: disputed_on(5) }
}

test "a report that another series disputes is damage in every view, while it's current"
    with scenarios {
  view = each("reports", "changes", "bulletins")
  input = part_of("FIRST PT01/01", "EGLL 11111=") + part_of("FIRST PT01/01", "EGLL 11117=", "GBR02")
  (is_corrected, exit_code, stderr) = each((false, 1, disputed_on(2)), (true, 0, ""))
  correction = if is_corrected { part_of("COR01 PT01/01", "EGLL 22222=") } else { "" }
  run = result_of(input + correction, "--show {view}")
  expect run == CommandResult { exit_code, stdout: run.stdout, stderr }
}

test "every view lists just the reports that the default one labels disputed, once each" (parts: u8)
    with scenarios {
  generated = feeds.any_feed(parts % 32)
  with_tool(() => {
    write_file("generated", generated)
    var station = "", expected = List<Text>()
    for printed in run_command("generated").stdout.lines() {
      if printed[0] != ' ' { station = printed[15..19] }
      if not printed[26..].starts_with("disputed") { continue }

      source = printed.cut_last('(').1?.split(',').get(1) else panic("a report has a source")
      first_line = source.trim_suffix(")").cut('+').0
      expected.push("bulletins:{first_line}: the report from {station} is disputed")
    }

    for view in ["reports", "changes", "bulletins"] {
      run = run_command("--show {view} generated")
      listed = run.stderr.lines().filter(line => line.ends_with(" is disputed"))
      expect listed.sorted().join("\n") == expected.sorted().join("\n")
      expect expected.is_empty() or run.exit_code == 1
    }
  })
}
