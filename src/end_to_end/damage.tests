// How damage is labeled and listed.
import sim
import server/scenarios { CommandResult, run_command, write_file }
import ../feeds { part_of }
import ../main { noisy_feed, result_of, with_tool }

test "damage is labeled, listed unless it's told to be quiet, and makes it exit with 1"
    with scenarios {
  stdout = """
    2027-01-07T12Z EGCC FIRST garbled   10098 [2007x] (GBR01, line 2)
    2027-01-07T12Z EGLL FIRST truncated 10112 [200] ... (GBR01, line 3)
    2027-01-07T12Z EGPH FIRST disputed  10054 (GBR01, line 4, 2 copies, line 6 differs)
                              or        10057 (line 6)

    """
  stderr = """
    bulletins: line 2: the report from EGCC is garbled
    bulletins: line 3: the report from EGLL is truncated
    bulletins: line 5: GBR01 2027-01-07T12Z FIRST PT01/01 never closed
    bulletins: line 4: the report from EGPH is disputed

    """
  with_tool(() => {
    expect run_command("", input: noisy_feed) == CommandResult { exit_code: 1, stdout, stderr }
    expect run_command("-q", input: noisy_feed) == CommandResult { exit_code: 1, stdout }
  })
}

test "each report that's labeled as damaged is listed as that, on one of its lines" (parts: u8)
    with scenarios {
  generated = feeds.any_feed(parts % 32)
  with_tool(() => {
    write_file("generated", generated)
    run = run_command("--show bulletins generated")
    for printed in run.stdout.lines() {
      [station, label, ..] = printed.words().list() else continue
      if label is not "truncated" | "garbled" { continue }

      source = printed.cut_last('(').1?.split(',').get(1) else panic("a report has a source")
      is_listed = source.trim_prefix(" line ").trim_suffix(")").split('+').any(line => {
        run.stderr.contains("line {line}: the report from {station} is {label}\n")
      })

      expect (printed, is_listed, run.exit_code) == (printed, true, 1)
    }
  })
}

test "lost marks merge no reports, and a heading in the middle of one starts a new part"
    with scenarios {
  input = """
    < GBR01 2027-01-07T12Z COR01 PT01/01
    EGLL 10113 EGCC 10099=
    EGKK 10101 20GBR01 2027-01-07T12Z FIRST PT01/01
    EGLL 10112=
    EGPH 10054=
    >

    """
  stdout = """
    2027-01-07T12Z EGCC COR01 complete  10099 (GBR01, line 2)
    2027-01-07T12Z EGKK COR01 truncated 10101 ... (GBR01, line 3)
    2027-01-07T12Z EGLL COR01 truncated 10113 ... (GBR01, line 2)
                    was FIRST complete  10112 (GBR01, line 4)
    2027-01-07T12Z EGPH FIRST complete  10054 (GBR01, line 5, COR01 outstanding)

    """
  run = result_of(input)
  expect (run.exit_code, run.stdout) == (1, stdout)
  expect run.stderr.ends_with("line 3: GBR01 2027-01-07T12Z FIRST PT01/01 has no start signal\n")
}

test "odd spacing is no damage, and a control byte in a group is printed as `?`" with scenarios {
  input = "<\tGBR01  2027-01-07T12Z\tFIRST PT01/01\r\n"
    + "EGLL\t10112  20087 =\r\nEGPH 10\u{1b}54 20031=\r\n>\r\n"
    + part_of("FIRST PT01/01", "EGLL 10112 20087=")
  stdout = """
    2027-01-07T12Z EGLL FIRST complete  10112 20087 (GBR01, line 2, 2 copies)
    2027-01-07T12Z EGPH FIRST garbled   [10?54] 20031 (GBR01, line 3)

    """
  expect result_of(input, "-q") == CommandResult { exit_code: 1, stdout }
}

test "it says which parts never came" with scenarios {
  input = "< GBR01 2027-01-07T12Z COR01 PT02/03\n>\n"
  title = "GBR01 2027-01-07T12Z COR01 in 3 parts lacks PT01, PT03\n"
  stderr = "bulletins: {title}"
  with_tool(() => {
    expect run_command("", input: input) == CommandResult { exit_code: 1, stderr }
    expect run_command("--show bulletins", input: input)
      == CommandResult { exit_code: 1, stdout: title, stderr }
  })
}

test "a split report that lacks one half is damage, even if every part came" with scenarios {
  input = """
    < GBR01 2027-01-07T12Z FIRST PT01/02
    EGPH 10054 ...
    >
    < GBR01 2027-01-07T12Z FIRST PT02/02
    EGLL ... 10112=
    >
    """
  stderr = """
    bulletins: line 2: the report from EGPH is truncated
    bulletins: line 5: the report from EGLL is truncated

    """
  view = each("reports", "changes", "bulletins")
  chunk = each(64, input.size)  // A file that fits in one chunk is read as a stream.
  listed = result_of(input, "--show {view}", chunk: chunk)
  expect (listed.exit_code, listed.stderr) == (1, stderr)
  expect result_of(input, "-q --show {view}", chunk: chunk)
    == CommandResult { ..listed, stderr: "" }
}

test "a name with only blanks before its `=` is truncated, as if the `=` were lost" with scenarios {
  input = part_of("FIRST PT01/01", "EGLL=\nEGPH =\nEGKK 10101=")
    + part_of("FIRST PT01/01", "EGPH NIL=", "GBR06")
  stdout = """
    2027-01-07T12Z EGKK FIRST complete  10101 (GBR01, line 4)
    2027-01-07T12Z EGLL FIRST truncated ... (GBR01, line 2)
    2027-01-07T12Z EGPH FIRST complete  NIL (GBR06, line 7)
                    was FIRST truncated ... (GBR01, line 3)

    """
  stderr = result_of(input.replace("EGLL=", "EGLL").replace("EGPH =", "EGPH ")).stderr
  expect result_of(input) == CommandResult { exit_code: 1, stdout, stderr }
}

test "a split report's last piece still needs no group of its own" with scenarios {
  input = part_of("FIRST PT01/02", "EGPH 10054 ...")
    + part_of("FIRST PT02/02", "EGPH ...{each("", " ")}=")
  expect result_of(input)
    == CommandResult { stdout: "2027-01-07T12Z EGPH FIRST complete  10054 (GBR01, line 2+5)\n" }
}

test "a part that's lost but for its signals is damage" with scenarios {
  input = part_of("FIRST PT01/01", "EGLL 10112 20087=") + "<\n>\n"
  stdout = "2027-01-07T12Z EGLL FIRST complete  10112 20087 (GBR01, line 2)\n"
  stderr = "bulletins: line 4: a start signal has no heading\n"
  expect result_of(input) == CommandResult { exit_code: 1, stdout, stderr }

  other_view = result_of(input, "--show {each("changes", "bulletins")}")
  expect (other_view.exit_code, other_view.stderr) == (1, stderr)

  boundaries = result_of(input, "--show boundaries")
  expect boundaries == CommandResult { stdout: boundaries.stdout }
}

test "just the start signals with nothing after them are listed, in a pipe and in any chunks" (
  count: u8,
) with scenarios {
  scraps = [
    "<",
    "<",
    "<",
    ">",
    " ",
    "\t",
    "\r",
    "\n",
    "\n",
    "=",
    "#",
    "12345",
    "...",
    "EGLL",
    "GBR01 2027-01-07T12Z FIRST PT01/01",
  ]
  input = List.filled_by(count % 40, _ => sim.one_of(scraps)).join("")
  var expected = List<Text>()
  for at, byte in input.bytes {
    if byte == '<' and input[at + 1..].trim_start().bytes.first() is none | some('<' | '>') {
      line = input[..at].count("\n") + 1
      expected.push("bulletins: line {line}: a start signal has no heading")
    }
  }

  run = result_of(input, chunk: 1 + Sim.below(20))
  listed = run.stderr.lines().filter(line => line.ends_with("a start signal has no heading"))
  expect (input, listed.join("\n")) == (input, expected.join("\n"))
  expect expected.is_empty() or run.exit_code == 1
}
