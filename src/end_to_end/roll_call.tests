// The roll call. Its reason `outstanding` is tested in outstanding.tests.
import sim
import server/scenarios { CommandResult, run_command, write_file }
import ../feeds { part_of }
import ../main { list, result_of, roll_call, with_tool }
import ../plain

test "the roll call names each due station that's wanting, with the first reason that applies"
    with scenarios {
  stations = """
    # Britain
    GBR06 6h EGPH EGAA
    GBR01 1h EGPH EGLL EGCC EGBB

    GBR01 3h EGAA EGKK
    FRA01 1h LFPG LFPO

    """
  input = part_of("FIRST PT01/01", "EGLL 10112=\nEGCC 10098 200\nEGBB 1#090=\nEGKK 10101=")
    + part_of("FIRST PT01/01", "EGKK 10107=")
    + part_of("FIRST PT01/01", "EGAA 10061=", "GBR06")
    + part_of("FIRST PT01/01", "LFPG 10131=\nLFPO 10133=", "FRA01")
    + part_of("COR02 PT01/01", "LFPO 10134=\nEGLL 10099=\nEGPH 10054=", "FRA01")
  stdout = """
    2027-01-07T12Z EGBB garbled (GBR01)
    2027-01-07T12Z EGCC truncated (GBR01)
    2027-01-07T12Z EGKK disputed (GBR01)
    2027-01-07T12Z EGLL COR02 misfiled (GBR01)
    2027-01-07T12Z EGPH missing (GBR01, GBR06)
    2027-01-07T12Z LFPG COR01 outstanding (FRA01)
    2027-01-07T12Z 2 of 8 in hand

    """
  expect roll_call(stations, input)
    == CommandResult { exit_code: 1, stdout, stderr: result_of(input, stations: stations).stderr }
}

test "it goes through every hour of its range, even one of which nothing came" with scenarios {
  input = """
    < GBR01 2027-01-07T22Z FIRST PT01/01
    EGLL 10112=
    >
    < GBR01 2027-01-08T00Z FIRST PT01/01
    EGLL 10108=
    >
    < GBR06 2027-01-08T01Z FIRST PT01/01
    EGPH 10054=
    >
    < GBR01 2027-01-08T01Z FIRST PT01/01
    EGLL 10105=
    >

    """
  stdout = """
    2027-01-07T22Z 1 of 1 in hand
    2027-01-07T23Z EGLL missing (GBR01)
    2027-01-07T23Z 0 of 1 in hand
    2027-01-08T00Z EGPH missing (GBR06)
    2027-01-08T00Z 1 of 2 in hand
    2027-01-08T01Z 1 of 1 in hand

    """
  expect roll_call("GBR01 1h EGLL\nGBR06 6h EGPH EGLL\n", input, "2027-01-07T22Z..2027-01-08T01Z")
    == CommandResult { exit_code: 1, stdout }
}

test "it goes on from a leap day, and a day that doesn't exist stands for no other" with scenarios {
  input = part_of("FIRST PT01/01", "EGLL 10112=", hour: "2028-02-29T23Z")
    + part_of("FIRST PT01/01", "EGLL 10108=", hour: "2028-02-30T00Z")
    + part_of("FIRST PT01/01", "EGPH 10054=", "GBR24", "2028-03-01T00Z")
  stdout = """
    2028-02-29T23Z 1 of 1 in hand
    2028-03-01T00Z EGLL missing (GBR01)
    2028-03-01T00Z 1 of 2 in hand

    """
  run = roll_call("GBR01 1h EGLL\nGBR24 24h EGPH\n", input, "2028-02-29T23Z..2028-03-01T00Z")
  expect (run.exit_code, run.stdout) == (1, stdout)
  expect run.stderr.starts_with("bulletins: line 4: skipped unreadable text: GBR01 2028-02-30T00Z")
}

test "it exits with 0 if no station is wanting, whatever the damage" with scenarios {
  input = part_of("FIRST PT01/02", "EGLL 10112 2#087=\nEGPH 10054 ...")
    + part_of("FIRST PT02/02", "EGPH ... 20031=")
    + part_of("COR01 PT01/01", "EGLL 10112 20087=")
  expect roll_call("GBR01 3h EGLL EGPH\n", input, "2027-01-07T11Z..2027-01-07T12Z")
    == CommandResult {
      stdout: "2027-01-07T11Z 0 of 0 in hand\n2027-01-07T12Z 2 of 2 in hand\n",
      stderr: "bulletins: line 2: the report from EGLL is garbled\n",
    }
}

test "only a later revision that's misfiled counts, the highest is named, and it's the last reason"
    with scenarios {
  stray = part_of("COR03 PT01/01", "EGLL 1#", "DEU01") + part_of("COR02 PT01/01", "EGLL=", "FRA01")
  (own, reason) = each<(Text, Str?)>(
    (part_of("COR01 PT01/01", "EGLL 11111="), "COR03 misfiled"),
    (part_of("COR03 PT01/01", "EGLL 11111="), none),
    (part_of("COR01 PT01/01", "EGLL 11111=") + part_of("COR02 PT01/02", ""), "COR02 outstanding"),
    (part_of("COR01 PT01/01", "EGLL 1#111=") + part_of("COR02 PT01/02", ""), "garbled"),
  )
  expect roll_call("GBR01 1h EGLL", own + stray).stdout == match reason {
    some(text) => "2027-01-07T12Z EGLL {text} (GBR01)\n2027-01-07T12Z 0 of 1 in hand\n"
    none => "2027-01-07T12Z 1 of 1 in hand\n"
  }
}

test "a station is in hand if any of its series carried it, even one in which it isn't due"
    with scenarios {
  input = part_of("FIRST PT01/01", "EGLL 11111=", "GBR24")
  expect roll_call("GBR24 24h EGLL\nGBR12 12h EGLL", input)
    == CommandResult { stdout: "2027-01-07T12Z 1 of 1 in hand\n" }
}

test "the roll call of a generated feed is what can be read from its default view" (parts: u8)
    with scenarios {
  (generated, listed) = (feeds.any_feed(parts % 48), feeds.any_list())
  first = sim.one_of([0, 9, 10, 12, 12])
  last = max(first, sim.one_of([9, 11, 12, 12, 13]))
  hours = "2027-01-07T{first.zero_pad(2)}Z..2027-01-07T{last.zero_pad(2)}Z"
  chunk = sim.one_of([13, 64, 200, 1000])
  expect result_of(generated, "--show missing --hours {hours}", plain.list_text(listed), chunk)
    == plain.roll_call(generated, listed, "2027-01-07", first, last)
}

test "the roll call needs a list and good hours, and no other view takes hours" with scenarios {
  (options, message) = each(
    ("--show missing {each("", "--stations list", "--hours 2027-01-07T12Z")}", "needs"),
    (
      "--stations list --hours 2027-01-07T12Z {each("", "--show changes", "--show boundaries")}",
      "only",
    ),
    (
      "--stations list --show missing --hours {each("12Z", "2027-01-07T12Z..2027-01-07T09Z")}",
      "must be",
    ),
  )
  with_tool(() => {
    write_file("list", list)
    run = run_command(options, input: part_of("FIRST PT01/01", "EGLL 10112="))
    expect (run.exit_code, run.stdout, run.stderr.contains(message)) == (2, "", true)
  })
}
