// What each view prints, and that it's what the plain version prints.
import sim
import server/scenarios { CommandResult, run_command, start_command, write_file }
import ../feeds { part_of }
import ../main { feed, noisy_feed, reply_to, result_of, with_tool }
import ../plain

test "it rebuilds each bulletin from its parts" with scenarios {
  stdout = """
    GBR01 2027-01-07T09Z FIRST in 1 part
      EGCC complete  10098 (GBR01, line 13)
      EGPH complete  10040 (GBR01, line 12)
    GBR01 2027-01-07T12Z FIRST in 2 parts
      EGLL complete  10112 20087 39984 (GBR01, line 8, 2 copies)
      EGPH complete  10054 20031 39871 (GBR01, line 9+5)
    GBR01 2027-01-07T12Z COR01 in 1 part
      EGLL complete  10112 20087 39990 (GBR01, line 2)

    """
  with_tool(() => {
    expect run_command("--show bulletins feed") == CommandResult { stdout }
  })
}

test "it lists the boundaries" with scenarios {
  stdout = """
    0 1 start signal
    1 2 line end
    2 6 odd word
    13 16 odd word
    16 17 separator
    17 18 line end
    18 19 end signal

    """
  with_tool(() => {
    expect run_command("--show boundaries", input: "<\nEGLL 12345 678=\n>")
      == CommandResult { stdout }
  })
}

test "only words of five digits aren't boundaries, whatever blanks part them" with scenarios {
  stdout = """
    0 1 start signal
    1 2 line end
    2 6 odd word
    13 17 odd word
    18 24 odd word
    24 25 separator
    26 27 line end
    32 33 end signal

    """
  expect result_of("<\nEGLL 10112 2008\t399900=\r\n10054>", "--show boundaries")
    == CommandResult { stdout }
}

test "a late original is no change, even while its correction lacks a part" with scenarios {
  original = part_of("FIRST PT01/01", "EGPH 10054 39871=")
  input = part_of("COR01 PT02/02", "EGPH ... 39872=")
    + original
    + part_of("COR01 PT01/02", "EGPH 10055 ...")
    + original
  stdout = """
    2027-01-07T12Z EGPH COR01 truncated ... 39872 (GBR01, line 2)
    2027-01-07T12Z EGPH COR01 complete  10055 39872 (GBR01, line 8+2)
                    was FIRST complete  10054 39871 (GBR01, line 5)

    """
  expect result_of(input, "--show changes") == CommandResult { stdout }
}

test "on a feed that stays open, it prints each change as soon as its line arrives" with scenarios {
  original = "< GBR01 2027-01-07T12Z FIRST PT01/01\nEGLL 11111=\n"
  was = "                was FIRST complete  11111 (GBR01, line 2, 2 copies)\n"
  with_tool(() => {
    process = start_command("--show changes")
    expect reply_to(process, original)
      == "2027-01-07T12Z EGLL FIRST complete  11111 (GBR01, line 2)\n"
    expect reply_to(process, original) == ""
    expect reply_to(process, "< GBR01 2027-01-07T12Z COR01 PT01/02\nEGLL 22222 ...\n")
      == "2027-01-07T12Z EGLL COR01 truncated 22222 ... (GBR01, line 6)\n{was}"
    expect reply_to(process, "< GBR01 2027-01-07T12Z COR01 PT02/02\nEGLL ... 33333=\n")
      == "2027-01-07T12Z EGLL COR01 complete  22222 33333 (GBR01, line 6+8)\n{was}"
    expect reply_to(process, original) == ""

    process.close_input()
    expect process.wait_for_exit(1m) == 1
  })
}

fn expect_plain_views(input: [u8], chunk: Size) {
  for view in ["reports", "changes", "bulletins"] {
    expect result_of(input, "--show {view}", chunk: chunk) == plain.run(input, view)
  }
}

test "each view of a generated feed is the plain version's" (parts: u8) with scenarios {
  generated = feeds.any_feed(parts % 32)
  with_tool(() => {
    write_file("generated", generated)
    for view in ["reports", "changes", "bulletins"] {
      expect run_command("--show {view} generated") == plain.run(generated, view)
    }
  })
}

test "so is each view of a replay, whatever the size of its chunks" (parts: u8) with scenarios {
  generated = feeds.any_feed(parts % 32)
  expect_plain_views(generated, sim.one_of([13, 64, 200, 1000]))
}

test "with a list, each view of a generated feed is the plain version's" (parts: u8)
    with scenarios {
  (generated, listed) = (feeds.any_feed(parts % 32), feeds.any_list())
  chunk = sim.one_of([13, 64, 200, 1000])
  for view in ["reports", "changes", "bulletins"] {
    expect result_of(generated, "--show {view}", plain.list_text(listed), chunk)
      == plain.run(generated, view, listed)
  }
}

test "an hour with too many changes to hold is replayed in step with the others" with scenarios {
  var input = ""
  for number in 1..=20 {
    revision = "COR{number.zero_pad(2)} PT01/01"
    input.add("< GBR01 2027-01-07T12Z {revision}\nEGLL 11111=\n>\n")
    input.add("< GBR01 2027-01-07T09Z {revision}\nEGP{Char(u8(number) + 'A')} 22222=\n>\n")
  }

  input.add("< GBR02 2027-01-07T12Z FIRST PT01/01\nEGCC 33333 ...\n>\n")
  expect plain.run(input, "changes").stdout.size > 4 * input.size
  expect_plain_views(input, 100)
}

test "a feed is replayed alike wherever its first chunk ends" with scenarios {
  input = noisy_feed + "\n" + feed.replace("\n>\n< GBR01 2027-01-07T09Z", " 1GBR01 2027-01-07T09Z")
  expect_plain_views(input, each(30..100))
}
