// Runs the real main on a simulated machine. This file has the helpers for that, and tests reading
// the feed and the list. The tests of each other subject have a file in end_to_end/.
import sim
import tasks
import server/scenarios { CommandResult, HostProcess, run_command, start_command, write_file }
import ./feeds { part_of }
import ./plain

// A sound feed, with a correction that comes before its original, a split report and a repeat.
pub const feed = """
  < GBR01 2027-01-07T12Z COR01 PT01/01
  EGLL 10112 20087 39990=
  >
  < GBR01 2027-01-07T12Z FIRST PT02/02
  EGPH ... 39871=
  >
  < GBR01 2027-01-07T12Z FIRST PT01/02
  EGLL 10112 20087 39984=
  EGPH 10054 20031 ...
  >
  < GBR01 2027-01-07T09Z FIRST PT01/01
  EGPH 10040=
  EGCC 10098=
  >
  < GBR01 2027-01-07T12Z FIRST PT01/02
  EGLL 10112 20087 39984=
  EGPH 10054 20031 ...
  >
  """

pub const noisy_feed = """
  < GBR01 2027-01-07T12Z FIRST PT01/01
  EGCC 10098 2007x=
  EGLL 10112 200
  EGPH 10054=
  < GBR01 2027-01-07T12Z FIRST PT01/01
  EGPH 10057=
  >
  """

// Runs a scene in which the file "feed" holds that feed.
pub fn with_tool(scene: fn()) {
  scenarios.run(main, autostart: false, files: [("feed", feed)], scene)
}

// What the command does with this feed and any list of stations. That has to be the same from a
// pipe as from a file, which is replayed if it's larger than `chunk`.
pub fn result_of(
  input: [u8],
  options: Str = "",
  stations: Str? = none,
  chunk: Size = 16,
) -> CommandResult {
  var piped = CommandResult {}
  arguments = if stations is none { copy options } else { "--stations list {options}" }
  files: List<(Str, [u8])> = [("input", input), ("list", (stations else "").bytes)]
  scenarios.run(() => command(chunk), autostart: false, files: files, () => {
    piped = run_command(arguments, input: input)
    expect run_command("{arguments} input") == piped
  })

  piped
}

pub fn roll_call(stations: Str, input: [u8], hours: Str = "2027-01-07T12Z") -> CommandResult {
  result_of(input, "--show missing --hours {hours}", stations)
}

// Sends more of the feed, and returns what the command prints in response.
pub fn reply_to(process: HostProcess, lines: Str) -> Text {
  before = process.stdout().size
  process.type_text(lines)
  _ = tasks.sleep(1s)
  process.stdout()[before..]
}

pub const list = "GBR01 1h EGCC EGLL EGPH\nFRA01 1h LFPG\n"

pub fn disputed_on(line: Int) -> Text {
  "bulletins: line {line}: the report from EGLL is disputed\n"
}

pub fn not_listed(line: Int, station: Str, series: Str) -> Text {
  "bulletins: line {line}: {station} isn't listed in {series}\n"
}

test "it prints the current reports of a file or of standard input, with their history"
    with scenarios {
  stdout = """
    2027-01-07T09Z EGCC FIRST complete  10098 (GBR01, line 13)
    2027-01-07T09Z EGPH FIRST complete  10040 (GBR01, line 12)
    2027-01-07T12Z EGLL COR01 complete  10112 20087 39990 (GBR01, line 2)
                    was FIRST complete  10112 20087 39984 (GBR01, line 8, 2 copies)
    2027-01-07T12Z EGPH FIRST complete  10054 20031 39871 (GBR01, line 9+5)

    """
  with_tool(() => {
    expect run_command("feed") == CommandResult { stdout }
    expect run_command("-", input: feed) == CommandResult { stdout }
    expect run_command("", input: feed) == CommandResult { stdout }
    expect run_command("", input: "") == CommandResult {}
  })
}

test "the result is the same however the feed is cut into reads" with scenarios {
  size = each(1, 7, 64)
  with_tool(() => {
    process = start_command("")
    for chunk in noisy_feed.bytes.chunks(size) {
      process.type_bytes(chunk)
      _ = tasks.sleep(1s)
    }

    process.close_input()
    expect process.wait_for_exit(1m) == 1
    whole = run_command("", input: noisy_feed)
    expect (process.stdout(), process.stderr()) == (whole.stdout, whole.stderr)
  })
}

// Standard input that fails where it would have ended.
data BrokenLink { reason: system.FsError }

BrokenLink is Stdin {
  fn read(self, max_bytes: Int) -> Stdin.read {
    answer = Stdin.read(max_bytes)
    if answer is :closed { :failed(@reason) } else { answer }
  }

  fn read_into(self, edit into: [u8]) -> Stdin.read_into {
    answer = Stdin.read_into(edit into)
    if answer is :closed { :failed(@reason) } else { answer }
  }

  fn open_file(self) -> Stdin.open_file { :stream }
  fn stat_file(self) -> Stdin.stat_file { :stream }
}

test "wherever a link breaks, each view is that of a feed that ended there, and then the error" (
  parts: u8,
) with scenarios {
  generated = feeds.any_feed(parts % 32)
  (came, listed) = (generated[..Sim.below(generated.size + 1)], plain.list_text(feeds.any_list()))
  view =
    sim.one_of(["reports", "changes", "bulletins", "boundaries", "missing --hours 2027-01-07T12Z"])
  options = "--show {view}{sim.one_of(["", " -q"])}"
  ended = if came.is_empty() { CommandResult {} } else { result_of(came, options, listed, 1000) }

  link = BrokenLink { reason: sim.one_of([system.FsError.other, :closed, :busy]) }
  error = io.Error { path: "standard input", reason: link.reason }
  scenarios.run(
    () => with Stdin = link { main() },
    autostart: false,
    files: [("list", listed)],
    () => {
      expect run_command("--stations list {options}", input: came)
        == CommandResult { ..ended, exit_code: 2, stderr: "{ended.stderr}bulletins: {error}\n" }
    },
  )
}

test "a missing file is an error, whatever standard input has" with scenarios {
  input = each("", part_of("FIRST PT01/01", "EGLL 10112="))
  with_tool(() => {
    expect run_command("x", input: input)
      == CommandResult { exit_code: 2, stderr: "bulletins: \"x\": no such file or folder\n" }
  })
}

test "a list that's wrong or can't be read is an error in every view" with scenarios {
  view = each("reports", "changes", "bulletins", "boundaries")
  with_tool(() => {
    write_file("list", "GBR01 1h EGLL EGPH\nGBR01 3h EGLL\n")
    input = part_of("FIRST PT01/01", "EGLL 10112=")
    expect run_command("--show {view} --stations list", input: input) == CommandResult {
      exit_code: 2,
      stderr: "bulletins: --stations: line 2: EGLL is already listed in GBR01\n",
    }

    expect run_command("--show {view} --stations x feed") == CommandResult {
      exit_code: 2,
      stderr: "bulletins: --stations: \"x\": no such file or folder\n",
    }
  })
}

test "a reader that goes away ends the tool with 141" with scenarios {
  with_tool(() => {
    process = start_command("feed")
    process.close_output()
    expect process.wait_for_exit(1m) == 141
  })
}
