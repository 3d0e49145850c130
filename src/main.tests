// These tests run the real main on a simulated machine.
import server/scenarios { CommandResult, run_command, start_command }

const feed = "<\nEGLL 12345 678=\n>"

fn with_tool(scene: fn()) {
  scenarios.run(main, autostart: false, files: [("feed", feed)], scene)
}

test "it lists the boundaries of a file or of standard input" with scenarios {
  stdout = """
    0 1 start signal
    1 2 line end
    2 6 odd word
    13 16 odd word
    16 17 separator
    17 18 line end
    18 19 end signal

    """
  with_tool(() => {
    expect run_command("feed") == CommandResult { stdout }
    expect run_command("-", input: feed) == CommandResult { stdout }
    expect run_command("", input: feed) == CommandResult { stdout }
  })
}

test "a missing file is an error" with scenarios {
  with_tool(() => {
    expect run_command("x")
      == CommandResult { exit_code: 2, stderr: "bulletins: \"x\": no such file or folder\n" }
  })
}

test "a reader that goes away ends the tool with 141" with scenarios {
  with_tool(() => {
    process = start_command("feed")
    process.close_output()
    expect process.wait_for_exit(1m) == 141
  })
}
