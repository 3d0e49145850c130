// The command: reads the feed, and prints what was asked for.
import cli
import io
import ./scanner

// Cuts a feed into weather bulletins.
data Options {
  file: cli.FileOrDash?,  // the feed, if it isn't standard input
}

Options is cli.Cli { file as "FILE" }

// Passes on the feed as it arrives, a run of whole lines at a time, so that no word is cut in two.
// Only the last run may lack a line end.
fn each_run_of_lines<E>(edit feed: io.Reader, handle: fn([u8]) fails E) {
  var searched = 0
  loop {
    size = feed.fill(searched + 1)
    if size == searched { return handle(feed.buffered()) }

    last = feed.buffered()[searched..].find_last('\n') else {
      searched = size
      continue
    }

    end = searched + last + 1
    handle(feed.buffered()[..end])
    feed.skip(end)
    searched = size - end
  }
}

fn print_boundaries(edit feed: io.Reader, print: fn([u8]) fails io.Error) {
  var offset = 0
  each_run_of_lines(edit feed, lines => {
    for found in scanner.scan(lines) {
      print("{offset + found.start} {offset + found.end} {found.kind.label}\n")
    }

    offset += lines.size
  })
}

fn run(options: Options) {
  var feed = io.reader_or_stdin(options.file?.path())
  io.with_stdout(print => print_boundaries(edit feed, print))
}

fn main() -> u8 {
  options = cli.read<Options>("bulletins") catch e { return cli.report(e) }
  run(options) catch e { return io.report(2, "bulletins: {e}") }
  0
}
