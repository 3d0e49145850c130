// The command: reads the feed, and prints what was asked for.
import cli
import io
import system
import ./archive { Archive }
import ./books { Books }
import ./cutter { Cutter }
import ./feed_reader { FeedReader }
import ./hour_range { HourRange }
import ./ledger { Ledger }
import ./listing
import ./notices { Notices }
import ./piece { Heard }
import ./replay { Replay }
import ./roll_call { RollCall }
import ./scanner
import ./station_list { StationList }
import ./summary { Summary }
import ./survey { Survey }

// Cuts a feed into weather bulletins, and prints the current report for each station and hour.
data Options {
  file: cli.FileOrDash?,  // the feed, if it isn't standard input
  show: View = :reports,  // what to print
  stations: cli.File?,    // the list of which stations are due in each series
  hours: HourRange?,      // the hours that --show missing goes through
  quiet: Bool,            // don't list the feed's damage on standard error
}
  where show is not :missing or (stations is not none and hours is not none),
    "--show missing needs --stations and --hours",
    show is :missing or hours is none, "only --show missing takes --hours"

Options is cli.Cli {
  file as "FILE",
  show as "--show",
  stations as "--stations LIST",
  hours as "--hours FIRST..LAST",
  quiet as "-q --quiet"
}

type View = reports | bulletins | changes | boundaries | missing

fn Options.roll_call(self, list: StationList, take summary: Summary) -> RollCall {
  RollCall.new(list, @hours else panic("--show missing has --hours"), summary)
}

// A file that's larger than this is replayed in two passes on all cores, and not read as a stream.
const chunk_size = 128 * 1024

fn print_boundaries(edit feed: FeedReader, print: fn([u8]) fails io.Error) {
  var offset = 0
  feed.each_run_of_lines(lines => {
    for found in scanner.scan(lines) {
      print("{offset + found.start} {offset + found.end} {found.kind.label}\n")
    }

    offset += lines.size
  })
}

// Reads the whole feed, lists its damage, and passes each piece to `file`.
fn cut_feed<E>(
  edit feed: FeedReader,
  list: StationList,
  take books: Books,
  file: fn(take Heard) fails E,
) -> (Summary, Notices) {
  var cutter = Cutter.new()
  feed.each_run_of_lines(lines => {
    books.note(cutter.skim(lines, list, file))
    books.flush()
  })

  books.close(cutter.finish())
}

fn put_hour(edit out: List<u8>, view: View, ledger: Ledger, summary: Summary) {
  if view is :bulletins {
    listing.put_bulletins(edit out, summary.bulletins_at(ledger.hour), ledger)
  } else {
    listing.put_reports(edit out, ledger, summary.outstanding_at(ledger.hour))
  }
}

// Files the whole feed, and prints any view but the boundaries. It returns whether to exit with 1,
// as `stream`, `replay_file` and `run` do. That's for a wanting station in a roll call, and for
// damage in the other views.
fn assemble(
  edit feed: FeedReader,
  options: Options,
  list: StationList,
  print: fn([u8]) fails io.Error,
) -> Bool {
  var archive = Archive.new(), out = List<u8>()
  books = Books.new(options.quiet)
  var (summary, notices) = match options.show {
    :changes => cut_feed(edit feed, list, books, (take heard) => {
      archive.put_change(edit out, heard)
      if not out.is_empty() { print(out) }
      out.clear()
    })
    else => cut_feed(edit feed, list, books, (take heard) => archive.add(heard))
  }

  notices.list_unsettled(archive.unsettled())
  if options.show is :missing {
    return call_roll(options.roll_call(list, summary), archive, print)
  }

  if options.show is not :changes { print_hours(options.show, archive, summary, print) }
  notices.saw_damage
}

fn print_hours(view: View, archive: Archive, summary: Summary, print: fn([u8]) fails io.Error) {
  var out = List<u8>()
  for hour in summary.hours() {
    no_reports = Ledger.new(hour)
    ledger = archive.hours.get(hour) else no_reports
    put_hour(edit out, view, ledger, summary)
    print(out)
    out.clear()
  }
}

// Returns whether any station is wanting.
fn call_roll(take roll: RollCall, archive: Archive, print: fn([u8]) fails io.Error) -> Bool {
  for hour in archive.hours.keys().sorted() { roll.advance_to(archive.hours[hour], print) }
  roll.finish(print)
}

fn stream(take reader: io.Reader, options: Options, list: StationList) -> Bool {
  var feed = FeedReader.new(reader), fell_short = false
  io.with_stdout(print => match options.show {
    :boundaries => print_boundaries(edit feed, print)
    else => fell_short = assemble(edit feed, options, list, print)
  })

  feed.fail_if_broken()
  fell_short
}

fn replay_file(
  file: io.File,
  size: Size,
  options: Options,
  list: StationList,
  chunk: Size,
) -> Bool {
  var found = Survey.of_file(file, size, chunk, list, Books.new(options.quiet))
  if options.show is not :bulletins { found.summary.forget_bulletins() }

  replay = Replay {
    file,
    runs: found.runs,
    list,
    job_size: chunk,
    read_size: min(chunk, 64 * 1024),
  }

  if options.show is :missing {
    (is_wanting, unsettled) = replay.call_roll(options.roll_call(list, found.summary))
    found.notices.list_unsettled(unsettled)
    return is_wanting
  }

  unsettled = match options.show {
    :changes => replay.print_changes()
    else => replay.print_hours((edit out, ledger) => {
      put_hour(edit out, options.show, ledger, found.summary)
    })
  }

  found.notices.list_unsettled(unsettled)
  found.notices.saw_damage
}

fn run(options: Options, list: StationList, chunk: Size) -> Bool {
  file = match options.file?.path() {
    some(path) => io.open(path)
    none => io.open_stdin() else return stream(io.stdin(), options, list)
  }

  stat = file.stat()
  if stat.kind is :file and stat.size > chunk and options.show is not :boundaries {
    return replay_file(file, stat.size, options, list, chunk)
  }

  stream(file.into_reader(), options, list)
}

fn read_list(file: cli.File?) -> StationList {
  StationList.parse(io.read(file?.path() else return StationList.empty()))
}

// The tests pass a smaller chunk size, so that they can replay a small feed.
fn command(chunk: Size) -> u8 {
  options = cli.read<Options>("bulletins") catch e { return cli.report(e) }
  list = read_list(options.stations) catch e {
    return io.report(2, "bulletins: --stations: {system.unquoted_line("{e}")}")
  }

  fell_short = run(options, list, chunk) catch e { return io.report(2, "bulletins: {e}") }
  if fell_short { 1 } else { 0 }
}

fn main() -> u8 { command(chunk_size) }
