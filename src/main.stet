// The command: reads the feed, and prints what was asked for.
import cli
import io
import ./archive { Archive }
import ./cutter { Cutter, Event }
import ./listing
import ./piece { Heard }
import ./roster { Roster }
import ./scanner

// Cuts a feed into weather bulletins, and prints the current report for each station and hour.
data Options {
  file: cli.FileOrDash?,  // the feed, if it isn't standard input
  show: View = :reports,  // what to print
  quiet: Bool,            // don't list the feed's damage on standard error
}

Options is cli.Cli { file as "FILE", show as "--show", quiet as "-q --quiet" }

type View = reports | bulletins | changes | boundaries

// Lists the feed's damage on standard error, with one write for each batch.
type Notices { is_quiet: Bool, pending: Text = "", saw_damage: Bool = false }

fn Notices.add(edit self, notice: Str) {
  @saw_damage = true
  if not @is_quiet { @pending.add("bulletins: {notice}\n") }
}

fn Notices.flush(edit self) {
  if @pending.is_empty() { return }
  io.print_error(@pending.trim_suffix("\n"))
  @pending.clear()
}

// Passes on the feed as it arrives, a run of whole lines at a time, so that no word is cut in two.
// Only the last run may lack a line end.
fn each_run_of_lines<E>(edit feed: io.Reader, handle: fn([u8]) fails E) {
  var searched = 0
  loop {
    size = feed.fill(searched + 1)
    if size == searched { return handle(feed.buffered()) }

    last = feed.buffered()[searched..].find_last('\n') else {
      searched = size
      continue
    }

    end = searched + last + 1
    handle(feed.buffered()[..end])
    feed.skip(end)
    searched = size - end
  }
}

fn print_boundaries(edit feed: io.Reader, print: fn([u8]) fails io.Error) {
  var offset = 0
  each_run_of_lines(edit feed, lines => {
    for found in scanner.scan(lines) {
      print("{offset + found.start} {offset + found.end} {found.kind.label}\n")
    }

    offset += lines.size
  })
}

// Reads the whole feed, lists its damage, and passes each piece to `file`.
fn cut_feed<E>(
  edit feed: io.Reader,
  edit notices: Notices,
  file: fn(take Heard) fails E,
) -> Roster {
  var roster = Roster.new(), cutter = Cutter.new()
  each_run_of_lines(edit feed, lines => {
    note_events(cutter.skim(lines, file), edit roster, edit notices)
    notices.flush()
  })

  note_events(cutter.finish(), edit roster, edit notices)
  for tally in roster.unfinished() { notices.add(listing.bulletin_title(tally)) }
  notices.flush()
  roster
}

fn note_events(events: [Event], edit roster: Roster, edit notices: Notices) {
  for event in events {
    if event is :heading(heading) { roster.add(heading) }
    if event is :damage(line, damage) { notices.add("line {line}: {damage}") }
  }
}

fn print_at_end(
  edit feed: io.Reader,
  view: View,
  edit notices: Notices,
  print: fn([u8]) fails io.Error,
) {
  var archive = Archive.new(), out = List<u8>()
  roster = cut_feed(edit feed, edit notices, (take heard) => archive.add(heard))
  for hour in roster.sorted_hours() {
    if view is :bulletins {
      listing.put_bulletins(edit out, roster.bulletins(hour), archive.ledger(hour))
    } else {
      listing.put_reports(edit out, archive.ledger(hour))
    }

    print(out)
    out.clear()
  }
}

fn print_changes(edit feed: io.Reader, edit notices: Notices, print: fn([u8]) fails io.Error) {
  var archive = Archive.new(), out = List<u8>()
  _ = cut_feed(edit feed, edit notices, (take heard) => {
    hour = heard.hour()
    listing.put_change(edit out, hour.digits(), edit archive.ledger(hour), heard)
    if not out.is_empty() { print(out) }
    out.clear()
  })
}

fn run(options: Options, edit notices: Notices) {
  var feed = io.reader_or_stdin(options.file?.path())
  io.with_stdout(print => match options.show {
    :reports | :bulletins => print_at_end(edit feed, options.show, edit notices, print)
    :changes => print_changes(edit feed, edit notices, print)
    :boundaries => print_boundaries(edit feed, print)
  })
}

fn main() -> u8 {
  options = cli.read<Options>("bulletins") catch e { return cli.report(e) }
  var notices = Notices { is_quiet: options.quiet }
  run(options, edit notices) catch e { return io.report(2, "bulletins: {e}") }
  if notices.saw_damage { 1 } else { 0 }
}
