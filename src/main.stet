// The command: reads the feed, and prints what was asked for.
import cli
import io
import ./archive { Archive }
import ./cutter { Cutter, Event }
import ./listing
import ./piece { Piece }
import ./scanner

// Cuts a feed into weather bulletins, and prints the current report for each station and hour.
data Options {
  file: cli.FileOrDash?,  // the feed, if it isn't standard input
  show: View = :reports,  // what to print
  quiet: Bool,            // don't list the feed's damage on standard error
}

Options is cli.Cli { file as "FILE", show as "--show", quiet as "-q --quiet" }

type View = reports | bulletins | changes | boundaries

// Lists the feed's damage on standard error, with one write for each batch.
type Notices { is_quiet: Bool, pending: Text = "", saw_damage: Bool = false }

fn Notices.add(edit self, notice: Str) {
  @saw_damage = true
  if not @is_quiet { @pending.add("bulletins: {notice}\n") }
}

fn Notices.flush(edit self) {
  if @pending.is_empty() { return }
  io.print_error(@pending.trim_suffix("\n"))
  @pending.clear()
}

// Passes on the feed as it arrives, a run of whole lines at a time, so that no word is cut in two.
// Only the last run may lack a line end.
fn each_run_of_lines<E>(edit feed: io.Reader, handle: fn([u8]) fails E) {
  var searched = 0
  loop {
    size = feed.fill(searched + 1)
    if size == searched { return handle(feed.buffered()) }

    last = feed.buffered()[searched..].find_last('\n') else {
      searched = size
      continue
    }

    end = searched + last + 1
    handle(feed.buffered()[..end])
    feed.skip(end)
    searched = size - end
  }
}

fn print_boundaries(edit feed: io.Reader, print: fn([u8]) fails io.Error) {
  var offset = 0
  each_run_of_lines(edit feed, lines => {
    for found in scanner.scan(lines) {
      print("{offset + found.start} {offset + found.end} {found.kind.label}\n")
    }

    offset += lines.size
  })
}

// Reads the whole feed. `file_piece` has to add each piece to the archive.
fn assemble<E>(
  edit feed: io.Reader,
  edit notices: Notices,
  file_piece: fn(edit Archive, take Piece) fails E,
) -> Archive {
  var archive = Archive.new(), cutter = Cutter.new()
  each_run_of_lines(edit feed, lines => {
    events = cutter.skim(lines, (take heard) => file_piece(edit archive, heard.to_piece()))
    file_events(events, edit archive, edit notices, file_piece)
    notices.flush()
  })

  file_events(cutter.finish(), edit archive, edit notices, file_piece)
  for (bulletin, missing) in archive.bulletins() {
    if not missing.is_empty() { notices.add(listing.bulletin_title(bulletin, missing)) }
  }

  notices.flush()
  archive
}

fn file_events<E>(
  take events: List<Event>,
  edit archive: Archive,
  edit notices: Notices,
  file_piece: fn(edit Archive, take Piece) fails E,
) {
  for event in take events {
    match take event {
      :heading(heading) => archive.add_heading(heading)
      :piece(piece) => file_piece(edit archive, piece)
      :damage(line, damage) => notices.add("line {line}: {damage}")
    }
  }
}

fn run(options: Options, edit notices: Notices) {
  var feed = io.reader_or_stdin(options.file?.path())
  io.with_stdout(print => match options.show {
    :reports => listing.print_reports(assemble(edit feed, edit notices, Archive.add_piece), print)
    :bulletins =>
      listing.print_bulletins(assemble(edit feed, edit notices, Archive.add_piece), print)
    :changes => {
      _ = assemble(
        edit feed,
        edit notices,
        (edit archive, take piece) => listing.print_change(edit archive, piece, print),
      )
    }
    :boundaries => print_boundaries(edit feed, print)
  })
}

fn main() -> u8 {
  options = cli.read<Options>("bulletins") catch e { return cli.report(e) }
  var notices = Notices { is_quiet: options.quiet }
  run(options, edit notices) catch e { return io.report(2, "bulletins: {e}") }
  if notices.saw_damage { 1 } else { 0 }
}
