// The second of a replay's two passes over a file. No hour depends on another, so each is read
// again, filed and printed by itself, on all cores. Only the hours under way are ever in memory.
import cores
import io
import ./changes { put_change }
import ./cutter { Cutter }
import ./damage { Unsettled }
import ./heading { Hour }
import ./ledger { Ledger }
import ./piece { Heard }
import ./roll_call { RollCall }
import ./station_list { StationList }
import ./survey { Run }

// `job_size` is the least that a core takes at once, and `read_size` the most that it reads at
// once.
pub data Replay {
  file: read io.File,
  runs: read Map<Hour, List<Run>>,
  list: read StationList,
  job_size: Size,
  read_size: Size,
} where read_size > 0

// Prints what `put` writes of each hour's ledger. Like `print_changes`, it returns the damage that
// the first pass couldn't see.
pub fn Replay.print_hours(self, put: fn(edit List<u8>, Ledger)) -> List<Unsettled> {
  cores.fold(
    @jobs(@runs.keys().sorted()),
    :in_order,
    List<Unsettled>(),
    hours => {
      var out = List<u8>(), unsettled = List<Unsettled>(), buffer = List.filled(@read_size, u8(0))
      out.reserve_exact(min(hours.sum(hour => @size_of(hour)) * 9 / 8, 4 << 20))
      for hour in hours {
        ledger = @read_hour(hour, edit buffer)
        put(edit out, ledger)
        unsettled.append(ledger.unsettled())
      }

      (out, unsettled)
    },
    (edit all_unsettled, take done) => {
      (out, unsettled) = done
      all_unsettled.extend(unsettled)
      io.with_stdout(print => print(out))
    },
  )
}

// Every hour is read, for its damage, even if the roll call leaves it out. It also returns whether
// any station is wanting.
pub fn Replay.call_roll(self, take roll: RollCall) -> (Bool, List<Unsettled>) {
  var finished = cores.fold(
    @jobs(@runs.keys().sorted()),
    :in_order,
    Calling { roll },
    hours => {
      var buffer = List.filled(@read_size, u8(0))
      ledgers = hours.map(hour => @read_hour(hour, edit buffer))
      unsettled = ledgers.flat_map(ledger => ledger.unsettled())
      (ledgers, unsettled)
    },
    (edit so_far, take done) => {
      (ledgers, unsettled) = done
      so_far.unsettled.extend(unsettled)
      io.with_stdout(print => for ledger in ledgers { so_far.roll.advance_to(ledger, print) })
    },
  )

  var is_wanting = false
  io.with_stdout(print => { is_wanting = finished.roll.finish(print) })
  (is_wanting, finished.unsettled)
}

data Calling { roll: RollCall, unsettled: List<Unsettled> = [] }

fn Replay.read_hour(self, hour: Hour, edit buffer: List<u8>) -> Ledger {
  var ledger = @ledger_for(hour)
  for run in @runs[hour] {
    cut_run(
      @file,
      run,
      @list,
      edit buffer,
      edit ledger,
      (edit filed, take heard) => filed.add(heard),
    )
  }

  ledger
}

// Prints the changes in the feed's order. The cores work them out an hour at a time, so each run's
// are held until those of all the runs before it have been printed.
pub fn Replay.print_changes(self) -> List<Unsettled> {
  if @runs.is_empty() { return [] }
  var finished = cores.fold(
    @jobs(@runs.keys()),
    :in_order,
    Backlog { next: @runs.value_at(0)[0].start.offset, waiting: Map(), ledgers: Map() },
    hours => {
      var buffer = List.filled(@read_size, u8(0)), unsettled = List<Unsettled>()
      changes = hours.flat_map(
        hour => @changes_in(hour, edit buffer, edit unsettled)
          else @runs[hour].map(run => Changes { run, text: none })
      )
      (changes, unsettled)
    },
    (edit backlog, take done) => {
      (all_changes, unsettled) = take done
      for changes in take all_changes { backlog.waiting[changes.run.start.offset] = changes }
      backlog.unsettled.append(unsettled)
      io.with_stdout(print => @print_ready(edit backlog, print))
    },
  )

  for _, ledger in finished.ledgers { finished.unsettled.append(ledger.unsettled()) }
  finished.unsettled
}

// What a run prints. If it has no text, that's worked out as it's printed.
data Changes { run: Run, text: List<u8>? }

data Backlog {
  next: Size,                       // where the next run to print starts
  waiting: Map<Size, Changes>,      // by where they start
  ledgers: Map<Hour, Ledger>,       // for the hours whose runs have no text
  unsettled: List<Unsettled> = [],  // from the other hours
}

// Each change repeats its station's whole history, so there can be far more to print than to read.
// This many times the hour's own size is as much as is held.
const most_growth = 4

// Returns none if there's too much to hold, and otherwise adds the hour's unsettled reports.
fn Replay.changes_in(
  self,
  hour: Hour,
  edit buffer: List<u8>,
  edit unsettled: List<Unsettled>,
) -> List<Changes>? {
  var ledger = @ledger_for(hour), room = most_growth * @size_of(hour), found = List<Changes>()
  for run in @runs[hour] {
    var text = List<u8>()
    text.reserve(run.size() * 3 / 2)
    cut_run(@file, run, @list, edit buffer, edit ledger, (edit filed, take heard) => {
      if text.size <= room { put_change(edit text, edit filed, heard) }
    })

    if text.size > room { return none }

    // A short text is cheap to move, and a shuffled feed has very many.
    if text.size < 4096 { text = copy text[..] }
    room -= text.size
    found.push(Changes { run, text })
  }

  unsettled.append(ledger.unsettled())
  found
}

// A file takes a few large writes much faster than many small ones.
const write_size = 256 * 1024

fn Replay.print_ready(self, edit backlog: Backlog, print: fn([u8]) fails io.Error) {
  var out = List<u8>()
  out.reserve(2 * write_size)
  while backlog.waiting.swap_remove(backlog.next) is some(changes) {
    backlog.next = changes.run.end
    if changes.text is some(text) {
      out.extend(text)
      print_if_full(edit out, print)
      continue
    }

    var buffer = List.filled(min(@read_size, changes.run.size()), u8(0))
    hour = changes.run.heading.bulletin.hour
    edit ledger = backlog.ledgers.get_or_insert_by(hour, () => Ledger.new(hour))
    cut_run(@file, changes.run, @list, edit buffer, edit ledger, (edit filed, take heard) => {
      put_change(edit out, edit filed, heard)
      print_if_full(edit out, print)
    })
  }

  print(out)
}

inline fn print_if_full(edit out: List<u8>, print: fn([u8]) fails io.Error) {
  if out.size < write_size { return }
  print(out)
  out.clear()
}

// Makes room for what an hour of its size usually holds. A huge one may be nearly all repeats.
fn Replay.ledger_for(self, hour: Hour) -> Ledger {
  size = min(@size_of(hour), 4 << 20)
  Ledger.new(hour, stations: size / 100, bytes: size * 2 / 3)
}

fn Replay.size_of(self, hour: Hour) -> Size { @runs[hour].sum(run => run.size()) }

// Gathers the hours, in order, into jobs that are large enough to be worth handing to a core.
fn Replay.jobs(self, hours: [Hour]) -> List<List<Hour>> {
  var jobs = List<List<Hour>>(), job = List<Hour>(), size = 0
  for at, hour in hours {
    job.push(hour)
    size += @size_of(hour)
    if size >= @job_size or at == hours.size - 1 {
      jobs.push(job.take())
      size = 0
    }
  }

  jobs
}

// Reads the run through the buffer, which grows if a line doesn't fit, and passes on its pieces
// with the ledger. They're all from its hour, unless the file has changed.
fn cut_run(
  file: io.File,
  run: Run,
  list: StationList,
  edit buffer: List<u8>,
  edit ledger: Ledger,
  handle: fn(edit Ledger, take Heard) fails io.Error,
) {
  var cutter = Cutter.after_heading(run.heading, run.start), at = run.start.offset
  while at < run.end {
    size = min(buffer.size, run.end - at)
    survey.read_fully(file, at, edit buffer[..size])
    end = if at + size == run.end { size } else { (buffer[..size].find_last('\n') else -1) + 1 }
    _ = cutter.skim(buffer[..end], list, (take heard) => {
      if heard.hour() != ledger.hour { fail file.error(:changed) }
      handle(edit ledger, heard)
    })

    at += end
    if end == 0 { buffer.grow_by(buffer.size, 0) }
  }
}
