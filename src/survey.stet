// The first of a replay's two passes over a file. It lists the damage, and notes where each hour's
// parts are, so that the second pass can take one hour at a time.
//
// The file is cut in chunks, on all cores. A start signal leaves the cutter in the same state
// whatever came before it, so all between a chunk's first and last one can be cut by itself. Only
// the seams between those stretches are cut in order.
import cores
import io
import ./books { Books }
import ./cutter { Cutter, Event, Place }
import ./heading { Heading, Hour }
import ./notices { Notices }
import ./station_list { StationList }
import ./summary { Summary }

// A stretch of the file whose reports are all from one hour. It goes from the end of its first
// heading to the end of the next run's.
pub data Run { heading: Heading, start: Place, end: Size }

pub fn Run.size(self) -> Size { @end - @start.offset }

// The hours are in the order that they first came.
pub data Survey { runs: Map<Hour, List<Run>>, summary: Summary, notices: Notices }

// Puts the chunks together, in order.
type Surveyor {
  runs: Map<Hour, List<Run>>,
  books: Books,
  last_run: Run? = none,
  cutter: Cutter,
  seam: List<u8> = [],  // what has been read, and is still to be cut
}

// What a cutter found, apart from the pieces. Its damage is put in words at once, so that all the
// cores share that work, and the other events are left for the books.
data Findings { damage: List<(Int, Text)>, events: List<Event> }

// A chunk's bytes are its head, the inside that has been cut, if any, and its tail.
data Chunk { head: List<u8>, inside: Inside?, tail: List<u8> }

// Its lines are counted from 0, since those before it haven't been counted yet.
data Inside { findings: Findings, end: Place }

pub fn Survey.of_file(
  file: io.File,
  size: Size,
  chunk_size: Size,
  list: StationList,
  take books: Books,
) -> Survey {
  require chunk_size > 0

  job_size = chunks_per_job * chunk_size
  var surveyor = cores.fold(
    List.filled_by(size.ceil_div(job_size), number => number * job_size),
    :in_order,
    Surveyor { runs: Map(), books, cutter: Cutter.new() },
    start => cut_chunks(file, start, min(start + job_size, size), chunk_size, list),
    (edit so_far, take chunks) => {
      for chunk in chunks { so_far.add(chunk, list) }
      so_far.books.flush()
    },
  )

  surveyor.finish(size, list)
}

// Each job clears one buffer and writes its notices once, so it has several chunks.
const chunks_per_job = 8

fn cut_chunks(
  file: io.File,
  start: Size,
  end: Size,
  chunk_size: Size,
  list: StationList,
) -> List<Chunk> {
  require chunk_size > 0

  var buffer = List.filled(chunk_size, u8(0)), chunks = List<Chunk>()
  for at in start..end by chunk_size {
    buffer.truncate(end - at)
    read_fully(file, at, edit buffer)
    chunks.push(cut_chunk(buffer, at, list))
  }

  chunks
}

// Fails as an `io.Reader` does if the file has become shorter.
pub fn read_fully(file: io.File, at: Size, edit buffer: [u8]) {
  if file.read_at(at, edit buffer) < buffer.size { fail file.error(:busy) }
}

fn cut_chunk(bytes: [u8], offset: Size, list: StationList) -> Chunk {
  first = bytes.find('<') else {
    end = (bytes.find_last('\n') else -1) + 1
    return Chunk { head: copy bytes[..end], inside: none, tail: copy bytes[end..] }
  }

  last = bytes.find_last('<') else first
  var cutter = Cutter.after_start_signal(Place { offset: offset + first + 1, line: 0 })
  findings = findings_in(edit cutter, bytes[first + 1..last + 1], list)
  Chunk {
    head: copy bytes[..first + 1],
    inside: Inside { findings, end: cutter.place() },
    tail: copy bytes[last + 1..],
  }
}

fn findings_in(edit cutter: Cutter, text: [u8], list: StationList) -> Findings {
  var events = cutter.skim(text, list, (take _heard) => {})
  damage =
    events.filter_map(event => if event is :damage(line, found) { (line, "{found}") } else { none })
  events.retain(event => event is not :damage(_, _))
  Findings { damage, events }
}

fn Surveyor.add(edit self, chunk: Chunk, list: StationList) {
  if not chunk.head.is_empty() {
    @seam.extend(chunk.head)
    @cut_seam(list)
  }

  if chunk.inside is some(inside) {
    line = @cutter.place().line
    @note(inside.findings, line)
    @cutter = Cutter.after_start_signal(Place { ..inside.end, line: line + inside.end.line })
  }

  @seam.extend(chunk.tail)
}

fn Surveyor.finish(take self, size: Size, list: StationList) -> Survey {
  @cut_seam(list)
  @end_run(size)
  (summary, notices) = @books.close(@cutter.finish())
  Survey { runs: @runs, summary, notices }
}

fn Surveyor.cut_seam(edit self, list: StationList) {
  @note(findings_in(edit @cutter, @seam, list), 0)
  @seam.clear()
}

// Notes the findings, and starts a run at each heading whose hour differs from the last.
fn Surveyor.note(edit self, findings: Findings, lines_before: Int) {
  for (line, message) in findings.damage { @books.note_damage(lines_before + line, message) }
  @books.note(findings.events)
  for event in findings.events {
    :heading(heading, end) = event else continue
    if @last_run is some(run) and run.heading.bulletin.hour == heading.bulletin.hour { continue }

    @end_run(end.offset)
    @last_run = Run {
      heading,
      start: Place { ..end, line: lines_before + end.line },
      end: end.offset,
    }
  }
}

fn Surveyor.end_run(edit self, end: Size) {
  run = @last_run.take() else return
  @runs.get_or_insert(run.heading.bulletin.hour, []).push(Run { ..run, end })
}
