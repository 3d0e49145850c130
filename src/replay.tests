import system { FakeDisk }
import ./cutter { Place }

with Fs, Disk, FileInfo, FileControl = FakeDisk.new()

const first_heading = "GBR01 2027-01-07T12Z FIRST PT01/01"
const surveyed = "{first_heading}\nEGLL 11111=\n< GBR02 2027-01-07T12Z FIRST PT01/01\nEGPH 22222=\n"

// Reads the one run that a survey found in `surveyed`, from a file that now holds `text`.
fn count_pieces(text: Str) -> Int {
  Fs.files["feed"] = copy text.bytes
  (_, found) = heading.parse_at_end(first_heading) else panic("the heading is sound")
  start = Place { offset: first_heading.size, line: 1 }
  var buffer = List.filled(4, u8(0)), filed = Ledger.new(found.bulletin.hour), count = 0
  run = Run { heading: found, start, end: surveyed.size }
  cut_run(
    io.open("feed"),
    run,
    StationList.empty(),
    edit buffer,
    edit filed,
    (edit _, take _heard) => { count += 1 },
  )
  count
}

test "a file that grows after its survey is read as it was" {
  expect count_pieces(surveyed) == 2
  expect count_pieces("{surveyed}EGCC 33333=\n") == 2
}

test "one that shrinks, or has another hour written into a run, is an error" {
  expect count_pieces(surveyed[..surveyed.size - 1]) fails io.Error { reason: :busy, .. }
  expect count_pieces(surveyed.replace("GBR02 2027", "GBR02 2028")) fails io.Error {
    reason: :changed,
    ..,
  }
}
