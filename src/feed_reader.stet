// Reads a feed as a stream. It may not be possible to read it again, so if reading fails once
// some of it has come, it's taken to end there, and the failure is kept for last.
import io

pub unique type FeedReader { reader: io.Reader, failure: io.Error? = none }

pub fn FeedReader.new(take reader: io.Reader) -> FeedReader { FeedReader { reader } }

// Passes on the feed as it arrives, a run of whole lines at a time, so that no word is cut in two.
// Only the last run may lack a line end.
pub fn FeedReader.each_run_of_lines<E>(edit self, handle: fn([u8]) fails E) {
  var searched = 0
  loop {
    size = @reader.fill(searched + 1) catch e {
      if @reader.position() == 0 and @reader.buffered().is_empty() { fail e }
      @failure = e
      return handle(@reader.buffered())
    }

    if size == searched { return handle(@reader.buffered()) }

    last = @reader.buffered()[searched..].find_last('\n') else {
      searched = size
      continue
    }

    end = searched + last + 1
    handle(@reader.buffered()[..end])
    @reader.skip(end)
    searched = size - end
  }
}

// Call this once all that came has been printed.
pub fn FeedReader.fail_if_broken(self) {
  if @failure is some(failure) { fail failure }
}
