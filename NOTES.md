# Notes

## Open questions
- **What is the code?** SPEC.md only says that it's invented, so README.md defines one. It has no
  checksum, so some noise can't be noticed: one digit changed to another, or a dropout that takes
  whole groups or splices two names or headings into a third. Nor can a dropout that takes an end
  mark *and* all of the next station's name, or all of the next heading as far as its slash. Rules
  1 to 4 hold for what was received, so such a dropout can still put groups under the wrong station
  or heading.
- **Does a damaged correction replace a whole original?** Here it does, since the original is known
  to be wrong. It's labeled, and the original is right below it in the history.
- **What is the issued order if two series carry the same station and hour?** Here it's the
  correction number alone, as it is within one series.
- **When may an old hour be forgotten?** Here never, since a correction may be any amount late. So
  on a live feed or a pipe, memory grows with the number of different reports.

## Rules that must always hold
1. A late copy of an original never displaces its correction. The current report is the one that
   was issued last, in whatever order they arrived.
2. A missing end mark never merges two stations' reports.
3. A truncated report is labeled as such, whether it lost its end or one of its parts.
4. A new heading is recognized even if the last bulletin never closed, and its reports aren't filed
   under the old one.
5. A damaged repeat never spoils a good copy, and no original or correction drops out of the history.
6. The boundaries agree exactly with a plain scanner's, however the feed is cut into reads.

## Other rules
- A station's name always begins a new report, even if it touches the group before it.
- A word in a report counts as a garbled group if it has a digit and at most two other bytes, has no
  slash and doesn't end with a capital. Any other word may be what's left of a name or a heading, so
  the report is truncated there.
- A `=` or `...` that would end a report is taken for noise, and the report is truncated, if a digit or
  a dot follows it before the next line end, start signal or three capitals in a row.
- A heading counts even without its start signal.
- Unreadable text is skipped. If it has a slash, or more than two bytes that aren't digits or blanks
  (six, if it ends with `=`), it may have been a heading, so the open bulletin ends there.
- A report outside any bulletin is skipped, since its hour and revision aren't known.
- A report is kept even if its bulletin never closes or lacks other parts.
- Among copies of one part, a sound report beats a garbled one, which beats a truncated one. Then the
  best fit wins, which has `...` at just the ends where the bulletin's other parts have more from its
  station. Then the one with more good groups wins, and then the first. The history shows just that
  one, and counts all.
- Two series that carry one revision of a report are both listed. The sounder one is current, or
  else the one with more good groups, or else the first series by name.
- Parts that disagree about how many parts there are belong to different bulletins.
- A disputed report isn't listed as damage, and doesn't change the exit code.
- A byte of noise that isn't printable ASCII is shown as `?`.
- A split report whose pieces never join up is listed as truncated at the feed's end, on its first line.
- A replay lists those reports last, and all other damage before it prints anything, even with
  `--show changes`. Standard output and standard error each get just what they would from a pipe.
- A file that grows while it's read is read to the size that it had. It's an error if it shrinks, or
  if a replay's second pass finds a report from another hour than the first pass did.
- No line is too long, but each is held in memory until it ends.
