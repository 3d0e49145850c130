# Notes

## Open questions
None.

## Rules that must always hold
They hold for what was received. README.md says what noise can pass for a sound feed.

1. A late copy of an original never displaces its correction, however many copies come. The current
   report is the one that was issued last of those that aren't misfiled, in whatever order they arrived.
2. A missing end mark never merges two stations' reports.
3. A truncated report is labeled as such, whether it lost its end or one of its parts.
4. A new heading is recognized even if the last bulletin never closed, and its reports aren't filed
   under the old one.
5. A damaged repeat never spoils a good copy, and no original or correction drops out of the history.
6. The boundaries agree exactly with a plain scanner's, however the feed is cut into reads.
7. Every sound version that was heard is printed in the default view, in whatever order the copies
   came, and none is shown over one that fits as well and has more copies.
8. A misfiled report never changes which report is current, or its label, and is never dropped from
   the default view.
9. Every due station is either named once for its hour in the roll call, or has a `complete` current
   report in the default view.
10. If a correction's heading was read but every copy of that part was cut off or had text skipped,
    no station is in hand on an earlier revision of that series and hour, in whatever order the
    copies came.
11. No report is labeled `complete` or `disputed` unless it has a group or is a NIL, and it's only
    printed as a NIL if its station's name, `NIL` and `=` came together on one line.
12. A broken link loses nothing that had arrived, and never exits with 0 or 1.

## Other rules
These are the ones that neither SPEC.md nor README.md gives.

### Noise
- A station's name always begins a new report, even if it touches the group before it.
- A word in a report counts as a garbled group if it has a digit and at most two other bytes, has no
  slash and doesn't end with a capital. Any other word may be what's left of a name or a heading, so
  the report is truncated there.
- A `=` or `...` that would end a report is taken for noise, and the report is truncated, if a digit or
  a dot follows it before the next line end, start signal or three capitals in a row.
- A station's name with only blanks before its `=` is a truncated report with no good group, just as
  if the `=` were lost. But `EGPH ... =` is a sound end of a split report.
- A heading counts even without its start signal.
- A start signal with only blanks and line ends before the next signal or the feed's end is listed as
  damage, on its own line. A lone `=` isn't a blank, so `<=>` isn't listed.
- Unreadable text is skipped. If it has a slash, or more than two bytes that aren't digits or blanks
  (six, if it ends with `=`), it may have been a heading, so the open bulletin ends there. The three
  letters `NIL` in a row don't count toward those bytes, wherever they stand.
- A report outside any bulletin is skipped, since its hour and revision aren't known.
- A byte of noise that isn't printable ASCII is shown as `?`.

### Copies and parts
- A report is kept even if its bulletin never closes or lacks other parts.
- Parts that disagree about how many parts there are belong to different bulletins.
- Among copies of one part, a sound report beats a garbled one, which beats a truncated one. Garbled
  and truncated copies get no vote, and only the best of them is kept.
- The copy that fits best has `...` at just the ends where the bulletin's other parts have more from
  its station. If fit and votes are tied, the one with more good groups wins, and then the first.
- A report gives the line of its version's first copy, and counts all copies of every kind.
- The `or` lines go by part, and then by first line. `line N differs` names the first of them, or if
  there's none, a report from another series or part that disputes the current one.
- A repeat is a change if it tips the count. One that only adds to the `or` lines of a report that's
  already disputed isn't.
- A stray piece doesn't spoil a closed report. With `EGLL 11111=` in one part and `EGLL ... 22222=` in
  the next, the first is complete, and the second is listed below it as truncated.
- A NIL is never joined to a piece from another part, and nor are the pieces on either side of it
  joined to each other. When the fit of their copies is judged, it counts as more from its station.

### Which report is current
- A damaged correction replaces a whole original. It's labeled, and the original is right below it.
- If two series carry the same station and hour, the correction number alone gives the issued order.
  So a NIL in one series' correction is current over another's earlier figures.
- Two series that carry one revision of a report are both listed. The sounder one is current, or
  else the one with more good groups, or else the first series by name.
- Within one revision the real reports come first, then the NILs, and then the truncated reports with
  no good group. That order holds for `was` and `misfiled` lines too, and in `--show bulletins`.

### Outstanding corrections
- A correction is outstanding if any of its bulletins has a part that wasn't read through, even if
  another is whole.
- Any text that's listed as unreadable between a copy's heading and its `>` counts against it, even a
  speck, or the rest of a truncated report. Noise before the heading, or a lost `<`, doesn't.
- In the list of damage and `--show bulletins`, a part has come if its heading has. So a correction
  may be outstanding though nothing says that it lacks a part.
- Any report makes its series' outstanding corrections count for a station, even a NIL, a damaged one
  or one that was replaced. Being listed or due in a series doesn't.

### The list of stations
- It's read and checked before the feed, in every view. Only its first bad line is named. A `#` after
  a line's first word isn't a comment.
- A misfiled report isn't compared with other series, so only another copy of its own part can
  dispute it. It has no note of an outstanding correction.
- The roll call's range of hours may be any length.

### The list of damage
- Each misfiled copy of a piece is listed right after any notice that it's truncated or garbled.
  `--show bulletins` lists them too, and exits with 1.
- At the feed's end, the missing parts are listed first, and then the corrections that never came, by
  hour and series. A FIRST that never came isn't listed.
- Last come the split reports whose pieces never joined up, as truncated, and the reports that the
  default view labels `disputed`, whichever view is shown. They may be current, replaced or misfiled.
  Both kinds go in one list, by their first lines.
- A replay lists those reports last too, but all other damage before it prints anything, even with
  `--show changes`. Standard output and standard error each get just what they would from a pipe.
- The roll call lists the damage of the whole feed, and not just of its hours.

### Reading the feed
- A file that grows while it's read is read to the size that it had. It's an error if it shrinks.
- A file that's too small to be replayed is read as a link is. So if it fails or shrinks after some
  bytes have been read, they're printed before the error.
- No hour is forgotten, since a correction may be any amount late.
- No line is too long, but each is held in memory until it ends.
