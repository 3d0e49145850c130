# Notes

## Open questions
None.

## Rules that must always hold
They hold for what was received. README.md says what noise can pass for a sound feed.

1. A late copy of an original never displaces its correction. The current report is the one that
   was issued last of those that aren't misfiled, in whatever order they arrived.
2. A missing end mark never merges two stations' reports.
3. A truncated report is labeled as such, whether it lost its end or one of its parts.
4. A new heading is recognized even if the last bulletin never closed, and its reports aren't filed
   under the old one.
5. A damaged repeat never spoils a good copy, and no original or correction drops out of the history.
6. The boundaries agree exactly with a plain scanner's, however the feed is cut into reads.
7. Every sound version that was heard is printed in the default view, in whatever order the copies
   came.
8. No version is shown over one that fits as well and has more copies.
9. However many copies of an original come, they never outvote its correction.
10. A misfiled report never changes which report is current, or its label, and is never dropped from
    the default view.
11. Every due station is either named once for its hour in the roll call, or has a `complete` current
    report in the default view.
12. A report is only printed as a NIL if its station's name, `NIL` and `=` came together on one line.
13. The rules for NILs change no answer for a feed without the letters `NIL`, and don't slow it.
14. If a correction's heading was read but every copy of that part was cut off or had text skipped,
    no station is in hand on an earlier revision of that series and hour, in whatever order the
    copies came.
15. A broken link loses nothing that had arrived, and never exits with 0 or 1.
16. No report is labeled `complete` or `disputed` unless it has a group or is a NIL.

## Other rules
- A station's name always begins a new report, even if it touches the group before it.
- A word in a report counts as a garbled group if it has a digit and at most two other bytes, has no
  slash and doesn't end with a capital. Any other word may be what's left of a name or a heading, so
  the report is truncated there.
- A `=` or `...` that would end a report is taken for noise, and the report is truncated, if a digit or
  a dot follows it before the next line end, start signal or three capitals in a row.
- A heading counts even without its start signal.
- A start signal with only blanks and line ends before the next signal or the feed's end is listed as
  damage, on its own line. A lone `=` isn't a blank, so `<=>` isn't listed.
- Unreadable text is skipped. If it has a slash, or more than two bytes that aren't digits or blanks
  (six, if it ends with `=`), it may have been a heading, so the open bulletin ends there. The three
  letters `NIL` in a row don't count toward those bytes, wherever they stand.
- A report outside any bulletin is skipped, since its hour and revision aren't known.
- A report is kept even if its bulletin never closes or lacks other parts.
- Among copies of one part, a sound report beats a garbled one, which beats a truncated one. Then the
  best fit wins, which has `...` at just the ends where the bulletin's other parts have more from its
  station. Then the version with the most copies wins, then the one with more good groups, and then
  the first. Garbled and truncated copies get no vote, and only the best of them is kept.
- A report gives the line of its version's first copy, and counts all copies of every kind.
- The `or` lines go by part, and then by first line. `line N differs` names the first of them, or if
  there's none, a report from another series or part that disputes the current one.
- A repeat is a change if it tips the count. One that only adds to the `or` lines of a report that's
  already disputed isn't.
- A stray piece doesn't spoil a closed report. With `EGLL 11111=` in one part and `EGLL ... 22222=` in
  the next, the first is complete, and the second is listed below it as truncated.
- A damaged correction replaces a whole original. It's labeled, and the original is right below it.
- If two series carry the same station and hour, the correction number alone gives the issued order.
- Two series that carry one revision of a report are both listed. The sounder one is current, or
  else the one with more good groups, or else the first series by name.
- Within one revision the real reports come first, then the NILs, and then the truncated reports with
  no good group. That order holds for `was` and `misfiled` lines too, and in `--show bulletins`.
- A NIL in a correction is current over an earlier revision's figures, in any series, and its station
  is in hand as it would be with figures.
- A station's name with only blanks before its `=` is a truncated report with no good group, just as
  if the `=` were lost. But `EGPH ... =` is a sound end of a split report.
- A NIL is never joined to a piece from another part, and nor are the pieces on either side of it
  joined to each other. When the fit of their copies is judged, it counts as more from its station.
- Parts that disagree about how many parts there are belong to different bulletins. A correction is
  outstanding if any of its bulletins has a part that wasn't read through, even if another is whole.
- In the list of damage and `--show bulletins`, a part has come if its heading has. So a correction
  may be outstanding though nothing says that it lacks a part.
- Any text that's listed as unreadable between a copy's heading and its `>` counts against it, even a
  speck, or the rest of a truncated report. Noise before the heading, or a lost `<`, doesn't.
- Any report makes its series' outstanding corrections count for a station, even a NIL, a damaged one
  or one that was replaced. Being listed or due in a series doesn't.
- At the feed's end, the missing parts are listed first, and then the corrections that never came, by
  hour and series. A FIRST that never came isn't listed.
- A list of stations is read and checked before the feed, in every view. Only its first bad line is
  named. A `#` after a line's first word isn't a comment, and an empty list makes nothing misfiled.
- A report is misfiled if the list names its station or its series, but never the two together. It
  isn't compared with other series, so only another copy of its own part can dispute it.
- Each misfiled copy of a piece is listed as damage in the feed's order, right after any notice that
  it's truncated or garbled. `--show bulletins` lists them too, and exits with 1.
- A misfiled report is also listed at the feed's end if it's disputed or never joined up, as a `was`
  line is. It has no note of an outstanding correction.
- The roll call gives the first reason that applies: no current report, its label, its outstanding
  correction, and then the highest later revision that's misfiled.
- The roll call lists the damage of the whole feed, and not just of its hours. Its exit code is 1 just
  if a station is wanting. Its range of hours may be any length.
- A byte of noise that isn't printable ASCII is shown as `?`.
- A split report whose pieces never join up is listed as truncated at the feed's end, on its first line.
  So is each report that the default view labels `disputed`, current or not, whichever view is shown.
  Both kinds go in one list, by line.
- A replay lists those reports last, and all other damage before it prints anything, even with
  `--show changes`. Standard output and standard error each get just what they would from a pipe.
- A file that grows while it's read is read to the size that it had. It's an error if it shrinks, or
  if a replay's second pass finds a report from another hour than the first pass did.
- A file that's too small to be replayed is read as a link is. So if it fails or shrinks after some
  bytes have been read, they're printed before the error.
- No hour is forgotten, since a correction may be any amount late. So on a live feed or a pipe,
  memory grows with the number of different reports and versions.
- No line is too long, but each is held in memory until it ends.
