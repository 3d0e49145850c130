# Notes

## Open questions
- **What is the code?** SPEC.md only says that it's invented, so README.md defines one. It has no
  checksum. So noise that leaves valid code behind can't be noticed: one digit changed to another,
  or a dropout that takes an end mark *and* all of the next station's name or heading.
- **Does a damaged correction replace a whole original?** Here it does, since the original is known
  to be wrong. It's labeled, and the original is right below it in the history.
- **What is the issued order if two series carry the same station and hour?** Here it's the
  correction number alone, as it is within one series.
- **When may an old hour be forgotten?** Here never, since a correction may be any amount late. So
  memory grows with the number of different reports.

## Rules that must always hold
1. A late copy of an original never displaces its correction. The current report is the one that
   was issued last, in whatever order they arrived.
2. A missing end mark never merges two stations' reports.
3. A truncated report is labeled as such, whether it lost its end or one of its parts.
4. A new heading is recognized even if the last bulletin never closed, and its reports aren't filed
   under the old one.
5. A damaged repeat never spoils a good copy, and no original or correction drops out of the history.
6. The boundaries agree exactly with a plain scanner's, however the feed is cut into reads.
