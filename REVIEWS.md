# Reviews

## 2027-01-07, at 5f5d028
**No bug was found.** The gaps below are for the owner to decide.

### What was tried
- 20,000 drawn feeds for one station, with NILs, split reports, damage, repeats, corrections and two
  series. The default view and `--show changes` matched a separate model of the documented rules.
- 500 noisy feeds of up to 1.2 MB, in the four views that read reports, with and without a list. A
  replay and a pipe gave the same output, damage and exit code. So did the 674 MB feed's output.
- A feed cut short at every byte. A file replaced or shrunk during a replay, reached by a link, given
  as a half-read standard input, or appended to by the program. A live pipe, a full disk, and the
  program's own output as its input.
- Other line ends, byte order marks, an empty list, a leap day, and the years 0000 and 9999.
- Lines of 20 MB, all 456,976 names in one part, 200,000 hours, 300,000 versions of a report, and
  one station in 5,000 series. None took a second.

### Gaps that could hurt a user, worst first
Each was seen, and each follows a ticket, README.md or NOTES.md. The feeds are for 2027-01-07T12Z, and
the list has `GBR01 1h EGLL EGPH` and `GBR06 6h EGPH`.

1. **The roll call passes a station whose correction was skipped.** FIRST has `EGLL 10112=` and
   `EGPH 10054=`. COR01 has a line of noise, `###`, and then `EGLL 10999=`. EGLL's original stays
   current and `complete`, with no note, and the roll call says `2 of 2 in hand` and exits with 0. Only
   the list of damage shows the loss, so a script stops asking. One `#` right after COR01's heading
   does the same. Should a correction that was cut off count as outstanding?
2. **One bad byte in a NIL loses the rest of its part.** With `EGCC NIL` or `EG#C NIL=` in place of
   that `###`, EGLL's sound correction is skipped in the same way. After `EGCC 10099` or `EG#C 10099=`
   it's kept. The ticket has a damaged NIL read as before, but NILs are now ordinary content. Should
   the word stop counting as a sign of a lost heading?
3. **An outstanding correction is only noted in the current report's own series.** GBR01 and GBR06
   both have `EGPH 10054=` in their FIRST, and GBR06's COR01 lacks a part. EGPH gets no note, and the
   roll call exits with 0. If it's GBR01's COR01 that lacks a part, EGPH is wanting, just because
   GBR01 comes first by name. The ticket asked for this, but either correction would replace the
   report, and README.md says that the lowest "that may replace a current report" is named. Should
   every series that carried the station count?
4. **A NIL in one series' correction hides another series' figures.** GBR01's FIRST has `EGPH 10054=`,
   and GBR06's COR01 has `EGPH NIL=`. The NIL is current, though GBR01 never withdrew its figures.
   This is the open question in NOTES.md.
5. **A dropout can pass for a sound feed, with exit code 0,** as README.md warns. If a correction's
   `EGLL 10999=` and `EGPH NIL=` arrive as `EGLL NIL=`, EGLL is in hand with a NIL that it never sent.
   If a late FIRST's heading is lost with the end of its own series' COR02, its `EGLL 10112=` displaces
   COR01's `EGLL 10999=`, even with the list. The code would need a checksum to show these.
6. **A NIL can make one bad copy beat three good ones.** Part 1 comes three times with `EGPH 10054=`
   and once with `EGPH 10054 ...`, and part 2 has `EGPH NIL=`. The current report is
   `truncated 10054 ...`, and the good copies are an `or` line. NOTES.md has that `...` fit the NIL,
   though the two can never be joined. Should a NIL be left out when fit is judged?
