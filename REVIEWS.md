# Reviews

Gaps 1, 2, 3, 9 and 12 have since been fixed, and the owner has chosen to keep 4. The others are open.

## 2027-01-07, at 5f5d028
**No bug was found.** The gaps below are for the owner to decide.

### What was tried
- 20,000 drawn feeds for one station, with NILs, split reports, damage, repeats, corrections and two
  series. The default view and `--show changes` matched a separate model of the documented rules.
- 500 noisy feeds of up to 1.2 MB, in the four views that read reports, with and without a list. A
  replay and a pipe gave the same output, damage and exit code. So did the 674 MB feed's output.
- A feed cut short at every byte. A file replaced or shrunk during a replay, reached by a link, given
  as a half-read standard input, or appended to by the program. A live pipe, a full disk, and the
  program's own output as its input.
- Other line ends, byte order marks, an empty list, a leap day, and the years 0000 and 9999.
- Lines of 20 MB, all 456,976 names in one part, 200,000 hours, 300,000 versions of a report, and
  one station in 5,000 series. None took a second.

### Gaps that could hurt a user, worst first
Each was seen, and each follows a ticket, README.md or NOTES.md. The feeds are for 2027-01-07T12Z, and
the list has `GBR01 1h EGLL EGPH` and `GBR06 6h EGPH`.

1. **The roll call passes a station whose correction was skipped.** FIRST has `EGLL 10112=` and
   `EGPH 10054=`. COR01 has a line of noise, `###`, and then `EGLL 10999=`. EGLL's original stays
   current and `complete`, with no note, and the roll call says `2 of 2 in hand` and exits with 0. Only
   the list of damage shows the loss, so a script stops asking. One `#` right after COR01's heading
   does the same. Should a correction that was cut off count as outstanding?
2. **One bad byte in a NIL loses the rest of its part.** With `EGCC NIL` or `EG#C NIL=` in place of
   that `###`, EGLL's sound correction is skipped in the same way. After `EGCC 10099` or `EG#C 10099=`
   it's kept. The ticket has a damaged NIL read as before, but NILs are now ordinary content. Should
   the word stop counting as a sign of a lost heading?
3. **An outstanding correction is only noted in the current report's own series.** GBR01 and GBR06
   both have `EGPH 10054=` in their FIRST, and GBR06's COR01 lacks a part. EGPH gets no note, and the
   roll call exits with 0. If it's GBR01's COR01 that lacks a part, EGPH is wanting, just because
   GBR01 comes first by name. The ticket asked for this, but either correction would replace the
   report, and README.md says that the lowest "that may replace a current report" is named. Should
   every series that carried the station count?
4. **A NIL in one series' correction hides another series' figures.** GBR01's FIRST has `EGPH 10054=`,
   and GBR06's COR01 has `EGPH NIL=`. The NIL is current, though GBR01 never withdrew its figures.
   This is the open question in NOTES.md.
5. **A dropout can pass for a sound feed, with exit code 0,** as README.md warns. If a correction's
   `EGLL 10999=` and `EGPH NIL=` arrive as `EGLL NIL=`, EGLL is in hand with a NIL that it never sent.
   If a late FIRST's heading is lost with the end of its own series' COR02, its `EGLL 10112=` displaces
   COR01's `EGLL 10999=`, even with the list. The code would need a checksum to show these.
6. **A NIL can make one bad copy beat three good ones.** Part 1 comes three times with `EGPH 10054=`
   and once with `EGPH 10054 ...`, and part 2 has `EGPH NIL=`. The current report is
   `truncated 10054 ...`, and the good copies are an `or` line. NOTES.md has that `...` fit the NIL,
   though the two can never be joined. Should a NIL be left out when fit is judged?

## 2027-01-07, at ec5649f
**No bug was found.** This review looked where the one above didn't, and adds six gaps for the owner.

### What was tried
- 3,000 drawn feeds with six stations, three series, five hours and a list. They had up to 99 parts,
  some lost, odd spacing, and hours across the end of a month or a year. The roll call, and the titles,
  labels and groups of `--show bulletins`, matched a separate model of what was sent.
- 170,000 faults of one to four bytes in a feed with a NIL, in eight layouts, such as all on one line
  or with no signals or no `=`. Also 7,000 damaged repeats, each before and after its good copy.
  Gap 12 came of these.
- A feed sent a byte at a time by a socket, a terminal, a named pipe and a pipe that doesn't block.
  Both outputs in one slow pipe, with the program stopped and resumed. Closed streams, odd file names,
  and options that are malformed or given twice.
- 100 MB feeds that were shuffled, on one line, or without any `<` or `=`, and a hole of 300 MB of
  zeros. A replay and a pipe agreed, and none took a second. The 674 MB feed's changes were the same
  with `STET_CORES` at 1, 2, 3 and 16.
- 65,537 copies of a report, reports of over 64 KB, and a file of 4.4 billion lines.

### More gaps that could hurt a user, worst first
Each was seen. Each follows a ticket, README.md or NOTES.md, or is left open by them. The feeds are
for GBR01 at 2027-01-07T12Z, and the list has `GBR01 1h EGPH`.

7. **One wrong digit in a repeat's heading can hide every later correction.** COR01 has `EGPH 10055=`,
   and its repeat arrives as COR71. Then COR02 brings `EGPH 10056=`. The old 10055 stays current and
   `complete`, and the roll call exits with 0, though the damage lists COR03 to COR70 as lacking.
   Should the roll call doubt a correction that's so far ahead of the rest?
8. **A shortened copy wins unchallenged over longer ones that are damaged.** A part comes with
   `EGPH 10054=`, then with `EGPH 10054 20031 39871`, and then with `EGPH 10054 20031 39#71=`. The entry
   is `complete  10054 (GBR01, line 2, 3 copies)`, which reads as if three agreed, and the roll call
   exits with 0. The other groups appear nowhere. README.md's "Then both are printed" holds only for
   sound copies. Should a damaged copy with more good groups be shown, or dispute the sound one?
9. **A link that breaks loses all that it had brought.** A whole, sound bulletin comes by a socket that
   is then reset, or by a terminal that hangs up. The default view gives the error and exits with 2,
   and prints no report. Such a feed can't be read again. `--show changes` had printed them already.
   Should the default view print what it has before it fails?
10. **The roll call can pass with no station checked.** If a list's lines end with a carriage return
    alone and the first is a comment, it's all one comment. The roll call says `0 of 0 in hand` and
    exits with 0. And of two `--stations` options, the first is ignored without a word. Should the roll
    call refuse a list with no stations, and a second list?
11. **No repeat clears `disputed`, or an outstanding correction that noise made up.** One `EGPH 10055=`
    before 100 copies of `EGPH 10054=` leaves EGPH wanting. If one copy of a COR01 for another station
    has `PT01/07` for `PT01/01`, EGPH is `COR01 outstanding` even after three whole copies. README.md
    warns a script of this only for `COR02 misfiled`. Should enough agreeing copies settle these?
12. **One stray `=` in a repeat spoils a good NIL.** `EGPH =IL=` or `EGPH=NIL=` is read as a sound report
    with no groups, and then noise. It disputes a good `EGPH NIL=` for good, and is the one shown if it
    came first and the votes are tied. `EGPH=10054=` is truncated, and does no such harm. The ticket
    has a damaged NIL read as before, but that sits badly with rule 5, and README.md doesn't list this
    noise. Likewise `EGPH NILX=` makes up a `complete` report from a station NILX. Should a report with
    no groups count as damaged, now that a station can say NIL?
