# Weather Bulletin Assembler

Forecasters receive a continuous feed of coded weather bulletins over a noisy line. Bulletins are
repeated, their parts come late, their end marks go missing, and corrections may arrive before the
reports that they correct. This command reads such a feed, puts the bulletins back together, and prints
the current report for each station and hour, with the reports that it replaced. It labels every
report that it can see is damaged, and it can say which stations are still to be heard from.

## Running it
Build the command, and give it a feed on standard input or as a file. In this feed a correction never
closes. Its original arrives late, with its parts out of order and a report broken off.

```sh
stet build -o tmp/bulletins
tmp/bulletins <<'FEED'
< GBR01 2027-01-07T12Z COR01 PT01/01
EGLL 10112 20087 39990=
< GBR01 2027-01-07T12Z FIRST PT02/02
EGPH ... 39871=
>
< GBR01 2027-01-07T12Z FIRST PT01/02
EGCC 10098 200EGLL 10112 20087 39984=
EGPH 10054 20031 ...
>
FEED
```
```text
bulletins: line 3: GBR01 2027-01-07T12Z COR01 PT01/01 never closed
bulletins: line 7: the report from EGCC is truncated
2027-01-07T12Z EGCC FIRST truncated 10098 [200] ... (GBR01, line 7, COR01 outstanding)
2027-01-07T12Z EGLL COR01 complete  10112 20087 39990 (GBR01, line 2)
                was FIRST complete  10112 20087 39984 (GBR01, line 7)
2027-01-07T12Z EGPH FIRST complete  10054 20031 39871 (GBR01, line 8+4, COR01 outstanding)
```

The first two lines list the feed's damage, on standard error. Then each station has an **entry** for
the hour. EGLL's correction is current, though its original came later. EGPH's report was joined from
lines 8 and 4. The correction never closed, so it may have had more stations in it, and EGCC and EGPH
are marked `COR01 outstanding`.

## The feed's format
- A **bulletin** is sent in one or more parts. Each **part** is a start signal `<`, a heading, some
  reports, and an end signal `>`. A part may be repeated, and each time that it comes is a **copy**.
- A **heading** is four words on one line. They are the **series** (three capitals and two digits), the
  hour in UTC, the **revision**, and the part's number, as in `PT01/02`. The revision is `FIRST` for
  the original, and then `COR01` to `COR99` in the order of issue.
- A **report** is on one line. It has a **station** (four capitals), one or more **groups** of five
  digits, and the separator `=`.
- A **NIL** says that a station has nothing to report. It has just the word `NIL` between its station
  and its `=`, as in `EGPH NIL=`. Anywhere else that word is noise, but it's no sign of a lost heading.
- A report may be **split** between two groups. It ends with the word `...` in one part. In the next it
  has its station again, and then `...` and the rest.
- A **correction** replaces the whole report of each station that it names, and leaves the others.
- Spaces, tabs and carriage returns separate words.

A **piece** is as much of a station's report as one copy of one part holds, which is usually all of it.
A piece is **sound** if it's a NIL, or if it ends with its `=` or `...` and each of its groups is five
digits. NOTES.md says how noise is handled.

## Options and exit codes
| Option | What it prints |
|-|-|
| `--show reports` | At the feed's end, each current report, with those that it replaced below it. This is the default. |
| `--show changes` | The same entries, each as soon as its current report changes. Use it on a live feed. |
| `--show bulletins` | At the feed's end, each bulletin with its parts joined, and the parts that it lacks. |
| `--show boundaries` | The byte offsets of each mark, and of each word that isn't five digits. |
| `--show missing` | At the feed's end, the roll call: which due stations are still wanting. It needs the next two. |
| `--stations LIST` | In the entries, the reports that the list shows to be misfiled, apart from the rest. |
| `--hours FIRST..LAST` | The roll call for each of these hours, both ends included. One hour may be given alone. |
| `-q`, `--quiet` | No list of the feed's damage on standard error. |

The command reads standard input unless you name a file. A file of over 128 KB is **replayed**: it's
read twice on all cores, first to list its damage and find each hour's parts, and then an hour at a time.

It exits with 1 if there was damage to list, though it still prints all that it could read. It exits
with 2 for a wrong option, a bad list, a file that it can't read or output that it can't write.

If reading fails after some bytes have come, as when a socket is reset, every view first prints and
lists just what it would if the feed had ended there. Then it gives the error and exits with 2, even
for a roll call. A replay stops at the failure, since its file can be read again.

## Reading an entry
A report's line gives its hour, station, revision, label and groups. In parentheses are its series, the
lines of the feed that it came from, and the number of copies if there were several. Each report that
it replaced follows on a `was` line.

| Label | Meaning |
|-|-|
| `complete` | It has its start, its end mark and every part between, and each group is five digits. |
| `disputed` | It's complete, but differs from another copy that looks sound, whose line is given. It's listed as damage. |
| `garbled` | Some groups aren't five digits. They're in brackets. |
| `truncated` | It lacks its start, its end or a part. `...` shows where. |

### Copies that differ
Sound copies of a station's piece of one part are the same **version** if they have the same groups
and `...` marks. Of the versions that fit the other parts best, the one with the most copies is shown.
Each other one gets an `or` line right under its report, in every view that has reports.

```text
2027-01-07T12Z EGLL FIRST disputed  10112 20087 (GBR01, line 5, 3 copies, line 2 differs)
                          or        10112 20087 10054 20031 (line 2)
```

### NILs
A NIL is `complete`, and prints `NIL` where the groups would be. It gives way if another part or
bulletin of the same revision has a **real** report, which is any but a NIL or a truncated one with no
good group. Neither disputes the other. Otherwise it's treated as any sound report is, so it's a version
among copies of one part, and a NIL in a correction replaces the original's figures.

```text
2027-01-07T12Z EGCC FIRST garbled   [1#098] (GBR01, line 2)
                was FIRST complete  NIL (GBR06, line 7)
```

### Outstanding corrections
A copy of a part is **read through** if it's read from its heading to its `>`, with no text between
them skipped as unreadable. A garbled or truncated report doesn't itself count against it.

At the feed's end, a correction is **outstanding** if a bulletin of it has a part of which no copy was
read through, or if none of it came but a higher-numbered one of its series and hour did. Those that
never came are listed as damage.

The default view names the lowest that may replace a current report, and leaves the label as it is.
That's any later revision in a series that has a report from that station and hour, unless it's
misfiled there (see below). A tie goes to the current report's series, or else to the first by name.
Another series is named in the note, as in `COR01 outstanding in GBR06`.

```text
bulletins: GBR01 2027-01-07T12Z lacks COR01
2027-01-07T12Z EGLL FIRST complete  10112 20087 (GBR01, line 2, COR01 outstanding)
```

## The list of stations
The file that you give to `--stations` says which stations are expected in each series.

Each line has a series, an interval (`1h`, `3h`, `6h`, `12h` or `24h`) and its stations. They're
**due** in that series at each UTC hour that's a multiple of the interval. A series or a station may
be on several lines, but not the two together. Blank lines are skipped, and so are those whose first
word begins with `#`. Any other line is refused with its number.

A report is **misfiled** if the list names its station or its series, but never the two together,
as when a dropout swallows a heading. It's never current, never disputes the current report, and is
never a change. It comes last in its station's entry, and each copy is listed as damage when it's
read. `--show bulletins` still prints it under the heading that it came with.

In this feed, the end of a French correction was lost with the heading of a British one.

```sh
cat > tmp/stations.txt <<'LIST'
# Britain
GBR01 1h EGCC EGLL EGPH
GBR06 6h EGPH
FRA01 1h LFPG
LIST
cat > tmp/feed.txt <<'FEED'
< GBR01 2027-01-07T12Z FIRST PT01/01
EGLL 10112 20087=
EGCC 10098=
>
< FRA01 2027-01-07T12Z COR01 PT01/01
LFPG 10131=
EGLL 10099 20001=
EGPH 10054=
>
FEED
tmp/bulletins --stations tmp/stations.txt tmp/feed.txt
```
```text
bulletins: line 7: EGLL isn't listed in FRA01
bulletins: line 8: EGPH isn't listed in FRA01
2027-01-07T12Z EGCC FIRST complete  10098 (GBR01, line 3)
2027-01-07T12Z EGLL FIRST complete  10112 20087 (GBR01, line 2)
           misfiled COR01 complete  10099 20001 (FRA01, line 7)
2027-01-07T12Z EGPH no report
           misfiled COR01 complete  10054 (FRA01, line 8)
2027-01-07T12Z LFPG COR01 complete  10131 (FRA01, line 6)
```

### The roll call
The roll call names each due station that's still **wanting**. It gives the first reason in the table
that applies, and the series in which the station is due. This is the roll call of the feed above.

```sh
tmp/bulletins -q --stations tmp/stations.txt --show missing --hours 2027-01-07T12Z tmp/feed.txt
```
```text
2027-01-07T12Z EGLL COR01 misfiled (GBR01)
2027-01-07T12Z EGPH missing (GBR01, GBR06)
2027-01-07T12Z 2 of 4 in hand
```

| Reason | Meaning |
|-|-|
| `missing` | It has no current report. |
| `truncated`, `garbled`, `disputed` | That's its current report's label. |
| `COR01 outstanding`, `COR01 outstanding in GBR06` | The default view gives it that note. |
| `COR02 misfiled` | It has a misfiled report of a later revision, which may be its correction. The highest is named. |

The other due stations are **in hand**, whichever of their listed series carried the report. The
roll call lists damage as the default view does. But it exits with 1 if any station is wanting, and
otherwise with 0, whatever the damage.

## Limits
### Noise that can't be noticed
The format has no checksum, so this noise can pass for a sound feed:
- One digit or letter is changed to another, or two names or headings are spliced into a third.
- Whole groups are dropped, or noise puts a `=` and then a line end or a `<` between two groups.
  The shortened report is labeled `complete`.
- An end mark is lost with all of the next station's name, which takes only six bytes. The two
  reports are merged, and labeled `complete`. If the first one's groups are lost too and the second
  is a NIL, the first station seems to have sent the NIL.
- A bulletin's end is lost with all of the next heading as far as its slash. That part's reports
  are filed under the heading before, so a late original can pass for its correction. A list of
  stations shows that they're misfiled, unless it has them in that series too, or names neither.
  Since the letters `NIL` are no sign of a heading, a series such as NIL01 is lost this way more easily.

Such a copy is only caught if a sound one that differs is filed under the same station and heading.
Then both are printed, but the wrong one may still win the vote.

### When a wrong report can look current
- A wrong digit in a heading, such as COR71 for COR01, hides the corrections that are issued after it.
  They're printed as `was` lines, and the roll call passes the stations that it named. The list of
  damage only says that the corrections in between never came.
- A shortened copy that looks sound is `complete`, even if longer copies came damaged. Their other
  groups aren't printed, and they count among its copies, so `3 copies` needn't mean that three agreed.
- The loss of a series' last correction may leave no trace, since only a higher-numbered one shows that
  it was issued. The reports that it replaced then read as current, with no warning.
- A stray `>` or an unreadable heading can hide a loss from the roll call. A copy that a stray `>` ends
  early counts as read through, and one whose heading can't be read isn't known to be a correction.
  Only the list of damage shows the reports that were skipped.

### When a little noise costs a good report
- A group with a slash, such as `2008/`, is taken for what's left of a heading. It truncates its report,
  and the rest of that copy of the part is skipped.
- If the next part has a NIL from the same station, one copy with a stray `...` at its end beats several
  good ones. The current report is then `truncated`, and the good copies are on an `or` line.

### Relying on the roll call
A script that asks for repeats until the roll call exits with 0 needs a limit of its own, since no
repeat clears any of these:
- A report stays `disputed`, however many good copies follow the one that differs.
- A correction that noise made up stays outstanding, as when one copy has `PT01/07` for `PT01/01`.
- If an original lands under another series' COR02, its own series may never issue one. Its station
  then stays `COR02 misfiled`.

Check that the roll call counts as many stations as you expect, too:
- A list with no stations makes nothing misfiled, and passes the roll call with `0 of 0 in hand`.
- A list whose lines end with only a carriage return is read as one line. If that begins with `#`, the
  whole list is a comment.
- If you give `--stations` more than once, only the last one counts.

## What's proved, and what's only tested
There are proofs about five stages of the work: finding the marks, cutting out the pieces, filing them,
printing them and calling the roll. This section says just what each one covers. How the stages are
joined is only tested, and so is that the program doesn't panic.

The proofs are about the bytes that were received, for any bytes at all, in calls that return. They
can't say what was sent: noise that removes a whole name or heading can still merge or misfile reports.
The numbers below are those of the rules in NOTES.md.

**Boundaries (6).** The scanner uses SIMD masks to find the marks and the words that aren't five
digits, 64 bytes at a time. It's proved to find exactly the boundaries that the plain scanner in
src/plain_scanner.stet does, in any text.

**Cutting (2, 3, 4, 11).** These are proved of cutting whole lines into pieces. src/cuts.stet has
the exact words.
- A piece's groups are the words of one stretch of a line, which comes right after its station's
  name, or after the `...` there. That stretch has no `<`, `>`, `=` or slash, no word with three
  capitals and none that ends with a capital. So it never runs past another station's name, or the
  end of one.
- A piece counts as closed only if `=` ends that stretch, and as continued only if `...` does.
- It counts as a NIL only if its station's name, `NIL` and `=` are on one line, with just blanks between.
- Unless it begins with `...`, it counts as closed or continued only if it has a group. So a whole,
  sound report that's joined from such pieces has a group or is a NIL.
- Its count of bad groups is just the number of its words that aren't five digits.
- It's filed under a heading that came before it, with no signal and no slash since. Every heading
  has a slash, so a piece is never filed under an older heading than the last.
- A heading that has one space between its words and ends its line is always recognized, whatever
  comes before it.
- A piece is marked as misfiled just if the list names its station or its series, but never the two
  together. Reading the list from its file is only tested.

**Filing (1, 5, 7, 8).** These are proved of storing the pieces. They rely on the code's own
ratings of whether a copy is sound, garbled or truncated, and of how well it fits the other parts.
Those ratings are only tested.
- Each piece is filed under its own station and hour, and all the others are left as they were. A
  station has just one entry in an hour.
- No piece is altered or made up. One is only left out in favor of a copy from the same part that's
  less damaged, or is as damaged and has the same `...` marks. So no original or correction is
  forgotten, and a damaged repeat never replaces a sound copy.
- Every sound version is kept, with all of its groups.
- Each sound copy is one vote for its own version, and a damaged one is none.
- No version is chosen over one that fits the other parts better, or as well and has more votes.
- A misfiled piece is kept apart by these same rules, and changes none of the pieces that the current
  report and its label are worked out from.

**Printing (1, 3, 8, 11).** These are proved of the text that's made from an hour's pieces.
src/printed.stet has the exact words.
- By default, each station that was heard gets an entry. With `--show changes`, one is made whenever
  a station's report was issued after all its others, leaving aside the misfiled ones. A misfiled
  piece prints nothing there.
- In both views an entry starts with its hour, its station and its latest revision that isn't
  misfiled. So once a correction is filed, the entry never starts with an earlier revision.
- That line says `truncated` exactly when the pieces that it's made from lack their start, their
  `=` or a part between. Otherwise it says `garbled` if they have a bad group. Otherwise it gives
  all of their groups and no others, or `NIL` just if the piece is a NIL.
- Nothing is joined to a NIL. Within a revision it's ranked below the real reports, and above the
  rest. It's only tested that a truncated report is rightly counted as real or not, and that the
  report ranked first is the one printed as current.
- For each bulletin that has a station's misfiled pieces, some `misfiled` line gives its revision,
  labeled as a current report would be. It's only tested that every misfiled report has a line of
  its own, at the end of the right entry.

**The roll call (9).** It's proved that every due station is either named once, or has a current
report that the default view labels `complete`, and that no other station is named. A station with a
`complete` report is given the reason `outstanding` just if a later correction has been found
outstanding in some series that has its report, not counting misfiled ones. Finding which corrections
are outstanding (10) is only tested, and so is which of them is named. So are the other reasons, that
such a station is then named, the series, the counts and the text.

### Where the proofs stop
All of this is only tested:
- That every readable piece is passed on, just once, and that a sound one or a NIL isn't called
  truncated. Also that an end mark in the middle of a report is taken for noise, that a split report's
  parts are joined, and that a heading with unusual spacing is recognized.
- What lies between those stages: reading the input as whole lines, the replay's chunks and its two
  passes, handing each piece on to be filed, going through the hours, and writing the text.
- That a broken link loses nothing, and exits with 2 (12).
- That nothing stray is printed. Also the `was`, `or` and `no report` lines, `--show bulletins`, the
  order of stations, the groups that are shown for a damaged report, and which wins of two reports of
  one revision, two equally damaged copies or two versions with as many votes.
- The `disputed` label, line numbers, the printed counts of copies, the missing parts, the outstanding
  corrections, the list of damage, the exit code, and what else counts as a change.

It's checked at run time that each report in a replay's second pass is from the hour that the first
pass found there. The command fails if it isn't.

### The tests
Run `stet prove --thorough` for the proofs, and `stet test --thorough --scripts` for the tests.

A module's own tests are beside it in src/. Those that run the whole command are in src/main.tests and
src/end_to_end/, which has a file for each subject. Most of those check that a pipe and a replay agree.

Besides worked examples, there are three kinds of test:
- Some damage a feed with wrong bytes, dropouts, lost parts and shuffled repeats, and judge the answer
  by what was really sent. They leave out the noise that can't be noticed.
- Some compare the reports, changes, bulletins and roll call of generated feeds with the plain version
  in src/plain.tests. That version shares the cutter and the history with the program.
- The scripts in test/ give the built program large and noisy feeds and a socket that's reset. One of
  them runs the commands in this file, and checks that they print what's shown.

## Speed
`python3 bench/feed.py FILE` writes three weeks of feed: 674 MB, with 5 million different reports.
These times are from a server with four cores, with that file in its cache and the output discarded.

| Run | Time | Memory |
|-|-|-|
| `bulletins FILE` | 0.36 s | 32 MB |
| `bulletins --show changes FILE` | 0.39 s | 43 MB |
| `STET_CORES=1 bulletins FILE`, on one core | 1.3 s | 23 MB |
| `cat FILE \| bulletins` | 1.8 s | 748 MB |

With a list of that feed's 10,000 stations, a replay takes about 50% longer, since each
report is looked up in both passes. A roll call takes about as long as that, since it reads every
hour for its damage.

A NIL is cut by the scanner and gets a full history. With a NIL in place of each of that feed's
reports, a run takes about four times as long, and 1.1 GB from a pipe.

A replay holds the hours that it's working on, and a short note of each bulletin, each switch of
hour and each report that's disputed or never joined up. With `--show changes` it also holds what it
can't print yet, which is most of the output if the whole file is shuffled. A pipe can't be read
twice, so all its different reports and versions are held, and exact repeats take no more memory.
