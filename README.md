# Weather Bulletin Assembler

Cuts a noisy feed into coded weather bulletins, joins their parts, and prints the current report for
each station and hour with its history. SIMD masks find the marks and the words that aren't five
digits, 64 bytes at a time.

## Running it
In this feed a correction never closes, and its original arrives late, with its parts out of order
and a report broken off.

```sh
stet build -o tmp/bulletins
tmp/bulletins <<'FEED'
< GBR01 2027-01-07T12Z COR01 PT01/01
EGLL 10112 20087 39990=
< GBR01 2027-01-07T12Z FIRST PT02/02
EGPH ... 39871=
>
< GBR01 2027-01-07T12Z FIRST PT01/02
EGCC 10098 200EGLL 10112 20087 39984=
EGPH 10054 20031 ...
>
FEED
```
```text
bulletins: line 3: GBR01 2027-01-07T12Z COR01 PT01/01 never closed
bulletins: line 7: the report from EGCC is truncated
2027-01-07T12Z EGCC FIRST truncated 10098 [200] ... (GBR01, line 7)
2027-01-07T12Z EGLL COR01 complete  10112 20087 39990 (GBR01, line 2)
                was FIRST complete  10112 20087 39984 (GBR01, line 7)
2027-01-07T12Z EGPH FIRST complete  10054 20031 39871 (GBR01, line 8+4)
```

It reads standard input, or the file that you name. A file of over 128 KB is *replayed*: it's read
twice on all cores, first to list its damage and find each hour's parts, and then an hour at a time.

| Option | What it prints |
|-|-|
| `--show reports` | At the feed's end, each current report, with those that it replaced below it. This is the default. |
| `--show changes` | The same entries, each as soon as its current report changes. Use it on a live feed. |
| `--show bulletins` | At the feed's end, each bulletin with its parts joined, and the parts that it lacks. |
| `--show boundaries` | The byte offsets of each mark, and of each word that isn't five digits. |
| `-q`, `--quiet` | No list of the feed's damage on standard error. |

It exits with 1 if there was damage to list, though it still prints all that it could read. It exits
with 2 for a wrong option, a feed that it can't read or output that it can't write.

| Label | Meaning |
|-|-|
| `complete` | It has its start, its end mark and every part between, and each group is five digits. |
| `disputed` | It's complete, but so is another copy that differs, whose line is given. |
| `garbled` | Some groups aren't five digits. They're in brackets. |
| `truncated` | It lacks its start, its end or a part. `...` shows where. |

## The code
- A **bulletin** is sent in parts. Each is a start signal `<`, a heading, reports, and an end signal `>`.
- A **heading** is four words on one line: the series (three capitals and two digits), the hour in
  UTC, `FIRST` or `COR01` to `COR99` in the order of issue, and the part, as in `PT01/02`.
- A **report** is on one line: a station (four capitals), groups of five digits, and the separator `=`.
- A report that's **split** ends with the word `...` in one part. In the next it has its station
  again, and then `...` and the rest.
- A **correction** replaces the whole report of each station that it names, and leaves the others.
- Spaces, tabs and carriage returns separate words.

NOTES.md says how noise is handled, and what kind can't be noticed.

## What's proved, and what's only tested
These are proved, for the reports as they're cut from the feed:
- Once a correction is in a station's history, nothing that was issued before it is ever current
  there again. The history lists every bulletin that was added to it, with the latest issue first.
- Each report's bulletin is filed under its station, and no station loses one that it had. A history
  holds only what was read under its own station and hour.
- A report in a history is labeled truncated exactly when it lacks its start, its separator or a part
  between, and complete exactly when it lacks none and no bad group was found in it.
- A sound copy in a history is never lost to a truncated or garbled one.

A station that has sent one sound report, and nothing else but exact repeats, has a small record in
place of a history. It's only tested that this keeps the report's groups and prints as a history
would, and that a station is always found again in its hour's table, so that it's listed just once.

The cutting itself is only tested. That includes recognizing headings, noticing a missing end mark
or a bad group, and keeping two stations' groups apart. The tests compare it with a model on generated
feeds, and put nine kinds of one-byte fault at every position of a sample. Sound lines are cut by
their shape, and that's compared with cutting them by the scanner's boundaries.

The replay, the `disputed` label, the missing parts, what counts as a change and the printing are
only tested too. They're compared on generated feeds with the plain version in src/plain.tests.

The agreement between the SIMD scanner and the plain one in src/plain_scanner.stet is only tested, on
generated text and at every position in a block. The built program is also compared with a regular
expression on 4 MB of noise.

## Speed
`python3 bench/feed.py FILE` writes three weeks of feed: 674 MB, with 5 million different reports.
These times are from a server with four cores, with that file in its cache and the output discarded.

| Run | Time | Memory |
|-|-|-|
| `bulletins FILE` | 0.35 s | 29 MB |
| `bulletins --show changes FILE` | 0.39 s | 43 MB |
| `STET_CORES=1 bulletins FILE`, on one core | 1.3 s | 19 MB |
| `cat FILE \| bulletins` | 1.8 s | 710 MB |

A replay holds the hours that it's working on, and a short note of each bulletin and each switch of
hour. With `--show changes` it also holds what it can't print yet, which is most of the output if the
whole file is shuffled. A pipe can't be read twice, so all its different reports are held, and
repeats take no more memory.
