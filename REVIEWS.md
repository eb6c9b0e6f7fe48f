# Reviews

## 2027-01-07, at 47a89ec: no bug found

### What was tried, on the built program
- The 24 cases in examples.jsonl and ticket.jsonl. All gave their expected answers.
- 4,000 random seasons, against a separate model that shares only the old book's growth. They mixed
  every kind of entry with gates, late entries, unsorted lines, reused names, ties, `prefer` lines
  and names such as `to`, `prefer` and `Ñandú`. Both books' grass, rest, ready dates, stock and
  moves agreed in all of them.
- About 120 odd files: decimal commas, marked thousands, other date forms, byte order marks, lone
  CRs, Latin-1, UTF-16, open quotes, a file written out twice, the years 1 and 9999, and each kind
  of wrong `prefer` line. None caused a panic.
- Pipes, swapped files, a report given as the book, a closed output, a link to the program, no
  `.foreign` folder, and a working folder with Python files of the same names.
- Large books: 5,000 pastures and 2,000 herds for a year, a season of 100 years, 200,000 skipped
  entries, 1,000 open gates, and 1,000 herds that each prefer 1,000 pastures. The slowest took about
  6 s, and the largest 104 MB.

### For the owner to decide
README.md or NOTES.md allows each of these, but each could mislead a foreman.

1. **Lost rain can change a move, with no warning.** Take this book, with 0 mm on 2026-12-01, 80 on
   2026-12-08 and 60 on 2026-12-20:

       season 2026-12-01 to 2026-12-31
       pasture Bajo 100 ha 900 kg/ha rest 30
       pasture Casa 50 ha 1500 kg/ha rest 30
       herd Cria in Bajo 150 cows

   Cria is told to `stay`. If the rain file stops after its first reading, or 2026-12-08 is mistyped
   as 2025-12-08, it's told to `move to Casa`. The only sign is a lower total of rain. Should the
   report give the last reading's date, and say how many readings were outside the season?
2. **A preferred pasture that's owed rest is passed over without a reason.** With `prefer Cria Casa`
   and Casa owed one more day, the report says just `move to Monte`. That follows SPEC.md, but the
   foreman might rather wait the day. This is the open question in NOTES.md.
3. **An old book's move without a "NO" may still be a bad one.** With Casa and Monte rested and the
   gate between them open, the old rows send Cria to Monte and Toros to Casa, where they'd mingle.
   The new rows are right, and the table says to follow them. But NOTES.md says that a move "that
   the new accounts forbid" has a "NO", and only owed rest gets one. Should shared ground get one?
4. **A gate that's opened and closed every day leaves the pasture behind it ready.** After 20 such
   days between Bajo and Casa, Casa has rested 0 days, is charged no grazing and is ready `now`, and
   with `prefer Cria Casa` the herd is sent there. The owner has already accepted this rule, so it's
   listed only because a preference now picks such a pasture over an untouched one with more feed.

## 2027-01-07, at a121dd9: a second review, no bug found

### What was tried, on the built program
This looked where the review above didn't.
- 600 random seasons of moves, splits, mixes, gates and late entries, each run several ways:
  - With no `prefer` line, the report is byte for byte that of 12d87ec, from before the ticket.
    Adding such lines changes only the next moves, and never a `stay`.
  - Running the season on to a ready date bears it out to the day (627 dates, 53 of them with "but
    open to"). All 171 "NO"s agree with the rest table, and the 3,198 rows of what the old book
    missed agree with their lines.
  - Listing the pastures backwards changes no grazing class, rest or ready date.
- The Python's growth, which the first review's model shared: winter, drought, tall grass, and areas
  from 0.1 to 100 ha. Rounding shows only on tiny ones: 0.1 ha grows nothing in June or July.
- About 40 more odd files: extra, repeated and swapped columns of rain, times of day, exponents, `#`
  and no-break spaces in names, and late entries that share a day with others. None caused a panic.
- The Python's process: an empty environment, other locales and time zones, a hostile PYTHONPATH,
  odd names for the program's folder, closed standard streams, 24 runs at once, and a run that's
  paused, killed or has its book emptied. Each gave a whole report or none, and no Python stayed
  running after a kill.
- 500 joined pastures, with 20 gates closed and reopened each day for a year. That took 1 s.

### For the owner to decide
Each of these could fairly be what's wanted, but gives no warning. The four above still stand.

5. **Ditto marks in a third column of the rain lose a reading.** With the book in item 1, this file
   gives 60 mm and `move to Casa`. With `Juan` for each `"`, it gives 140 mm and `stay`.

       date,mm,by
       2026-12-01,0,Juan
       2026-12-05,0,"
       2026-12-08,80,"
       2026-12-20,60,Ana

   By CSV's rules the two marks quote one cell, so it isn't counted as a bug, but README.md says
   "each line is a reading". A third column also lets `2026-09-04,8,5` pass as 8 mm. Should other
   columns, or a cell that spans lines, be refused?
6. **A new book forgets that a herd's ground is grazed hard.** With 250 cows on Bajo (100 ha, 2500
   kg/ha, rest 30) through a dry September, it's `hard` and owed 60, and the herd should move. Open
   October's book with those closing figures, `1925 kg/ha rest 30 owed 60`, and Bajo is `light`. The
   herd is told to `stay` until October 24. Should a `pasture` line carry its grazing over too?
7. **Days that haven't come yet count as rest.** Take `season 2027-01-01 to 2027-01-31`, Casa with
   `owed 30`, and one rain reading, on January 5. Run on January 7, the report calls Casa ready
   `now` and says `move to Casa`, though that day it's owed 23 more. README.md does say that the
   report is as of the last day. Should the report say so, or give a date in place of `now`?
8. **A late entry at the foot of the book comes last in its day.** Say that Cria went through Casa
   to Monte, and the first leg was written down later:

       2026-09-10 move Cria to Monte
       2026-09-10 move Cria to Casa entered 2026-09-20

   On September 30 the new book has Cria in Casa, and sends it to Monte, "rested" 20 days, where it
   has been all along. Only NOTES.md says that a day's entries go by their lines. Likewise, a sale
   that's written on time and again late is counted twice. Should the report point out a herd that's
   moved twice in a day, or an entry that's repeated?
9. **One small yard can drive a herd off good ground.** 150 cows spend a night in a 1 ha yard, and
   go on to Bajo (500 ha, 2000 kg/ha) with its gate left open. The yard stays `hard`, so nine days
   later they're told to leave Bajo, which is `light`, for a pasture of 20 ha. With the gate closed
   they `stay`. Should the report name the pasture that makes a move due?
