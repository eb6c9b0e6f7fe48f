# Reviews

## 2027-01-07, at 47a89ec: no bug found

### What was tried, on the built program
- The 24 cases in examples.jsonl and ticket.jsonl. All gave their expected answers.
- 4,000 random seasons, against a separate model that shares only the old book's growth. They mixed
  every kind of entry with gates, late entries, unsorted lines, reused names, ties, `prefer` lines
  and names such as `to`, `prefer` and `Ñandú`. Both books' grass, rest, ready dates, stock and
  moves agreed in all of them.
- About 120 odd files: decimal commas, marked thousands, other date forms, byte order marks, lone
  CRs, Latin-1, UTF-16, open quotes, a file written out twice, the years 1 and 9999, and each kind
  of wrong `prefer` line. None caused a panic.
- Pipes, swapped files, a report given as the book, a closed output, a link to the program, no
  `.foreign` folder, and a working folder with Python files of the same names.
- Large books: 5,000 pastures and 2,000 herds for a year, a season of 100 years, 200,000 skipped
  entries, 1,000 open gates, and 1,000 herds that each prefer 1,000 pastures. The slowest took about
  6 s, and the largest 104 MB.

### For the owner to decide
README.md or NOTES.md allows each of these, but each could mislead a foreman.

1. **Lost rain can change a move, with no warning.** Take this book, with 0 mm on 2026-12-01, 80 on
   2026-12-08 and 60 on 2026-12-20:

       season 2026-12-01 to 2026-12-31
       pasture Bajo 100 ha 900 kg/ha rest 30
       pasture Casa 50 ha 1500 kg/ha rest 30
       herd Cria in Bajo 150 cows

   Cria is told to `stay`. If the rain file stops after its first reading, or 2026-12-08 is mistyped
   as 2025-12-08, it's told to `move to Casa`. The only sign is a lower total of rain. Should the
   report give the last reading's date, and say how many readings were outside the season?
2. **A preferred pasture that's owed rest is passed over without a reason.** With `prefer Cria Casa`
   and Casa owed one more day, the report says just `move to Monte`. That follows SPEC.md, but the
   foreman might rather wait the day. This is the open question in NOTES.md.
3. **An old book's move without a "NO" may still be a bad one.** With Casa and Monte rested and the
   gate between them open, the old rows send Cria to Monte and Toros to Casa, where they'd mingle.
   The new rows are right, and the table says to follow them. But NOTES.md says that a move "that
   the new accounts forbid" has a "NO", and only owed rest gets one. Should shared ground get one?
4. **A gate that's opened and closed every day leaves the pasture behind it ready.** After 20 such
   days between Bajo and Casa, Casa has rested 0 days, is charged no grazing and is ready `now`, and
   with `prefer Cria Casa` the herd is sent there. The owner has already accepted this rule, so it's
   listed only because a preference now picks such a pasture over an untouched one with more feed.
