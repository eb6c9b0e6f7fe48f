# Herds, Gates and Grass

`herds` is a command for the foreman of a cattle ranch in Uruguay. It tells you how much grass each
pasture has, when it will be ready for cattle again, and where each herd should go next. You give it
two text files: your book of the season's pastures, herds and what happened to them, and your rain
gauge's readings.

It takes over from an older program, and prints that one's answers beside its own, so that you can
see where they differ. The report calls them the old book and the new book. **Follow the new book.**

- **The old book** is a Python module, legacy/ranch_book.py. It grows grass from the rain. It knows
  nothing of gates, and counts an entry from the day it was written down.
- **The new book** grows grass in the same way, but keeps its own accounts of grazing and rest. It
  follows cattle through open gates, and counts an entry from the day it happened.

## Running it
Here is a small book, which is in example/october.book. It has three pastures and one herd. A gate
stood open for a week, and a sale was written down six days late.

    season 2026-10-01 to 2026-10-20
    pasture Bajo  20 ha 1000 kg/ha rest 30
    pasture Cerro 40 ha 1500 kg/ha rest 30
    pasture Casa  25 ha 1400 kg/ha rest 30
    herd Cria in Bajo 80 cows

    2026-10-03 open Bajo Cerro
    2026-10-10 close Bajo Cerro
    2026-10-12 sold Cria 10 cows entered 2026-10-18

Its rain is in example/october.csv:

    date,mm
    2026-10-04,22
    2026-10-15,8.5

From the project's top folder, build the program, and then give it the book and the rain. Building
needs Stet, Python 3.11 or later and a C compiler. Keep the `.foreign` folder beside the program.

    stet build -o tmp/herds
    tmp/herds example/october.book example/october.csv

It prints this report:

    Season 2026-10-01 to 2026-10-20, with 30.5 mm of rain
    As of the end of 2026-10-20; last rain reading 2026-10-15
    Cattle: 70 cows

    Stock, in head
    Class  Opening  Born  Bought  Sold  Died  Class in  Class out  Closing  Old book
    cows        80     0       0    10     0         0          0       70        70
    total       80     0       0    10     0         0          0       70        70

    Grass, in kg of dry matter a hectare
    Pasture   Old   New  Difference
    Bajo      479   753        +274
    Cerro    1847  1740        -107
    Casa     1747  1747           0

    Rest, in days
    Pasture  Book  Grazed    kg/ha  Rested  Owed  Ready
    Bajo     old   hard        785       0    60  in use
             new   moderate    542       0    45  in use
    Cerro    old   -             0      20     0  now
             new   light       106      10    20  2026-11-10
    Casa     old   -             0      20     0  now
             new   -             0      20     0  now

    Next moves (follow the new book)
    Herd  Book  In    Cattle   Next move
    Cria  old   Bajo  70 cows  Cerro? NO: it's owed 20 days of rest
          new   Bajo  70 cows  move to Casa

    What the old book missed
    line 7  2026-10-03  open Bajo Cerro   it knows nothing of gates
    line 8  2026-10-10  close Bajo Cerro  it knows nothing of gates
    line 9  2026-10-12  sold Cria         counted 6 days late

The old book would send Cria to Cerro, which it thinks has rested for 20 days. The new book knows
that the cows grazed there through the open gate, and sends them to Casa.

For a longer season, run it on example/spring.book and example/rain.csv. That prints
example/spring.out.

## Reading the report
The first three lines give the season and its rain, the day that the report is for, and the cattle
that the ranch has at the end. The second also says how far the rain readings go, so check it for
[missing rain](#writing-the-rain-file).

**For today's advice, end the season today.** The program doesn't know today's date, so it replays
days that haven't come yet like any others, and `now` means the end of the season's last day.

### Stock
This table appears only if the book has a birth, purchase, sale, death or change of class. It has a
row for each class with any figure above 0. Opening is what the `herd` lines give. Closing is what
the new book's herds hold at the end, and Old book is what the old one's hold. The other columns add
up the entries, however late they were written.

### Grass
Old and New are each book's estimate of the grass that's standing, in kg of dry matter a hectare.
Difference is the new figure less the old.

### Rest
- **Pasture** and **Book** say whose row it is. Each pasture has the old book's row, and then the
  new one's.
- **Grazed** says whether its grazing since its last finished rest is `light`, `moderate` or `hard`.
  A `-` means that there's been none.
- **kg/ha** is that grazing, in kg a hectare. It isn't the grass that's left.
- **Rested** counts the whole days in a row on which no cattle could reach it, back from the
  season's last day. Days before the season don't count.
- **Owed** is how many more days of rest it needs.
- **Ready** is the first day on which cattle may go in, if it's left alone until then, or `now` if
  it's owed nothing. It says `in use` if a herd is there, and `in use, through a gate` if one can
  walk there.

A ready date is the pasture's own. If open gates join it to one that will still be owed rest on that
date, the new book's row adds `but open to` and that one's name.

### Next moves
Each herd has a row for each book. In is its pasture, and Cattle is what it holds, or `no such herd`
if only the other book has it. Its next move is `stay`, `move to` a pasture, or `should move, but
has nowhere to go`.

The old book's move is shown for comparison only. It has a `NO` just when, by the new accounts, rest
is owed to that pasture or to one that open gates join to it. **Even without a `NO`, the old book's
moves can put two herds on joined pastures.**

### What the old book missed
This section explains why the two books differ. It lists each entry that the old book didn't count
on the day it happened, with its line in your book, its date and one of these reasons:
- `it knows nothing of gates` means that the entry opened or closed a gate.
- `counted 6 days late`, for example, means that it was counted from the day it was written down.
- `entered after the season` means that the old book never saw it.
- `skipped: it didn't fit its herds` means that the old book left out the whole entry, as when it
  hadn't yet heard of the herd.

The new book has counted every one of them on its own day. If there are none, the report says `The
old book missed nothing.`

### Check these lines
A day's entries count in the order of their lines, whenever they were entered. So write a late entry
where it belongs among its day's lines. At the foot of the book, it comes last in its day.

A late entry may overrule a move, or repeat what's already written. The book can't tell, so it
counts both lines, and ends the report with:

    Check these lines
    line 7: counted after the same day's move on line 6
    line 9: repeats line 8, and both are counted

An entry is listed if it was entered after its date, and a line above it with the same date:
- moves the same herd, where this is a move; or
- is the same birth, purchase (with or without `in`), sale, death or change of class. That's the
  same herd, counts and classes, however they're spelled or ordered.

The nearest such line is named. Herds go by name. With nothing to list, there's no such section.

The check misses:
- a repeat under another date or another herd's name, with other counts, spread over several lines,
  or as another kind of entry, such as a death that was first written as a sale;
- a lower line that isn't marked as entered late, even if the one above it is; and
- any other entry that's out of order in its day, such as a late move below the herd's split or mix,
  or below a gate's opening or closing.

## Writing the book
The book begins with its season. A `pasture` line gives its area, its grass when the season opens
and its usual rest, and each dated line is an entry. Names are one word, a pasture is listed before
it's used, and `#` starts a comment.

    season 2026-09-01 to 2026-11-30
    pasture Bajo 90 ha 1500 kg/ha rest 30             # days of rest after light grazing
    pasture Cerro 42.5 ha 1000 kg/ha rest 40 owed 15  # still owed from last season
    pasture Casa 60 ha 900 kg/ha rest 30 owed 45 grazed 500  # kg/ha since its last finished rest
    herd Cria in Bajo 180 cows 110 calves             # also bulls, steers and heifers

    2026-09-25 split Destete from Cria 110 calves
    2026-09-25 move Destete to Cerro entered 2026-10-02  # any entry can be entered late
    2026-10-15 open Bajo Cerro
    2026-10-20 close Bajo Cerro
    2026-11-10 mix Destete into Cria

The book has dates but no hours. When cattle only pass through a pasture, as when its gate is opened
and closed on one day, that costs it the day's rest, but isn't grazing. So a gate that's used every
day has to be entered as open for all of that time.

### Cattle that come and go
A `herd` line counts from the season's first day, wherever it's written. Cattle that arrive, leave
or change class after that have entries of their own:

    2026-10-05 born Cria 30 calves
    2026-10-12 bought Cria 2 bulls 10 heifers
    2026-10-12 bought Invernada in Bajo 60 steers
    2026-10-20 sold Invernada 59 steers entered 2026-11-02
    2026-10-21 died Cria 1 cow 2 calves
    2026-11-01 reclass Destete 50 calves as heifers

The herd has to exist at that moment, except with `in`.
- `born` takes only calves, and the herd has to have a cow or a heifer.
- `bought` adds to the herd. With `in`, it starts a new herd in that pasture, even one that's owed
  rest, and the name has to be free.
- `sold` and `died` take cattle that the herd has. With its last animal the herd ends, and its name
  is free again.
- `reclass` changes cattle of one class that the herd has. Calves become heifers, steers or bulls,
  heifers become cows, and bulls become steers. No other change is allowed.

Cattle eat on the day they arrive, and not on the day they go. When a herd ends, the ground that it
could reach still loses that day's rest. Cattle that are bought and sold on one day only pass
through.

### Preferred pastures
A `prefer` line has no date. It names a herd, and then where that herd goes, first choice first:

    prefer Cria Casa Monte

When the herd should move, it's sent to the first pasture on its line, even if other ground has more
feed. A pasture is passed over for the next if:
- it, or one that's joined to it, is still owed rest;
- it has less than a week's feed for the herd, counting those that are joined to it; or
- a herd that chose earlier was sent to it, or to one that's joined to it.

If all are passed over, the herd chooses like any other. The herd that eats the most still chooses
first, so a preference reserves nothing. It changes only the "Next move" column, and never moves a
herd that would have stayed. Both books follow it, each by its own accounts. The old one knows
nothing of gates here either, so it can name a pasture that the new one passes over.

The line may come before or after the herd appears. It applies to whichever herd has that name at
the season's end, and does nothing if none has. A split or a mix passes no preference on. The line
is refused if:
- it has no pasture, repeats one, or names one that isn't listed above it;
- the herd already has a `prefer` line; or
- no `herd` line, split or purchase with `in`, anywhere in the book, starts a herd of that name.

## Writing the rain file
The rain is a CSV file with the columns `date` and `mm`. Each line but the heading and blank ones is
one reading, even of 0 mm, and they can be in any order. Other columns and quoted cells are allowed.
A quote that isn't closed on its own line, such as a ditto mark, is refused with that line's number.

**Write decimals with a point.** If the heading has a third column, `2026-09-04,8,5` can pass as
8 mm, with the 5 in that column.

The file is also refused if:
- more than 30 days of the season in a row have no reading, at its start, in its middle or at its
  end; or
- it has readings, but none within the season.

So a file with only its heading will do for a season of up to 30 days, and a real drought is written
with a reading of 0 now and then. The refusal names the earliest such run of days:

    herds: rain.csv: no reading from 2026-09-23 to 2026-11-30; check the season's dates, or list dry days with 0

A gap of up to 30 days counts as dry, since nothing can tell a dry day from a missing reading. So a
file that stops 30 days early still gives a report, without that month's rain. Check the report's
second line:

    As of the end of 2026-12-31; last rain reading 2026-12-20; 1 outside the season

That's the season's last day, the latest reading within the season (or `no rain reading`), and how
many readings are outside it, if any are. Those grow no grass, and may have a mistyped date.

## How the figures are worked out
- Each day a cow eats 10 kg of dry matter, a bull 12, a steer 9, a heifer 7 and a calf 4. Cattle
  spread over the pastures that open gates join, in proportion to the grass in each.
- Grazing is light below 300 kg a hectare since the last finished rest, moderate below 600, and
  then hard. The pasture is owed its usual rest, half as much again, or twice as much.
- A herd should move when its ground is grazed hard, or has less than a week's feed above 800 kg a
  hectare. Unless a preference decides, it's sent to the rested ground with the most feed, if that's
  enough for a week.

NOTES.md has the finer rules.

## Opening a book from the last report
Begin the season on the day after the last one ended, and copy the new book's figures:

| From the report | To the next book |
|-|-|
| The grass table's New | the pasture's `kg/ha` |
| The rest table's Owed | its `owed` |
| The rest table's kg/ha | its `grazed` |
| In and Cattle, under "Next moves" | the `herd` line |

`grazed` is the kg a hectare grazed since the pasture's last finished rest. It's a whole number from
0 to 1000000, and comes only after `owed`. With `owed 0` it has to be 0. Both books start from that
times the area, rounded up to whole kg, and it counts just like this season's grazing. It takes no
grass away, and adds to the rest owed only when cattle next graze there.

**`owed` is limited to 1,000 days, even though a report can show more.** Hard grazing doubles the
usual rest, so that can happen to a pasture whose `rest` is above 500. The next book is refused if
you copy such a figure into it.

These aren't carried over:
- **Open gates.** All start closed, so enter an `open` on the first day for each that's still open.
- **Preferences.** Copy the `prefer` lines of the herds that are left.
- **The water in the soil.** Every book starts with 60 mm, even after a drought or a flood. So two
  books can grow more or less grass than one long one, and that can change a move.
- **Days rested.** Rested counts from 0 again, though Owed already allows for those days.
- **Fractions.** The report rounds both kg/ha figures down.
- **The old book's own figures.** Both books open with the ones that you write.

## If it stops without a report
It prints the reason, and exits with one of these codes:

| Code | Why it stopped |
|-|-|
| 1 | There's a mistake in one of the files. |
| 2 | The command line is wrong, a file can't be read, or the `.foreign` folder is missing. |
| 3 | The output was lost. |
| 4 | The Python raised an error. |
| 101 | Python's process died, or a pasture's grazing passed 2^56 kg, which takes trillions of cattle for years. |

## What's proved, and what's only tested
A rule that's proved holds for every input, while a test tries only some. `stet prove --thorough`
checks the proofs, and `stet test --thorough --scripts` runs the tests.

### What's proved
The proofs start from the two files as they were read, stop before the report is printed, and are
about runs that finish. They're about the new book, except where this list says otherwise. The rules
that they hold the code to are mostly in src/written.stet, src/herds_rules.stet and
src/advice_rules.stet.

- **Head counts.** In every class, a replay ends with its opening count, plus born, bought and class
  in, less sold, died and class out. Splitting and mixing change no count.
- **The stock table.** Each class's figures balance in that way, and its Opening and Closing are
  what the herds hold.
- **Entries.** Each one leaves the herds and gates as it says, and every other herd and gate as it
  was. It's refused just when it can't have happened.
- **Herds.** None is ever empty. One that loses its last animal ends there, so it neither eats nor
  keeps a pasture from resting after that day.
- **Late entries.** Each day of the season is grazed once, with the herds and gates as everything
  that had happened by then leaves them, whenever it was written down.
- **Gates.** Pastures count as joined just when there's a way between them through open gates.
- **Rest.** A day of rest is a whole day on which no cattle could reach the pasture. "Rested" counts
  such days in a row, back from the season's last. Each pays off one day that's owed, and nothing
  else does.
- **Rest owed.** A pasture that cattle can reach at a day's end is owed what its light, moderate or
  hard grazing calls for, or what it was owed before if that's more. That's never less than its
  usual rest.
- **Grazing.** Each day, joined pastures are charged between them just what their herds eat. A
  pasture's grass goes up by its growth and down by its share, but never below 0.
- **Carrying over.** A pasture opens with just the grass, rest owed and grazing on its line, and the
  rules above count that grazing like any other. Its closing kg a hectare, rounded down and given as
  `grazed`, opens as the same figure, and is just as light, moderate or hard.
- **Check these lines.** An entry is picked just when the rule above says, along with the nearest
  such entry above it, and is rightly called a second move or a repeat.
- **When a herd moves.** It stays just when no move is due, whatever it prefers.
- **Where it goes.** It's sent only to rested ground that has a week's feed for it, and that no
  earlier herd was sent to. It gets the first such pasture that it prefers, or else the one with the
  most feed, and has nowhere to go only if there's none.
- **Where it never goes.** No herd is sent to a pasture that's owed rest, or from which open gates
  lead to one. Two herds are never sent to the same or joined pastures.
- **A "move to", in either book's row.** It names one pasture. By the new book's accounts, no cattle
  can reach it, and no rest is owed to it or to any that's open to it.
- **Gaps in the rain.** No report is printed unless the readings cover the season by the rule above,
  and they're refused just when they don't. The gap that's found is a whole run without a reading,
  and no earlier one is too long.
- **Each day's rain.** Readings that are accepted give each of the season's days, in order, with its
  own rain or else 0.
- **The last reading.** The one that's found is the season's latest, and there's none only if the
  season has none. The count of those outside the season is exact.
- **A book that's accepted.** Its pastures have different names, and every entry is within the
  season.

### What's only tested
- **Reading the files.** Tests check that each line is read as it's written and keeps its number,
  including `prefer` and `grazed`, and that each line of rain is one reading. They also check that
  only calves are born, and which changes of class are allowed.
- **The Python.** Tests check each day's growth, which both books use, and pin the growth and the
  soil's loss of water for each month. They also check the old book's accounts and its choice of
  moves, including how it follows preferences and carries grazing over.
- **Shares of grazing.** Tests check how much of what a herd eats falls on each joined pasture.
- **Preferences.** Tests check that those used are the ones in the book, and that they change
  nothing else in the report.
- **Two books in a row.** Tests check that they end with the rest that one long book would, but only
  with no gates or fractions.
- **The stock table's other figures.** Tests check that each entry is in the right column, and check
  the Old book column and the totals.
- **What's printed.** Tests check that each figure and move is shown rightly, in its own row. They
  also check the ready dates, "What the old book missed", the wording of a "NO" and of "Check these
  lines", and the messages and exit codes.

Generated seasons are compared with a slow model that follows each animal, for their accounts, their
moves, and the moves and stock that are printed, and with the old book where the two should agree.
That model is src/model.tests. The tests of the whole command are in src/end_to_end/, by subject.

### What's checked on every run
The program checks that a pasture's name has no space in it, that a line's counts come to at least
one animal, and that Python's answers fit their types and have a growth for each pasture. Those
answers aren't checked for sense.
