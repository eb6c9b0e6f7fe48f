# Herds, Gates and Grass

`herds` replays a grazing season twice, and prints each pasture's grass, rest and ready date, and
each herd's next move, as two books have them:

- **The old book** is a Python module, legacy/ranch_book.py. It grows grass from the rain. It knows
  nothing of gates, and counts an entry from the day it was written down.
- **The new book** calls the old one for growth, but keeps its own accounts of grazing and rest. It
  follows cattle through open gates, and counts an entry from the day it happened.

## Running it
Building needs Python 3.11 or later and a C compiler. Keep the `.foreign` folder beside the program.

    stet build -o tmp/herds
    tmp/herds example/spring.book example/rain.csv

That prints example/spring.out. A gate stood open for six weeks, and the old book would send a herd
into the pasture behind it:

    Herd         Book  In       Cattle                         Next move
    Cria         old   Cerro    180 cows, 7 bulls, 110 calves  Cañada? NO: it's owed 54 days of rest
                 new   Cerro    180 cows, 7 bulls, 110 calves  move to Tapera

It exits with 1 for a mistake in a file, 2 for a wrong command line or a file that can't be read, 3
if the output was lost, and 4 if the Python fails.

## The two files
The book begins with its season, and the report is as of the end of the last day. Names are one
word, a pasture is listed before it's used, and `#` starts a comment.

    season 2026-09-01 to 2026-11-30
    pasture Bajo 90 ha 1500 kg/ha rest 30             # days of rest after light grazing
    pasture Cerro 42.5 ha 1000 kg/ha rest 40 owed 15  # still owed from last season
    herd Cria in Bajo 180 cows 110 calves             # also bulls, steers and heifers

    2026-09-25 split Destete from Cria 110 calves
    2026-09-25 move Destete to Cerro entered 2026-10-02  # any entry can be entered late
    2026-10-15 open Bajo Cerro
    2026-10-20 close Bajo Cerro
    2026-11-10 mix Destete into Cria

The rain is a CSV file with the columns `date` and `mm`. A day that it leaves out was dry.

## The accounts
- Each day a cow eats 10 kg of dry matter, a bull 12, a steer 9, a heifer 7 and a calf 4. Cattle
  spread over joined pastures in proportion to the grass in each.
- Grazing is light below 300 kg a hectare since the last finished rest, moderate below 600, and
  then hard. The pasture is owed its usual rest, half as much again, or twice as much.
- A herd should move when its ground is grazed hard, or has less than a week's feed above 800 kg a
  hectare. It's sent to the rested ground with the most feed, if that's enough for a week.

NOTES.md has the finer rules, and the open questions.

## What's proved, and what's tested
Proved, of the new book:
- A replay ends with the head count that it began with, in every class, whatever was split or mixed.
- A pasture that a herd can walk to, through any number of open gates, earns no rest that day. If
  that's still so at the day's end, it's owed at least its usual rest. Carrying out each entry on
  the right day, and so knowing where the herds are and which gates are open, is only tested.
- No move is recommended into a pasture that's owed rest, or from which open gates lead to one.
  That a move is recommended when it's due, and to the best place, is only tested.

Only tested: reading the files, sharing out the grazing, how much rest it calls for, the printed
report with its warnings on the old book's moves, and all of the Python. Generated seasons are
compared with a slow model that follows each animal, and with the old book where the two should
agree. Python's answers are checked at run time for their types and for a growth for each pasture,
but not for sense.
