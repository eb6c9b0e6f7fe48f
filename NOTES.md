# Notes

## Rules that must always hold

### Cattle
- Splitting or mixing herds never changes the head count in any class of cattle.
- The stock balances in every class: opening, plus born, bought and class in, less sold, died and
  class out, is the closing count.
- No herd is ever empty, and cattle that have gone neither eat nor keep a pasture from resting after
  that day.
- An entry counts from the day it happened, however late it was written down.

### Grass and rest
- A pasture isn't resting while cattle can reach it, through however many open gates.
- Opening a gate spreads what the cattle eat, and never adds to it or loses any.
- Grazing that's carried over counts just like this season's.
- Grass grows by the old book's rule. With no open gates and no late entries, the two books agree.

### Next moves
- No move is recommended into a pasture that's still owed rest, or into one from which the herd
  could walk into such a pasture, even if the herd prefers it.
- A preference changes nothing but the "Next move" column, and never moves a herd that would have
  stayed.

### Rain
- No report is printed for a season that has more than 30 days in a row without a reading, or whose
  rain file has readings but none within it. No other gap is refused. In a file that's accepted,
  each line but the heading and blank ones is one reading, and each day has just the rain that's
  listed for it, or none.

## Other rules

### Herds
- A split herd starts in its parent's pasture, and has to leave at least one animal behind. A mixed
  herd goes to its host's pasture, and its name is free again. Herds that meet stay separate.
- A birth needs just one cow or heifer in the herd at that moment, however many calves it has.
- Cattle that change class eat as their new class from that day. A herd can change class whole.

### Gates
- Gates aren't listed beforehand. Opening one that's open, or closing one that isn't, is refused,
  since it means that an entry is missing.
- When a gate closes, cattle are in the pasture that they were last moved to. If they stayed on the
  other side, the foreman has to enter a move.
- If joined pastures are all bare, the cattle spread by area.

### Grazing and rest
- A day goes: its entries; then growth; then grazing, where the cattle are by then.
- Rest begins on the day after the cattle leave, and not on the day of the move.
- More grazing never shortens the rest that's owed. It adds to the earlier grazing until a rest is
  finished, and counts by what the cattle wanted, even if the grass had run out.
- Grazing that's carried over is cleared when `owed` is paid off, however short a rest that is. On
  less than 1 ha, rounding it up to whole kg can show as more kg/ha than was written.

### Choosing a move
- Herds that eat the same choose in order of name. Where no preference decides and the feed is
  equal, the longer rested pasture wins, and then the first listed.
- A herd is sent to the preferred pasture itself, even if one that's joined to it has rested longer.

### The report
- The "NO" on an old move is only for rest that's owed, there or through open gates. It gives the
  pasture's own days if it's owed any, and otherwise names the pasture beyond the gates.
- Where a pasture is open to several that are owed rest, the report names the one that's owed the
  most, and then the first listed.
- The report doesn't say why a preferred pasture was passed over, even if it's for rest owed.
- Under "Check these lines", a purchase repeats another whatever its pasture. A late move is listed
  even if it's to the same pasture as the one above.

### Reading the files
- The book's lines needn't be in order of date.
- Lines end in LF or CR LF. Any other line break within one is refused, even in a comment or in a
  quoted cell of the rain.
- Names have to match exactly, with their capitals and accents.
- An entry that can't have happened on its day, or is dated outside the season, stops the run and
  names its line.
- A line of rain whose cells are all empty, as a spreadsheet saves a blank row, counts as blank.
- A date that's listed twice in the rain is refused, even outside the season.

### Limits
- Numbers are refused beyond 1,000,000 ha, 50,000 kg/ha, 1,000 days of rest, 10,000,000 head of a
  class, or 2,000 mm in a day. The limit on head is for a line, so births and purchases can take a
  herd past it. A season's length has no limit of its own.
- Areas and rain take one decimal, written with a point. Thousands aren't marked, so an area of
  1.200 is refused. Rain may have extra zeros, as in 8.500.

### Which mistake is reported first
Only one mistake in the files is reported, and it's the first in this order:
1. A line of the book that can't be read. That includes a birth of anything but calves, and a change
   of class that's never allowed.
2. The first `prefer` line for a herd that nothing starts. A split or a purchase with `in` starts
   one even if it's entered after the season.
3. A line of the rain that can't be read, or a date that's listed twice.
4. A gap in the rain.
5. Any other entry that can't have happened, since only a replay finds it.
