# Notes

## Open questions
- Should `owed` take up to 2,000 days? Hard grazing doubles the usual rest, so a pasture with a
  `rest` above 500 can close with more owed than the next book may open with. For now the limit
  stays at 1,000, and such a line is refused.

## Rules that must always hold
1. Splitting or mixing herds never changes the head count in any class of cattle.
2. A pasture isn't resting while cattle can reach it, through however many open gates.
3. No move is recommended into a pasture that's still owed rest, or into one from which the herd
   could walk into such a pasture, even if the herd prefers it.
4. An entry counts from the day it happened, however late it was written down.
5. Opening a gate spreads what the cattle eat, and never adds to it or loses any.
6. Grass grows by the old book's rule. With no open gates and no late entries, the two books agree.
7. No report is printed for a season that has more than 30 days in a row without a rain reading.
8. A rain file is refused for a gap only as README.md says. In one that's accepted, each day has
   just the rain that's listed for it, or none.
9. The stock balances in every class: opening, plus born, bought and class in, less sold, died and
   class out, is the closing count.
10. No herd is ever empty, and cattle that have gone neither eat nor keep a pasture from resting
    after that day.
11. A preference changes nothing but the "Next move" column, and never moves a herd that would have
    stayed. A book with no `prefer` line gives the moves that it always did.
12. Grazing that's carried over counts just like this season's. A book with no `grazed` gives the
    figures and moves that it always did.
13. Each line of accepted rain, but the heading and blank ones, is one reading.

## Other rules
- A day goes: its entries, in the order of their lines; then growth; then grazing, where the cattle
  are by then. Lines needn't be in order of date.
- Only a whole day out of reach is a day of rest, so rest begins on the day after the cattle leave.
  "Rested" counts such days in a row, within the season.
- More grazing never shortens the rest that's owed. It adds to the earlier grazing until a rest is
  finished, and counts by what the cattle wanted, even if the grass had run out.
- Grazing that's carried over is cleared when `owed` is paid off, however short a rest that is. On
  less than 1 ha, rounding it up to whole kg can show as more kg/ha than was written.
- If joined pastures are all bare, the cattle spread by area.
- A split herd starts in its parent's pasture, and has to leave at least one animal behind. A mixed
  herd goes to its host's pasture, and its name is free again. Herds that meet stay separate.
- A birth needs just one cow or heifer in the herd at that moment, however many calves it has.
- Cattle that change class eat as their new class from that day. A herd can change class whole.
- Gates aren't listed beforehand, and all are closed when the season opens. Opening one that's open,
  or closing one that isn't, is refused, since it means that an entry is missing.
- When a gate closes, cattle are in the pasture that they were last moved to. If they stayed on the
  other side, the foreman has to enter a move.
- An entry that can't have happened on its day, or is dated outside the season, stops the run and
  names its line. The old book skips one that doesn't fit its own herds, and never sees one that's
  entered after the season. The report lists both.
- Under "Check these lines", a purchase repeats another whichever of them has `in`, and whatever its
  pasture. A late move is listed even if it's to the same pasture as the one above.
- The herd that eats the most chooses its move first, then by name. Two herds are never sent to the
  same or joined pastures. Where no preference decides and the feed is equal, the longer rested
  wins, and then the first listed.
- The report doesn't say why a preferred pasture was passed over, even if it's for rest owed.
- A herd is sent to the preferred pasture itself, even if one that's joined to it has rested longer.
- The old book follows preferences by its own herds, feed and rest, and knows nothing of gates there
  either. So it can name a preferred pasture that the new book passes over.
- The old book's move is shown for comparison only. One that the new accounts forbid has a "NO".
- A ready date is the pasture's own. If it's open to one that will still be owed rest on that date,
  the report adds "but open to" and that one's name.
- Where a pasture is open to several that are owed rest, the report names the one that's owed the
  most, and then the first listed.
- Lines end in LF or CR LF. Any other line break within one is refused, even in a comment or in a
  quoted cell of the rain.
- A line of rain whose cells are all empty, as a spreadsheet saves a blank row, counts as blank.
- Names have to match exactly, with their capitals and accents.
- Rain outside the season grows no grass. A date that's listed twice is refused, even there.
- A line that can't be read in either file, or a date that's listed twice, is reported before a gap
  in the rain. So is a birth of anything but calves, or a change of class that's never allowed. Any
  other entry that can't have happened comes after, since only a replay finds it.
- A `prefer` line for a herd that nothing starts is reported after any other line of the book that
  can't be read, and before any mistake in the rain. Of several, the first is named. A purchase
  starts a herd only with `in`, and it or a split counts even if it's entered after the season.
- A season's length has no limit of its own.
- Numbers are refused beyond 1,000,000 ha, 50,000 kg/ha, 1,000 days of rest, 10,000,000 head of a
  class on a line, or 2,000 mm in a day. Areas and rain take one decimal, written with a point.
  Thousands aren't marked, so an area of 1.200 is refused. Rain may have extra zeros, as in 8.500.
- The limit on head is for a line, so births and purchases can take a herd past it.
