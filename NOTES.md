# Notes

## Open questions
SPEC.md is a short brief, so these were decided here. The owner may want them otherwise.

- **The figures are placeholders, not measurements.** What each class eats, how grass grows, what
  counts as hard grazing and when a herd should move all need a foreman's eye.
- **The old book's moves are printed too, and it can name a pasture that's still owed rest.** The
  brief asks for both books' moves, and also that no such move is recommended. So the old book's
  move is shown for comparison only, with a warning wherever the new accounts forbid it.
- **How much is eaten when cattle only pass through?** The book has dates but no hours. If a gate is
  opened and closed on one day, the pasture behind it loses that day's rest, but is charged no grass
  and owes no more rest than before.
- **Where are the cattle when a gate is closed?** They're taken to be back in the pasture that they
  were last moved to. If they stayed on the other side, the foreman has to enter a move.

## Rules that must always hold
1. Splitting or mixing herds never changes the head count in any class of cattle.
2. A pasture isn't resting while cattle can reach it, through however many open gates.
3. No move is recommended into a pasture that's still owed rest, or into one from which the herd
   could walk into such a pasture.
4. An entry counts from the day it happened, however late it was written down.
5. Opening a gate spreads what the cattle eat, and never adds to it or loses any.
6. Grass grows by the old book's rule. With no open gates and no late entries, the two books agree.

## Other rules
