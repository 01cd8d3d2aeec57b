# Notes

## Open questions

SPEC.md is a short brief. These are the guesses that the owner is likeliest to want changed.

- **What does "most needed" mean?** Here it's what the panel with the fewest missing pieces lacks.
  That finishes the most panels, but a steady flow of small ones can keep a large one waiting.
  There are no due dates.
- **What if a glaze batch runs out halfway through a panel?** Here the panel waits and the master
  decides, since moving to another glaze batch means paying to cut that whole color again.

## What must always hold

1. A setter is never offered a panel that lacks a piece.
2. All pieces of one color in a panel come from the same glaze batch.
3. No piece is promised to two panels, and no accepted piece goes missing: each is reserved for one
   panel, or is a leftover.
4. A cutter earns exactly the pieces accepted, surplus included, at the rate they claimed them at,
   and isn't paid twice for them.
5. A panel's kit has exactly the pieces that its motifs add up to.
6. A cutter only gets shapes they're skilled in, and never counts their own work.
