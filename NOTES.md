# Notes

## Open questions

None.

## What must always hold

1. A setter is never offered, and never has, a panel that lacks a piece. A panel that they have may
   be given back, finished, or sent back by a write-off, and nothing else about it changes.
2. All pieces of one color in a panel come from the same glaze batch.
3. No piece is promised to two panels, and no accepted piece goes missing: each is in just one place,
   reserved for one panel, among the leftovers, or in a listed write-off.
4. A cutter earns exactly the pieces accepted, surplus included, at the rate they claimed them at,
   and isn't paid twice for them.
5. A panel's kit has exactly the pieces that its motifs add up to.
6. A cutter only gets shapes they're skilled in, and never counts their own work.
7. Tiles leave a shelf only in a batch, and come back only unused, unless the master takes stock.
   No tile is added twice, by a stocktake and then by a corrected count.
8. A cutter's pay report and payouts are for them and the master alone.
9. A panel never lets go by itself of a glaze batch that it has pieces from, or that the master
   chose.
10. What a cutter has been paid is exactly the sum of their payouts that aren't void.
11. There's always a master who can sign in, from the first start with a `MASTER_NAME`.
12. A cutter is never handed work for one panel while a panel with an earlier date has a gap that
    they could cut.
13. A spare piece never goes to one panel while a panel with an earlier date lacks that shape from
    that glaze batch.
14. Giving, changing or clearing a date never takes a reserved piece from any panel.
15. A write-off never changes what any cutter has earned, or their breakage.
16. No change that chooses glaze batches ends with a dated panel lacking one that it could have as a
    rush order.
17. A batch never takes tiles that earlier dates need.

## Other rules

Designs
- Shapes, colors, motifs and glaze batches have names of up to 40 lower-case letters, digits and
  hyphens.
- A motif can't be changed, and can only use motifs that were entered before it.
- A design has up to 200 kinds of piece, and up to a million of each.
- A new panel is refused while 500 lack pieces, and a new glaze batch once there are 10,000.

Dates
- A panel's `due` is any real day from 2000 to 2099, even a past one. No date counts as the latest
  date of all, and panels from before there were dates have none.
- A new panel's `due` may be left out or null. `PUT /panels/:id/due` needs a date, and the schedule
  refuses an empty `from`.
- A date can't be set or cleared on a panel that's with a setter, set or canceled.

Glaze batches and leftovers
- A panel's color gets a glaze batch only when one can cover all of it, from the leftovers, tiles and
  pieces expected from uncounted batches that aren't promised to other panels. Until then it isn't
  cut, and is listed under `to_fire`.
- Of those that can, the one that needs the least cutting wins, and then the one with the most spare
  tiles, and then the first by name.
- Glaze batches are chosen at each count and write-off, and when the master changes a shape or a
  shelf, or enters, cancels or reglazes a panel, or sets or clears its date. Claiming a batch doesn't
  choose any.
- A panel is free to let go of a glaze batch if it has no piece of that color reserved or on the way,
  and the master didn't choose it. Expected pieces fall to panels in the queue's order.
- Each time, once the spare pieces are shared out, each dated panel's colors that have no glaze batch
  are chosen for again, in the queue's order. This leaves out what's promised to later dates that
  were free to let go when the step began, both in what can cover it and in which one wins.
- So spare pieces are shared before a rush order gets its glaze batch. In one change, they can go to a
  later panel, and a rush order can then be given that glaze batch. The later panel keeps the pieces.
- Then the queue is gone through once, from the back. A panel that's free to lets go of a glaze batch
  that tile needs would show as short, which is worked out afresh after each panel that lets go.
- The pieces expected from a batch are rounded down, so a tiny one may put none on the way.
- If either step changed anything, glaze batches are chosen and spare pieces are shared out once more
  in the same change, for every color that has none.
- Then each dated panel that still lacks one has a turn, in the queue's order. It gets a glaze batch in
  the usual way if it can, and otherwise as a rush order. Later dates that were free to let go when
  the turns began do so at once, from the back, until that glaze batch isn't short. Those with dates
  have their own turn. This and the line above are repeated until no dated panel gets a glaze batch.
- A panel that has pieces from a glaze batch that runs out waits for the master, since moving means
  paying to cut that color again.
- The master may choose any glaze batch of the color instead. The panel's pieces of that color then
  become leftovers, as all of a canceled panel's do. Neither is allowed while a setter has it.
- Naming the glaze batch that a panel already has makes it the master's choice, and moves nothing.
  On a panel that's with a setter, set or canceled, it changes nothing at all.
- A glaze batch that a panel got before panels could let go counts as the master's choice.
- Spare pieces are shared one date at a time, earliest first. Within a date, they go first to panels
  that they complete, and then in the queue's order. A panel keeps what it has reserved, even if a
  smaller or an earlier one comes along.
- Old glaze batches and their leftovers are kept for good, with no quota, and count toward the
  10,000. README.md gives the limit that this puts on planning.

Write-offs
- The master, or the setter who has a panel, can write off 1 to 1,000,000 of its reserved pieces of
  one shape and color. Other workers get 403.
- Leftovers of that shape from its glaze batch replace them at once, as far as they go. The rest are
  missing again, and are cut like any other gap. Nothing is taken from another panel.
- If the leftovers replace them all, a setter keeps the panel. Otherwise it leaves its setter in the
  same change, and is planned for like any other open panel. So if it lets go of its glaze batch, and
  another's leftovers make it whole, it's on offer again at once.
- A set or canceled panel gets 409 `not_open`, also from the setter who finished it. Otherwise, asking
  for more than it has reserved gets 409 `not_reserved`, even of a shape or color that doesn't exist.
- Only the master can write off leftovers, 1 to 1,000,000 of one shape and glaze batch at a time. Asking
  for more than are left over gets 409 `too_few_leftovers`, even of a glaze batch or shape that doesn't
  exist. No panel loses a piece by it.
- A write-off is final, and stays in the master's list, which has the oldest first.

The queue
- Earlier dates come first. Within a date, the panel with the fewest missing pieces comes first, and
  a tie goes to the older.
- A panel that's held up comes after the others of its date, and ahead of later dates.
- A panel is held up if it has a color with no glaze batch, or if a glaze batch has run out and its
  last pieces aren't enough. Those are the ones that are spare or expected from uncounted batches,
  less all that earlier dates lack, and less what nearer panels of its own date need that aren't held
  up themselves. So a panel that keeps a short glaze batch keeps its place until the shelf is empty.
- A cutter gets the widest gap that they can fill in the first panel that has one, and a tie goes to
  the first in its kit. Pieces that are expected from uncounted batches aren't handed out again.
- A batch leaves on the shelf what panels with earlier dates need from that glaze batch, as tile needs
  would work it out for those panels alone, even if they're held up. If that leaves no tile, the cutter
  can't cut that gap, and goes on to the next. Panels of the same date hold nothing back from each
  other, and a panel isn't held up just because its tiles are held back.
- A batch is whole tiles. It's capped by the tiles that earlier dates leave and by the cutter's
  `max_batch_pieces`, but has at least one tile.
- A cutter can have three uncounted batches. To give one up, even after a dismissal, a checker counts
  it with its tiles unused.
- A cutter's breakage on a shape comes from their last ten counted batches of it, with their starting
  figure weighing as much as 100 pieces. It's rounded up, and is at most 90%. Tile needs use the
  whole workshop's last ten, starting from 10%.
- The last ten counted batches go by when they were claimed, and not by when they were counted.

The schedule
- It keeps the queue's present order, assumes that there are tiles for everything, and ignores
  uncounted batches, so each gap is all that's missing of one shape in one color.
- On each calendar day, starting with `from`, the cutters who aren't dismissed take turns in the order
  they were hired. Each puts their `good_pieces_per_day` into the widest gap that they're skilled in,
  in the first panel that has one, and a tie goes to the first in its kit. Once that's filled, they go
  on to the next in the same way.
- `ready_on` is the day that a panel's last gap is filled, or null if that's not in the first 365
  days. A panel is `late` if it has a date, and `ready_on` is null or after it.
- `good_pieces_per_day` is from 0 to 100,000, and affects nothing else. It's 200 for workers who were
  hired before it existed.

Counts and pay
- A count can't be more than the used tiles could give. Whatever isn't good counts as broken.
- If the master lowers a count, the pieces come out of the leftovers, then the back of the queue, and
  then panels on offer, from the latest date and then the newest. It's refused if they'd have to come
  from a setter or a write-off.
- A correction moves the shelf by the change in unused tiles, and is refused if they're no longer
  there. But if the master has taken stock of that glaze batch since the batch was first counted, it
  leaves the shelf alone. Stocktakes from before they were recorded don't count.
- A count that's lowered after payday can leave a negative amount owed, which later work makes up.
- The master can void a payout, once. Its amount is owed again, also to a dismissed cutter, and it
  stays in the cutter's list.
- A checker sees any batch, with its cutter, rate and count, so they can add up what a cutter has
  earned, though not what's been paid.

Accounts
- A dismissed worker can't sign in again, but can still be paid.
- Starting with a new `MASTER_NAME` adds a master, who may dismiss any that was added earlier, and
  no other. Masters who were added before masters could be dismissed are equals, whom only a later
  one can dismiss. The `role` in a login's reply is 1 for those or the first, and one more for each
  later master.
- A dismissed master's sessions end at once, and they can't sign in again, even if the service is
  started with their name. What they entered or counted stays.
- Dismissing a master leaves workers' accounts alone. A worker whom they hired, or whose password
  they reset, can still sign in. So after a theft, look through `GET /workers`, and reset those.
