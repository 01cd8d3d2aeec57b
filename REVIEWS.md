# Reviews

## 2027-01-09, at d2790c9

**No bug found.** Four gaps are for the owner to decide.

### What was tried, on the built server

- About 74,000 random steps in 212 workshops, each killed and restarted once. After every step, the
  pieces, pay and paged lists added up, no leftover lay idle while a panel lacked it, and a refusal
  had changed nothing. At the end, firing what `to_fire` asked for always emptied it.
- Edges of numbers and dates, misspelled and doubled fields, odd titles and names, and made-up or
  borrowed cursors. Twenty routes as a stranger and as each trade, and a dismissed setter.
- Write-offs, takes and payouts from eight callers at once, and a repeated `Idempotency-Key`, also
  after a kill.
- A second server on the same data, and data through a link. A damaged journal stops it from starting.
  One that's cut short near its end loses the last changes, and the log says that it was cut.
- 500 dated panels and 10,000 glaze batches, with 200 colors to a panel and with 200 shapes. The
  slowest request took 0.48 s. README.md's example runs as written.

### For the owner to decide, worst first

In the first three, a star gives 4 pieces to a tile, and panels need green stars.

1. **A dated panel that lets go of its glaze batch can lose the next one to a later panel.** green-1
   has 3 tiles. A needs 8 by 2027-03-01, and they're cut and counted as 8 good. green-2 is entered with
   3 tiles, and then B, which needs 8 and has no date. The master writes off A's 8.
   - A is left with no glaze batch and is listed under `to_fire`. B keeps green-2, though nothing has
     been cut for it. The next claim cuts green-2 for B, and from then on A has to wait for a firing.
   - Sending A's date again before that claim gives green-2 to A. So who gets the tiles depends on
     what happens next. A stocktake of 0 on green-1, before anything is cut, leads to the same place.
   - This follows the steps in NOTES.md and in the ticket on dates. But that ticket also says that a
     rush order mustn't wait for tiles promised to later work. Should A get green-2 at once?
2. **A kit with broken pieces can be offered to another setter.** This is the open question in
   NOTES.md. Said has A, with 8 reserved, and 3 are left over. He breaks 4. He and the master both get
   409 `too_few_leftovers`, where the ticket says that the rest are missing again. He gives A back, and
   it's `offered` with 8 reserved. Omar takes it before the master acts, and the master gets the same
   409 again. Should that write-off go through, and send the panel back to the queue?
3. **Leftovers that break can't be written off on their own.** The ticket speaks of pieces dropped in
   the store, but its route needs an open or taken panel that has some reserved. Once A is set, with 3
   left over, writing those off gets 409 `not_open`. A new panel that needs 3 is then offered at once,
   on the broken pieces, and only then can they be written off. Should leftovers have a route?
4. **At the limit on planning, work in other colors is refused too.** This is the gap at the end of
   README.md, and it takes an extreme workshop. With 300,000 rows of green leftovers in 1,500 used-up
   glaze batches, the 390th waiting panel got 422 `over_cpu`. So did a stocktake of a blue glaze batch
   that a panel would have let go of. A blue count took 1.7 s of the 2 s allowed. Firing enough green
   still worked. Is it enough that README.md says so?
