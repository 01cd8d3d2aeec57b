# Reviews

## 2027-01-09, at d2790c9

**No bug found.** Four gaps are for the owner to decide.

### What was tried, on the built server

- About 74,000 random steps in 212 workshops, each killed and restarted once. After every step, the
  pieces, pay and paged lists added up, no leftover lay idle while a panel lacked it, and a refusal
  had changed nothing. At the end, firing what `to_fire` asked for always emptied it.
- Edges of numbers and dates, misspelled and doubled fields, odd titles and names, and made-up or
  borrowed cursors. Twenty routes as a stranger and as each trade, and a dismissed setter.
- Write-offs, takes and payouts from eight callers at once, and a repeated `Idempotency-Key`, also
  after a kill.
- A second server on the same data, and data through a link. A damaged journal stops it from starting.
  One that's cut short near its end loses the last changes, and the log says that it was cut.
- 500 dated panels and 10,000 glaze batches, with 200 colors to a panel and with 200 shapes. The
  slowest request took 0.48 s. README.md's example runs as written.

### For the owner to decide, worst first

In the first three, a star gives 4 pieces to a tile, and panels need green stars.

1. **A dated panel that lets go of its glaze batch can lose the next one to a later panel.** green-1
   has 3 tiles. A needs 8 by 2027-03-01, and they're cut and counted as 8 good. green-2 is entered with
   3 tiles, and then B, which needs 8 and has no date. The master writes off A's 8.
   - A is left with no glaze batch and is listed under `to_fire`. B keeps green-2, though nothing has
     been cut for it. The next claim cuts green-2 for B, and from then on A has to wait for a firing.
   - Sending A's date again before that claim gives green-2 to A. So who gets the tiles depends on
     what happens next. A stocktake of 0 on green-1, before anything is cut, leads to the same place.
   - This follows the steps in NOTES.md and in the ticket on dates. But that ticket also says that a
     rush order mustn't wait for tiles promised to later work. Should A get green-2 at once?
2. **A kit with broken pieces can be offered to another setter.** This is the open question in
   NOTES.md. Said has A, with 8 reserved, and 3 are left over. He breaks 4. He and the master both get
   409 `too_few_leftovers`, where the ticket says that the rest are missing again. He gives A back, and
   it's `offered` with 8 reserved. Omar takes it before the master acts, and the master gets the same
   409 again. Should that write-off go through, and send the panel back to the queue?
3. **Leftovers that break can't be written off on their own.** The ticket speaks of pieces dropped in
   the store, but its route needs an open or taken panel that has some reserved. Once A is set, with 3
   left over, writing those off gets 409 `not_open`. A new panel that needs 3 is then offered at once,
   on the broken pieces, and only then can they be written off. Should leftovers have a route?
4. **At the limit on planning, work in other colors is refused too.** This is the gap at the end of
   README.md, and it takes an extreme workshop. With 300,000 rows of green leftovers in 1,500 used-up
   glaze batches, the 390th waiting panel got 422 `over_cpu`. So did a stocktake of a blue glaze batch
   that a panel would have let go of. A blue count took 1.7 s of the 2 s allowed. Firing enough green
   still worked. Is it enough that README.md says so?

## 2027-01-09, at 76f81b1

**No bug found.** This looked where the review above didn't. Its four gaps still stand, and there are
four more for the owner to decide.

### What was tried, on the built server

- A new model, written from NOTES.md and the tickets, that predicts each answer exactly: claims, glaze
  batches, rush orders, letting go, corrections, write-offs, tile needs and the schedule. It agreed on
  about 59,000 random steps in 216 workshops, with up to 131 panels in the queue.
- Upgrades from the builds at 46231d4, 5d97482, 23dc579 and f47344a, directly and through each in turn.
  The data, sessions and a repeated payout's key were kept. Each old build refuses today's data, and
  leaves it whole.
- 40 kills and shutdowns while six cutters claimed and counted 42,000 batches, with each cut-off request
  sent again. Then a journal that couldn't grow, which gave 507. Nothing was lost or done twice.
- 450 panels that tie on three dates, and a lowered count that sent 5,000 offers back to the queue.
- Masters with odd names, or a worker's name. Each was either added and could be dismissed, or wasn't
  added. The schedule's default day, in a time zone where it was already tomorrow.
- 500 dated panels of 200 kinds, with 40-letter names and 9,990 glaze batches. Nothing was refused. The
  slowest change took 1.0 s with 2,000 shapes and 50 colors, and 1.7 s of the 2 s allowed with 20,000
  shapes and 2,000 colors. That's slower than README.md's figures.

### For the owner to decide, worst first

Stars and kites give 4 pieces to a tile, and all are green. Cutters have the default trades unless the
case says otherwise.

1. **A claim for later work can use up the tiles that a dated panel needs, and strand its pieces.**
   green-1 has 15 tiles. A needs 36 stars by 2027-03-01, and B needs 18 kites and has no date. Amina,
   whose limit is 20 pieces, cuts 5 tiles for A, counted as 18 good. Tile needs show 10 tiles, 10 needed
   and none short. Brahim cuts only kites, with a starting breakage of 50%.
   - His claim is 9 tiles for B, which leaves 1 of the 5 that A needs. With his counted as 18 good and
     that last tile as 4, B is offered and A is held up at 22 of 36. Firing green-2 doesn't help until
     the master moves A, and pays to cut those 22 again.
   - NOTES.md caps a batch only by the shelf and the cutter's limit, so this follows the rules. But B
     had nothing cut, and could have waited. Should a claim leave the tiles that earlier dates need?
2. **One ruined batch can stop all cutting of a panel that there are tiles for.** green-1 has 150 tiles,
   and A needs 180 stars by 2027-03-01. Amina's 50 tiles are counted as 0 good.
   - The workshop's breakage for stars goes to 70%, so A lets go of green-1, and `to_fire` asks for 150
     tiles. Brahim gets `no_work`, though at his 10% he'd need just 50 of the 100 on the shelf. With no
     other stars to cut, the figure never recovers. In another run, a dated panel let go of a blue glaze
     batch that had 100 tiles, where 56 had been needed.
   - Choosing green-1 for A gets it cut again, but the master is only told to fire. Should one batch
     weigh that much?
3. **A dismissed cutter's batch holds up its panel, and no report says so.** A needs 8 stars by
   2027-03-01. Amina claims 3 tiles, and is dismissed. Brahim gets `no_work`. Tile needs show 0 needed,
   and the schedule from that day has A ready at once, and not held up. It stays so until a checker
   finds the batch in `GET /batches/uncounted` and counts it, as NOTES.md says. Should her pieces still
   be expected?
4. **The "last ten counted batches" are the last ten by claim, and not by count.** Amina claims 50
   tiles, and keeps them while ten more of her batches are each counted as 200 good of 200. The first
   is then counted as 0 good. Her next claim allows for 1% breakage, where the ten latest counts would
   give 10%. NOTES.md can be read either way. Which is meant?
