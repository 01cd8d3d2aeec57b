# Pieces for the Mosaic

An HTTP service that runs the piecework queue of one zellige workshop. The master enters panels as
nested motifs, and may give each a date. Cutters claim batches for the earliest date, and within that
for the panel that's nearest to completion. A batch is sized for its cutter's breakage, and leaves the
tiles that earlier dates need. A checker counts the good pieces. Those are reserved for panels, and the
rest are kept as leftovers for later ones. Setters are offered a panel once its whole kit exists, and a
schedule shows which dates will be missed. Pieces that break after they're counted are written off, at
no cost to their cutter.

## Running it

    stet build
    MASTER_NAME=master MASTER_PASSWORD='a long password' tmp/main

It listens on 127.0.0.1:8080 (`HOST`, `PORT`) and keeps its data in data/ (`DATA`). The master's
account is made at the first start. Starting with a new `MASTER_NAME` adds another master, who can
dismiss the earlier ones. This takes a panel from its design to payday:

```sh
call() { curl -s -X "$2" "127.0.0.1:8080$3" -H "Authorization: Bearer $1" ${4:+--json "$4"}; echo; }
field() { python3 -c "import json, sys; print(json.load(sys.stdin)['$1'])"; }
login() { curl -s 127.0.0.1:8080/login --json '{"name":"'$1'","password":"a long password"}' | field token; }

master=$(login master)
call $master PUT /shapes/star '{"pieces_per_tile":4,"rate_centimes":50}'
call $master POST /glazes '{"name":"green-1","color":"green","tiles":40}'
call $master POST /motifs '{"name":"ring","design":{"pieces":[{"shape":"star","color":"green","count":8}]}}'
panel=$(call $master POST /panels '{"title":"Fountain","due":"2027-03-15","design":{"motifs":[{"motif":"ring","count":3}]}}' | field id)
call $master GET /tile-needs                                 # 24 stars will take 7 tiles

id=$(call $master POST /workers '{"name":"amina","password":"a long password","trades":{"skills":["star"],"is_setter":true}}' | field id)
amina=$(login amina)
call $master GET '/schedule?from=2027-03-01'                 # ready that day, so it isn't late
batch=$(call $amina POST /batches | field id)                # 28 stars to cut
call $master POST /batches/$batch/count '{"good":26}'        # 24 are reserved, and 2 left over
call $amina GET '/panels?status=offered'
call $amina POST /panels/$panel/take
call $amina POST /panels/$panel/write-off '{"shape":"star","color":"green","pieces":1}'
call $master GET /pay                                        # 26 pieces, 1300 centimes
call $master POST /workers/$id/payouts '{"amount_centimes":1300}'
```

## Routes

| Who | Route | Body or purpose |
|-|-|-|
| Anyone | `POST /login`, `GET /healthz` | `name`, `password` |
| Signed in | `POST /logout`, `POST /password` | `old_password`, `new_password` |
| | `GET /shapes`, `/glazes`, `/leftovers`, `/motifs`, `/motifs/:name` | |
| | `GET /panels`, `/panels/:id`, `/panels/:id/design` | `?status=` is `cutting`, `offered`, `setting`, `set` or `canceled` |
| Worker | `GET /me` | Their id and trades |
| | `GET /workers/:id/batches`, `/workers/:id/pay`, `/workers/:id/payouts` | Their own. The master sees everyone's |
| Cutter | `POST /batches`, `GET /batches/:id` | Claims the next batch, or gets 409 `no_work` |
| Checker or master | `GET /batches/uncounted`, `/batches/:id` | |
| | `POST /batches/:id/count` | `good`, and any `unused_tiles` that came back whole |
| Setter | `POST /panels/:id/take`, `/panels/:id/give-back`, `/panels/:id/finish` | The master can do the last two for them |
| | `POST /panels/:id/write-off` | `shape`, `color`, `pieces`. The panel leaves its setter unless leftovers replace them all. The master can also do it for an open one |
| Master | `PUT /shapes/:name` | `pieces_per_tile`, `rate_centimes` |
| | `POST /glazes`, `PUT /glazes/:name/tiles` | `name`, `color`, `tiles`, or just `tiles` for a stocktake |
| | `POST /motifs`, `POST /panels` | `name` or `title`, and a `design` of `pieces` and `motifs` |
| | `PUT /panels/:id/glaze`, `POST /panels/:id/cancel` | `glaze`, which the panel then keeps for that color, even if it runs short |
| | `PUT /panels/:id/due`, `DELETE /panels/:id/due` | `due`, such as `2027-03-15`, which `POST /panels` also takes |
| | `PUT /batches/:id/count` | Replaces the whole count, so send any `unused_tiles` again |
| | `GET /tile-needs`, `GET /pay` | |
| | `POST /leftovers/write-off` | `glaze`, `shape`, `pieces` |
| | `GET /write-offs` | Each one's `panel`, `shape`, `glaze` and `pieces`, oldest first. `panel` is null for leftovers |
| | `GET /schedule` | The whole queue in order, with each panel's `ready_on` and `late`. `?from=` is a date, or else today in UTC |
| | `POST /workers/:id/payouts` | `amount_centimes` |
| | `POST /payouts/:id/void` | Its amount is owed again. It stays listed, with `voided_at` no longer null |
| | `GET /workers`, `POST /workers` | `name`, `password`, `trades` |
| | `PUT /workers/:id/trades`, `/workers/:id/password`, `POST /workers/:id/dismiss` | |
| | `POST /masters/:name/dismiss` | Shuts out a master who was added before the caller |

`trades` has `skills` (a list of shapes), `starting_breakage_percent` (10), `max_batch_pieces` (200),
`good_pieces_per_day` (200), `is_checker` and `is_setter`, and one that's left out gets its default.
A list has `items` and `next`, and takes `?limit=` and `?cursor=`. An error has a code in `error`, and
a `message`. A write that's sent again with the same `Idempotency-Key` header is done only once.

## How sure it is

Here, *planning* is choosing glaze batches for panels and sharing out spare pieces. The *queue* is the
panels that lack pieces, and a *shelf* is a glaze batch's uncut tiles.

**Proved for every route,** including any that's added, and also checked at each change. These rules
limit what a change may save. They don't recheck older data, and that a valid request is accepted is
only tested.
- Every accepted piece is in just one panel, among the leftovers or in a write-off, under its own
  glaze batch. A panel's pieces of one color all come from one glaze batch, which is of that color.
- A write-off is never changed or removed. Only the master or a panel's setter records one for it, and
  never once it's set or canceled. Only the master records one with no panel. That it names the panel
  that the pieces came from, and that the list shows every one, oldest first, are only tested.
- A write-off changes no cutter's pay, nor the batches and trades that their breakage comes from.
- A new motif or panel has exactly the pieces that its stored design adds up to. Motifs, designs and
  a panel's needs never change. That the stored design is the one that was sent is only tested.
- A panel that a setter has can be given back, finished, or sent back by a write-off that the
  leftovers can't replace, and only by them or the master. One that's sent back is open again, with
  the same title and date. Otherwise nothing else about it changes. A set or canceled panel never
  changes.
- When a batch is claimed, counted or corrected, its shelf loses exactly the tiles handed out, and
  gains those that come back unused. But a correction leaves the shelf alone if there's been a
  stocktake since the first count.
- Only the master can change a shelf in any other way, and that's recorded as a stocktake. That no
  other route of theirs does so, and that a stocktake which finds the same number is recorded too,
  are only tested.
- A count is never more than its tiles could give.
- A cutter earns for exactly the pieces accepted, at the rate that the shape had when the batch was
  claimed. No payout is more than what's owed when it's made.
- What a cutter has been paid is exactly the sum of their payouts that aren't void. A payout is never
  removed, and changes only by being voided, once, by the master.
- A cutter claims only shapes they're skilled in, and nobody counts their own batch.

**Proved of the code that decides.** That each route passes it the right values, and sends what it
returns, is only tested. A route can also refuse for reasons of its own: who's asking, bad input, or
planning that takes too long (see the end of this page).
- A panel's status is `offered` exactly when every piece is reserved for it and it's neither taken
  nor canceled. A setter only ever has a whole kit. Listing panels by status is only tested.
- Canceling a panel turns all of its pieces into leftovers of their own glaze batch. Moving a color
  to another glaze batch does the same for that color. Either is refused only if the panel is with a
  setter, set or canceled.
- A panel's write-off takes exactly the pieces asked for, and the panel is left short of just those
  that the leftovers can't replace. It's refused only if the panel is set or canceled, or hasn't that
  many reserved. A setter keeps the panel exactly when the leftovers replace them all. No other panel
  loses a piece by it.
- Writing off leftovers is refused exactly when there aren't that many. It records just the pieces
  asked for, and no panel loses a piece by it.
- Planning never takes a piece from a panel, nor a glaze batch that the master chose or that the panel
  still has pieces from. That it gives a glaze batch only to a color that has none is checked on every
  call.
- Giving, changing or clearing a date never takes a reserved piece from any panel.
- The queue is sorted by date. Which of two dates counts as the earlier, with no date as the latest,
  is only tested. It's also only tested that the queue has every panel that lacks pieces, and that a
  cutter gets the first gap in it that they could cut.
- For a given breakage, the tiles worked out are the fewest that should give enough good pieces. A
  batch has at least one tile, no more than are on the shelf, and is over the cutter's limit only if
  one tile is. Estimating the breakage, and a batch's exact size, are only tested.
- A cutter's pay report shows their own totals: pieces accepted, earned, paid and owed. Only they and
  the master get it or their payouts, and their pay makes no difference to a report that another
  worker asks for. That every payout is listed, and the master's list of everyone's pay, are only
  tested.

**Checked at each change, but not proved**
- No panel gains a spare piece while one with an earlier date lacks that shape from that glaze batch.
  This leaves out an earlier panel that only got the glaze batch in the same change (see NOTES.md).
  It compares dates as the queue does.

**Only tested**
- The queue's order within a date, the size of a batch, the choice of glaze batch, also for a rush
  order, which panels let go of one, which panel gets a spare piece, what a correction takes back,
  tile needs and the schedule. Random days of work are compared at every step with a plain model
  (src/model.tests) and with independent books (src/books.tests).
- That a batch never takes tiles that earlier dates need, and that no change which chooses glaze
  batches ends with a dated panel lacking one that it could have as a rush order. The random days
  check both at every step.
- That no other route gives pay away. Other workers get the same replies whether or not a cutter
  has been paid, and other cutters and setters do whatever rate the cutter earned at. A checker sees
  each batch's rate and count, so they can add up earnings. Timing isn't compared.
- That there's always a master who can sign in. The accounts library checks at each dismissal that
  the caller came later, and random starts and dismissals try it.
- Who may use each route, races, crashes and retries.
- Speed. test/full_workshop.stet runs the built server at its limits, and test/nearly_covered.stet
  with 10,000 glaze batches that each fall a tile short of a panel. test/dated_queue.stet gives a full
  queue 500 dates. Measured by hand, with those dates and those glaze batches, a rush order took 1.4 to
  1.8 s, writing off a million pieces took 0.43 s, and the schedule took 0.09 s for 1,000 cutters.
- Planning with many leftovers. They have no limit, and a change that plans for more than 2 s gets 422
  and saves nothing. Measured by hand, with no dates and 300,000 rows of leftovers in 1,500 used-up
  glaze batches, planning took 0.12 s while 475 of the largest panels waited for that color, and
  0.22 s if a panel let go, since glaze batches are then chosen twice. But where each batch's
  leftovers more than covered all but the last of a panel's 200 shapes, about 300 waiting panels
  reached the limit. Expect half as many to reach it when a panel lets go or a rush order gets tiles.
- Planning when dated panels lose their glaze batches. If a panel has let go or a rush order has got
  tiles, and a dated panel still has no glaze batch, the queue is gone through again, under the same
  2 s. One more round settles a whole chain of panels that bump each other, and a last one finds that
  nothing is left to do. Measured by hand, bumping 499 panels took 0.02 s with one kind of piece each.
  With 200 kinds and 10,000 glaze batches it took up to 1.3 s. **With 200 kinds in 20 colors, out of
  20,000 shapes, it reached the limit.** With that many shapes and no long chain, a rush order took
  0.9 s. A chain needs another round each time that it moves an uncounted batch's pieces to a
  different panel, so with the largest panels, expect two or three such moves to reach the limit. With
  the leftovers above, expect a third to a fifth as many waiting panels to reach it if they have dates.
  test/bumped_queue.stet runs the chain with 20 kinds. For 200, run this after `stet build`:

      stet build slow/bumped_queue.stet -o tmp/bumped_queue
      top=$PWD; (cd "$(mktemp -d)" && PROGRAM=$top/tmp/main PORT=8090 URL=http://127.0.0.1:8090 $top/tmp/bumped_queue)
