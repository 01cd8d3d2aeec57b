# Pieces for the Mosaic

An HTTP service that runs the piecework queue of one zellige workshop. The master enters panels as
nested motifs, and may give each a date. Cutters claim batches for the earliest date, and within that
for the panel that's nearest to completion, sized for their own breakage. A checker counts the good
pieces. Those are reserved for panels, and the rest are kept as leftovers for later ones. Setters are
offered a panel once its whole kit exists, and a schedule shows which dates will be missed. Pieces
that break after they're counted are written off, at no cost to their cutter.

## Running it

    stet build
    MASTER_NAME=master MASTER_PASSWORD='a long password' tmp/main

It listens on 127.0.0.1:8080 (`HOST`, `PORT`) and keeps its data in data/ (`DATA`). The master's
account is made at the first start. Starting with a new `MASTER_NAME` adds another master, who can
dismiss the earlier ones. This takes a panel from its design to payday:

```sh
call() { curl -s -X "$2" "127.0.0.1:8080$3" -H "Authorization: Bearer $1" ${4:+--json "$4"}; echo; }
field() { python3 -c "import json, sys; print(json.load(sys.stdin)['$1'])"; }
login() { curl -s 127.0.0.1:8080/login --json '{"name":"'$1'","password":"a long password"}' | field token; }

master=$(login master)
call $master PUT /shapes/star '{"pieces_per_tile":4,"rate_centimes":50}'
call $master POST /glazes '{"name":"green-1","color":"green","tiles":40}'
call $master POST /motifs '{"name":"ring","design":{"pieces":[{"shape":"star","color":"green","count":8}]}}'
panel=$(call $master POST /panels '{"title":"Fountain","due":"2027-03-15","design":{"motifs":[{"motif":"ring","count":3}]}}' | field id)
call $master GET /tile-needs                                 # 24 stars will take 7 tiles

id=$(call $master POST /workers '{"name":"amina","password":"a long password","trades":{"skills":["star"],"is_setter":true}}' | field id)
amina=$(login amina)
call $master GET '/schedule?from=2027-03-01'                 # ready that day, so it isn't late
batch=$(call $amina POST /batches | field id)                # 28 stars to cut
call $master POST /batches/$batch/count '{"good":26}'        # 24 are reserved, and 2 left over
call $amina GET '/panels?status=offered'
call $amina POST /panels/$panel/take
call $amina POST /panels/$panel/write-off '{"shape":"star","color":"green","pieces":1}'
call $master GET /pay                                        # 26 pieces, 1300 centimes
call $master POST /workers/$id/payouts '{"amount_centimes":1300}'
```

## Routes

| Who | Route | Body or purpose |
|-|-|-|
| Anyone | `POST /login`, `GET /healthz` | `name`, `password` |
| Signed in | `POST /logout`, `POST /password` | `old_password`, `new_password` |
| | `GET /shapes`, `/glazes`, `/leftovers`, `/motifs`, `/motifs/:name` | |
| | `GET /panels`, `/panels/:id`, `/panels/:id/design` | `?status=` is `cutting`, `offered`, `setting`, `set` or `canceled` |
| Worker | `GET /me` | Their id and trades |
| | `GET /workers/:id/batches`, `/workers/:id/pay`, `/workers/:id/payouts` | Their own. The master sees everyone's |
| Cutter | `POST /batches`, `GET /batches/:id` | Claims the next batch, or gets 409 `no_work` |
| Checker or master | `GET /batches/uncounted`, `/batches/:id` | |
| | `POST /batches/:id/count` | `good`, and any `unused_tiles` that came back whole |
| Setter | `POST /panels/:id/take`, `/panels/:id/give-back`, `/panels/:id/finish` | The master can do the last two for them |
| | `POST /panels/:id/write-off` | `shape`, `color`, `pieces`. A setter's panel takes only what leftovers can replace. The master can also do it for an open one |
| Master | `PUT /shapes/:name` | `pieces_per_tile`, `rate_centimes` |
| | `POST /glazes`, `PUT /glazes/:name/tiles` | `name`, `color`, `tiles`, or just `tiles` for a stocktake |
| | `POST /motifs`, `POST /panels` | `name` or `title`, and a `design` of `pieces` and `motifs` |
| | `PUT /panels/:id/glaze`, `POST /panels/:id/cancel` | `glaze`, which the panel then keeps for that color, even if it runs short |
| | `PUT /panels/:id/due`, `DELETE /panels/:id/due` | `due`, such as `2027-03-15`, which `POST /panels` also takes |
| | `PUT /batches/:id/count` | Replaces the whole count, so send any `unused_tiles` again |
| | `GET /tile-needs`, `GET /pay` | |
| | `GET /write-offs` | Each one's `panel`, `shape`, `glaze` and `pieces`, oldest first |
| | `GET /schedule` | The whole queue in order, with each panel's `ready_on` and `late`. `?from=` is a date, or else today in UTC |
| | `POST /workers/:id/payouts` | `amount_centimes` |
| | `POST /payouts/:id/void` | Its amount is owed again. It stays listed, with `voided_at` no longer null |
| | `GET /workers`, `POST /workers` | `name`, `password`, `trades` |
| | `PUT /workers/:id/trades`, `/workers/:id/password`, `POST /workers/:id/dismiss` | |
| | `POST /masters/:name/dismiss` | Shuts out a master who was added before the caller |

`trades` has `skills` (a list of shapes), `starting_breakage_percent` (10), `max_batch_pieces` (200),
`good_pieces_per_day` (200), `is_checker` and `is_setter`, and one that's left out gets its default.
A list has `items` and `next`, and takes `?limit=` and `?cursor=`. An error has a code in `error`, and
a `message`. A write that's sent again with the same `Idempotency-Key` header is done only once.

## How sure it is

**Proved for every route,** including any that's added. These are also checked at each change. They
say what a change may save, so they don't look again at older rows, and that a valid request is
accepted is only tested.
- Every accepted piece is in just one panel, among the leftovers or in a write-off, under its own
  glaze batch. So a panel's pieces of one color all come from the one glaze batch that it has for that
  color, and it's only ever given a batch of that color.
- A write-off is never changed or removed. Only the master or a panel's setter records one for it, and
  never once it's set or canceled. A change that records one alters no cutter's pay, batches or
  trades, which are all that their breakage is worked out from. That it names the panel that the
  pieces came from, and that the list shows every one, oldest first, are only tested.
- A new motif or panel has exactly the pieces that its stored design adds up to. Motifs, designs and
  a panel's needs never change. That the stored design is the one that was sent is only tested.
- A panel that a setter has can be given back or finished, by them or the master, and nothing else
  about it changes. A set or canceled panel never changes.
- A shelf loses exactly the tiles that are handed out, and gains those that come back unused. The
  exception is a change by the master that touches no batch, which is recorded as a stocktake if it
  alters a shelf. Correcting a batch that was first counted before a stocktake leaves the shelf
  alone. That only firings and stocktakes use the exception, and that a stocktake which finds the
  same number is recorded too, is only tested. A count is never more than its tiles could give.
- A cutter's earnings follow the pieces accepted exactly, at the rate that the shape had when the
  batch was claimed, and no payout is more than what's owed.
- What a cutter has been paid follows their payouts that aren't void, exactly. A payout is never
  removed, and changes only by being voided, once, by the master.
- A cutter claims only shapes they're skilled in, and nobody counts their own batch.

**Proved of the code that decides.** That the handlers pass it the right values, and send what it
returns, is only tested.
- A panel's status is `offered` exactly when every piece is reserved for it and it's neither taken
  nor canceled. A setter only ever has a whole kit. Listing panels by status is only tested.
- Canceling a panel or releasing a color turns all of those pieces into leftovers of their own glaze
  batch, and is refused only if the panel is with a setter, set or canceled.
- A write-off takes exactly the pieces asked for, and the panel is left short of just those that the
  leftovers can't replace. It's refused only if the panel is set or canceled, hasn't that many
  reserved, or is with a setter and would be left short. No other panel loses a piece by it.
- Planning never takes a piece from a panel, nor lets go of a glaze batch that the panel has pieces
  from or that the master chose. That it only gives one to a color that has none is checked on every
  call. A correction or a write-off that takes all of a color's pieces can leave the panel free to
  let go.
- Giving, changing or clearing a date never takes a reserved piece from any panel.
- In the queue, no panel comes before one with an earlier date. That it has every panel that lacks
  pieces, that no date counts as the latest, and that a cutter gets the first gap in it that they
  could cut, are only tested.
- For a given breakage, the tiles worked out are the fewest that should give enough good pieces. A
  batch has at least one tile, no more than are on the shelf, and is over the cutter's limit only if
  one tile is. Estimating the breakage, and a batch's exact size, are only tested.
- A cutter's pay report shows their ledger. Only they and the master get it or their payouts, and
  their pay makes no difference to a pay report that another worker asks for. The master's list of
  everyone's pay is only tested.

**Checked at each change, but not proved**
- No panel gains a spare piece while one with an earlier date lacks that shape from that glaze batch.
  This leaves out an earlier panel that only got the glaze batch in the same change (see NOTES.md).

**Only tested**
- The queue's order within a date, the size of a batch, the choice of glaze batch, also for a rush
  order, which panels let go of one, which panel gets a spare piece, what a correction takes back,
  tile needs and the schedule. Random days of work are compared at every step with a plain model
  (src/model.tests) and with independent books (src/books.tests).
- That no other route gives pay away. Other workers get the same replies whether or not a cutter
  has been paid, and other cutters and setters do whatever rate the cutter earned at. A checker sees
  each batch's rate and count, so they can add up earnings. Timing isn't compared.
- That there's always a master who can sign in. The accounts library checks at each dismissal that
  the caller came later, and random starts and dismissals try it.
- Who may use each route, races, crashes and retries.
- Speed. test/full_workshop.stet runs the built server at its limits, and test/nearly_covered.stet
  with 10,000 glaze batches that each fall a tile short of a panel. test/dated_queue.stet gives a full
  queue 500 dates. Measured by hand, with those dates and those glaze batches, a rush order took 0.53 s,
  writing off a million pieces took 0.31 s, and the schedule took 0.09 s for 1,000 cutters.
- Planning with many leftovers. They have no limit, and a change that plans for more than 2 s gets 422
  and saves nothing. Measured by hand, with no dates and 300,000 rows of leftovers in 1,500 used-up
  glaze batches, planning took 0.12 s while 475 of the largest panels waited for that color, and
  0.22 s if a panel let go, since glaze batches are then chosen twice. But where each batch's
  leftovers more than covered all but the last of a panel's 200 shapes, about 300 waiting panels
  reached the limit. Expect half as many to reach it when a panel lets go or a rush order gets tiles.
