// Runs random days in the workshop, and compares what the server shows with books that are kept
// here from SPEC.md's words. Nothing here calls the server's own code.
import json { Json }
import server/scenarios { TestClient, kill, start }
import ./scenes {
  add_glaze, add_panel, claim_batch, count, hire, hire_cutter, id_of, log_in, put_shape,
  with_server,
}

type Few = Int where 1 <= it <= 12
type Pick = Int where 0 <= it <= 3
type Color = green | blue

type Step =
  | enter(stars: Few, kites: Few, kite_color: Color)
  | fire(Color, tiles: Few)
  | claim_work(cutter: Pick)
  | check_work(batch: Pick, broken: Pick)
  | recount(batch: Pick, broken: Few)
  | cancel(panel: Pick)
  | reglaze(panel: Pick, glaze: Pick)
  | take_panel(panel: Pick)
  | crash

type Steps = List<Step> where it.size <= 20

data Items<T> { items: List<T> }
Items<T: Json> is Json

data SeenLine { shape: Text, color: Text, glaze: Text?, needed: Int, reserved: Int }
data SeenPanel is Json { id: Text, status: Text, kit: List<SeenLine> }
data SeenLeftover is Json { glaze: Text, shape: Text, pieces: Int }
data SeenGlaze is Json { name: Text, tiles: Int }
data SeenBatch is Json { id: Text, cutter: Text, glaze: Text, shape: Text, tiles: Int, pieces: Int }
data SeenPay is Json { cutter: Text, earned_centimes: Int }

type Books {
  master: TestClient,
  cutters: List<TestClient>,
  setter: TestClient,
  panels: List<Text> = [],
  fired: List<(Text, Int)> = [],
  uncounted: List<SeenBatch> = [],
  counted: List<(SeenBatch, Int)> = [],  // with the pieces accepted
}

fn Books.new() -> Books {
  master = log_in("master")
  _ = put_shape(master, "star", 4, 50)
  _ = put_shape(master, "kite", 6, 20)
  Books {
    master,
    cutters: [hire_cutter(master, "amina", 0), hire_cutter(master, "badr", 40)],
    setter: hire(master, "omar", `{"is_setter":true}`),
  }
}

fn Books.list<T: Json + Owned>(self, path: Str) -> List<T> {
  take json.decode<Items<T>>(@master.get("{path}?limit=200").body).items
}

fn Books.panel_path(self, pick: Int) -> Text { "/panels/{@panels[pick % @panels.size]}" }

fn Books.fire(edit self, color: Color, tiles: Int) -> Text {
  name = "{color.name}-{@fired.size}"
  expect add_glaze(@master, name, color.name, tiles).status() == 201
  @fired.push((name, tiles))
  name
}

fn Books.claim_work(edit self, cutter: Int) -> Bool {
  reply = claim_batch(@cutters[cutter])
  if reply.status() == 409 { return false }
  @uncounted.push(json.decode<SeenBatch>(reply.body))
  true
}

fn Books.check_work(edit self, at: Int, broken: Int) {
  batch = @uncounted.remove(at)
  expect count(@master, batch.id, batch.pieces - broken).status() == 200
  @counted.push((batch, batch.pieces - broken))
}

fn Books.run(edit self, step: Step) {
  match step {
    :enter(stars, kites, color) =>
      @panels.push(add_panel(@master, [("star", "green", stars), ("kite", color.name, kites)]))
    :fire(color, tiles) => _ = @fire(color, tiles)
    :claim_work(cutter) => _ = @claim_work(cutter % 2)
    :check_work(pick, broken) => if not @uncounted.is_empty() or @claim_work(0) {
      @check_work(pick % @uncounted.size, broken)
    }
    :recount(pick, broken) => if not @counted.is_empty() {
      edit entry = @counted[pick % @counted.size]
      good = max(entry.0.pieces - broken, 0)
      reply = @master.put("/batches/{entry.0.id}/count", json.object().put("good", good).finish())
      if reply.status() == 200 {
        entry.1 = good
      } else {
        expect reply.text_at("error") == "pieces_in_use"
      }
    }
    :cancel(pick) => expect @master.post("{@panel_path(pick)}/cancel", "").status() < 500
    :reglaze(pick, glaze) => {
      form = json.object().put("glaze", @fired[glaze % @fired.size].0).finish()
      expect @master.put("{@panel_path(pick)}/glaze", form).status() < 500
    }
    :take_panel(pick) => expect @setter.post("{@panel_path(pick)}/take", "").status() < 500
    :crash => {
      kill()
      start([])
    }
  }
}

fn Books.audit(self) {
  var unplaced = Map<(Text, Text), Int>()  // by glaze batch and shape
  for (batch, good) in @counted {
    unplaced.get_or_insert((batch.glaze, batch.shape), 0) += good
  }

  leftovers = @list<SeenLeftover>("/leftovers")
  for left in leftovers {
    unplaced.get_or_insert((left.glaze, left.shape), 0) -= left.pieces
  }

  for panel in @list<SeenPanel>("/panels") {
    is_whole = panel.kit.all(line => line.reserved == line.needed)
    expect is_whole == (panel.status is "offered" | "setting")
    for line in panel.kit {
      expect panel.kit.all(other => other.color != line.color or other.glaze == line.glaze)
      if line.glaze is none or panel.status == "canceled" { expect line.reserved == 0 }
      glaze = line.glaze else continue
      expect glaze.starts_with(line.color)
      unplaced.get_or_insert((glaze, line.shape), 0) -= line.reserved

      // No panel waits for a piece that's lying spare.
      if panel.status == "cutting" and line.reserved < line.needed {
        expect not leftovers.any(left => left.glaze == glaze and left.shape == line.shape)
      }
    }
  }

  expect unplaced.all((_, pieces) => pieces == 0)

  pay = @list<SeenPay>("/pay")
  for id in @cutters.map(id_of) {
    earned = @counted
      .filter(entry => entry.0.cutter == id)
      .sum(((batch, good)) => good * if batch.shape == "star" { 50 } else { 20 })
    expect pay.filter(row => row.cutter == id).sum(row => row.earned_centimes) == earned
  }

  batches = @uncounted + @counted.map(entry => entry.0)
  for glaze in @list<SeenGlaze>("/glazes") {
    handed_out = batches.filter(batch => batch.glaze == glaze.name).sum(batch => batch.tiles)
    expect @fired.has((glaze.name, glaze.tiles + handed_out))
  }
}

// With tiles to spare and steady hands, the queue has to finish every panel.
fn Books.work_until_done(edit self) {
  for color in Color.all { _ = @fire(color, 1_000) }
  for (name, _) in @fired { _ = @master.put("/glazes/{name}/tiles", `{"tiles":1000}`) }
  while not @uncounted.is_empty() or @claim_work(0) { @check_work(0, 0) }
  expect @list<SeenPanel>("/panels").all(panel => panel.status != "cutting")
}

test "the books balance after every step, and every panel can be finished" (steps: Steps)
    with scenarios {
  set_time_limit(5m)
  with_server(() => {
    var books = Books()
    for step in [
      Step.fire(:green, 12),
      :fire(:blue, 4),
      :enter(3, 2, :green),
      :enter(9, 7, :blue),
    ] {
      books.run(step)
    }

    for step in steps {
      books.run(step)
      books.audit()
    }

    books.work_until_done()
  })
}
