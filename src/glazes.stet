// Glaze batches: tiles of one color that were fired together, and so match each other.
import error
import json { Json }
import server/http { Request, Response, SignedIn, Staff }
import server/verbs { Verbs }
import ./names { Name }
import ./pages { Page, Paging }
import ./planning
import ./state { database, Glaze }

// Planning looks at every glaze batch that might suit a panel.
const max_glazes = 10_000

pub fn add_routes(edit router: http.Router<Text>) {
  router.read("GET /glazes", list)
  router.read("GET /leftovers", list_leftovers)
  router.write("POST /glazes", create)
  router.write("PUT /glazes/:name/tiles", set_tiles)
}

data GlazeView is Json { name: Text, color: Text, tiles: Int }

fn view(name: Str, glaze: Glaze) -> GlazeView {
  GlazeView { name, color: glaze.color, tiles: glaze.tiles }
}

fn list(_: SignedIn<Text>, request: Request, paging: Paging) -> Page<GlazeView> {
  database.read(request, state => {
    pages.of(
      state.glazes.all().page(paging.cursor, paging.limit, (name, glaze) => view(name, glaze))
    )
  })
}

data LeftoverView is Json { glaze: Text, color: Text, shape: Text, pieces: Int }

fn list_leftovers(_: SignedIn<Text>, request: Request, paging: Paging) -> Page<LeftoverView> {
  database.read(request, state => {
    pages.of(state.leftovers.all().page(paging.cursor, paging.limit, (lot, pieces) => {
      LeftoverView {
        glaze: lot.glaze,
        color: state.glaze(lot.glaze).color,
        shape: lot.shape,
        pieces,
      }
    }))
  })
}

type Tiles = Int where 0 <= it <= 1_000_000_000

data NewGlaze is Json { name: Name, color: Name, tiles: Tiles }

fn create(master: Staff<Text>, request: Request, new: NewGlaze) -> Response {
  database.write(request, master, (state, _) => {
    if state.glazes.has(new.name) {
      fail error.conflict("A glaze batch has that name.", code: "taken")
    }

    if state.glazes.size() >= max_glazes {
      fail error.conflict("There are too many glaze batches.", code: "too_many_glazes")
    }

    glaze = Glaze { color: new.color, tiles: new.tiles }
    state.glazes.insert(new.name, glaze)
    planning.settle(edit state)
    http.json_of(201, view(new.name, glaze))
  })
}

data Stocktake is Json { tiles: Tiles }

fn set_tiles(master: Staff<Text>, request: Request, name: Name, found: Stocktake) -> Response {
  database.write(request, master, (state, _) => {
    earlier = error.found(state.glazes.get(name))
    glaze = Glaze { ..earlier, tiles: found.tiles, stocktakes: earlier.stocktakes + 1 }
    state.glazes.put(name, glaze)
    planning.settle(edit state)
    http.json_of(200, view(name, glaze))
  })
}
