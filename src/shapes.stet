// The shapes that the workshop cuts, and what it pays for each.
import json { Json }
import server/http { Request, Response, SignedIn, Staff }
import server/verbs { Verbs }
import ./breakage { PiecesPerTile }
import ./names { Name }
import ./pages { Page, Paging }
import ./planning
import ./state { database, Rate, Shape }

pub fn add_routes(edit router: http.Router<Text>) {
  router.read("GET /shapes", list)
  router.write("PUT /shapes/:name", save)
}

data ShapeForm is Json { pieces_per_tile: PiecesPerTile, rate_centimes: Rate }
data ShapeView is Json { name: Text, pieces_per_tile: Int, rate_centimes: Int }

fn view(name: Str, shape: Shape) -> ShapeView {
  ShapeView { name, pieces_per_tile: shape.pieces_per_tile, rate_centimes: shape.rate }
}

fn list(_: SignedIn<Text>, request: Request, paging: Paging) -> Page<ShapeView> {
  database.read(request, state => {
    pages.of(
      state.shapes.all().page(paging.cursor, paging.limit, (name, shape) => view(name, shape))
    )
  })
}

fn save(master: Staff<Text>, request: Request, name: Name, form: ShapeForm) -> Response {
  database.write(request, master, (state, _) => {
    shape = Shape { pieces_per_tile: form.pieces_per_tile, rate: form.rate_centimes }
    state.shapes.put(name, shape)
    planning.settle(edit state)
    http.json_of(200, view(name, shape))
  })
}
