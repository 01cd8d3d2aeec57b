// Tells the master how many tiles the queue will take, and which glazes to fire.
import json { Json }
import server/http { Request, Staff }
import server/verbs { Verbs }
import ./planning
import ./queue
import ./shelves { Shelf }
import ./state { database, State }

pub fn add_routes(edit router: http.Router<Text>) { router.read("GET /tile-needs", show) }

// A glaze batch that unfinished panels rely on.
data GlazeNeed {
  glaze: Text,
  color: Text,
  tiles: Int,
  tiles_needed: Int,
  tiles_short: Int,
  panels: List<Text>,
}

// A color that no glaze batch can cover for these panels. A new one of this size would.
data Firing { color: Text, tiles_needed: Int, panels: List<Text> }

data TileNeeds is Json { glazes: List<GlazeNeed>, to_fire: List<Firing> }

fn show(_: Staff<Text>, request: Request) -> TileNeeds { database.read(request, work_out) }

fn work_out(state: State) -> TileNeeds {
  waiting = queue.in_order(state)
  ahead = planning.outlook(state, waiting)
  var panels_by_glaze = Map<Text, List<Text>>(), panels_by_color = Map<Text, List<Text>>()
  var unfired = Map<Text, Shelf>()  // by color
  for queued in waiting {
    for _, glaze in queued.panel.glazes { panels_by_glaze.get_or_insert(glaze, []).push(queued.id) }
    for color, wanted in planning.unglazed(queued.panel) {
      panels_by_color.get_or_insert(color, []).push(queued.id)
      edit shelf = unfired.get_or_insert(color, Shelf("", 0))
      for shape, pieces in wanted { shelf.add_demand(shape, pieces, ahead.yields) }
    }
  }

  var glazes = List<GlazeNeed>()
  for color, of_color in ahead.shelves {
    for shelf in of_color {
      panels = panels_by_glaze.get(shelf.glaze) else continue
      glazes.push(GlazeNeed {
        glaze: shelf.glaze,
        color,
        tiles: shelf.tiles,
        tiles_needed: shelf.tiles_needed,
        tiles_short: max(-shelf.spare_tiles(), 0),
        panels,
      })
    }
  }

  to_fire = unfired.map((color, shelf) => {
    Firing { color, tiles_needed: shelf.tiles_needed, panels: panels_by_color[color] }
  })

  TileNeeds { glazes, to_fire }
}
