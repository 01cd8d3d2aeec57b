// Motifs, which are made of pieces and of other motifs. A motif never changes, and can only use
// those that were entered before it, so none can contain itself.
import error
import json { Json }
import server/http { Request, Response, SignedIn, Staff }
import server/verbs { Verbs }
import ./kits { Kind, Kit, Part, Quantity }
import ./names { Name }
import ./pages { Page, Paging }
import ./state { database, Design, Motif, Pieces, Repeat, State }

pub fn add_routes(edit router: http.Router<Text>) {
  router.read("GET /motifs", list)
  router.read("GET /motifs/:name", show)

  // allow(mass-assignment): The master sets all of a Design.
  router.write("POST /motifs", create)
}

// How many pieces of one kind a design has, in itself and in each repeat of its motifs.
pub spec fn pieces_in(state: State, design: Design, kind: Kind) -> Int {
  loose_pieces(design.pieces, kind) + repeated_pieces(state, design.motifs, kind)
}

spec fn loose_pieces(parts: [Pieces], kind: Kind) -> Int {
  parts.sum(part => if part.shape == kind.shape and part.color == kind.color {
    part.count
  } else {
    0
  })
}

spec fn repeated_pieces(state: State, parts: [Repeat], kind: Kind) -> Int {
  parts.sum(part => part.count * pieces_in_motif(state, part.motif, kind))
}

spec fn pieces_in_motif(state: State, name: Text, kind: Kind) -> Int {
  if state.motifs.row(name) is some(motif) { kits.count_in(motif.kit, kind) } else { 0 }
}

// Returns the pieces that a motif's or a panel's design adds up to.
pub fn kit_for(state: State, design: Design) -> Kit {
  claim if succeeds {
    every kind: Kind {
      kits.count_in(result, kind) == pieces_in(state, design, kind)
    }
  }

  claim if succeeds {
    every part in design.motifs { state.motifs.has(part.motif) }
  }

  var parts = List<Part>()
  for done, Pieces { shape, color, count } in design.pieces {
    invariant every kind: Kind {
      kits.total_in(parts, kind) == loose_pieces(design.pieces[..done], kind)
    }

    error.check(state.shapes.has(shape), "A piece has an unknown shape.", code: "unknown_shape")
    parts.push(Part { kit: Map.of_pairs([(Kind { color, shape }, 1)]), repeats: count })
  }

  for done, Repeat { motif, count } in design.motifs {
    invariant every kind: Kind {
      kits.total_in(parts, kind)
        == loose_pieces(design.pieces, kind) + repeated_pieces(state, design.motifs[..done], kind)
    }

    inner = state.motifs.get(motif)
      else fail error.bad_request("A motif hasn't been entered.", code: "unknown_motif")
    parts.push(Part { kit: inner.kit, repeats: count })
  }

  error.check(not parts.is_empty(), "A design needs a piece or a motif.", code: "empty_design")
  kits.expand(parts) catch reason {
    fail error.bad_request(
      "A design has up to 200 kinds of piece, and a million of each.",
      code: "{reason}",
    )
  }
}

data KitLine is Json { shape: Text, color: Text, count: Int }
data MotifView is Json { name: Text, design: Design, kit: List<KitLine> }

fn view(name: Str, motif: Motif) -> MotifView {
  kit = motif.kit.map((kind, count) => KitLine { shape: kind.shape, color: kind.color, count })
  MotifView { name, design: motif.design, kit }
}

fn list(_: SignedIn<Text>, request: Request, paging: Paging) -> Page<MotifView> {
  database.read(request, state => {
    pages.of(
      state.motifs.all().page(paging.cursor, paging.limit, (name, motif) => view(name, motif))
    )
  })
}

fn show(_: SignedIn<Text>, request: Request, name: Name) -> MotifView {
  database.read(request, state => view(name, error.found(state.motifs.get(name))))
}

data NewMotif is Json { name: Name, design: Design }

fn create(master: Staff<Text>, request: Request, new: NewMotif) -> Response {
  database.write(request, master, (state, _) => {
    if state.motifs.has(new.name) { fail error.conflict("A motif has that name.", code: "taken") }
    motif = Motif { design: new.design, kit: kit_for(state, new.design) }
    state.motifs.insert(new.name, motif)
    http.json_of(201, view(new.name, motif))
  })
}
