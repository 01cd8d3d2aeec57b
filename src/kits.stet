// Expands nested motifs into counts of pieces.

pub const max_kinds = 200

pub type Quantity = Int where 1 <= it <= 1_000_000

pub data Kind { color: Text, shape: Text }

// How many pieces of each kind something is made of.
pub type Kit = Map<Kind, Quantity>

// A single piece or a whole motif, which a design repeats.
pub data Part { kit: Kit, repeats: Quantity }

pub type TooLarge = too_many_pieces | too_many_kinds

pub spec fn count_in(kit: Kit, kind: Kind) -> Int { kit.get(kind) else 0 }

pub spec fn total_in(parts: [Part], kind: Kind) -> Int {
  parts.sum(part => part.repeats * count_in(part.kit, kind))
}

pub fn expand(parts: [Part]) -> Kit {
  claim if succeeds {
    every kind: Kind { count_in(result, kind) == total_in(parts, kind) }
  }

  var total = Map<Kind, Quantity>()
  for part in parts {
    add_part(edit total, part)
    if total.size > max_kinds { fail TooLarge.too_many_kinds }
  }

  total
}

fn add_part(edit total: Kit, part: Part) {
  claim if succeeds {
    every kind: Kind {
      count_in(total, kind) == count_in(old total, kind) + part.repeats * count_in(part.kit, kind)
    }
  }

  for kind, count in part.kit {
    so_far: Int = total.get(kind) else 0
    total[kind] = Quantity.of(so_far + part.repeats * count) else fail TooLarge.too_many_pieces
  }
}
