// Pieces, and the kits that they're built from. Finishing a kit is the only way to get a piece.
must only panic explicitly

import ./part { Part, listed, recipe }

// `inside` has every piece that really went into this one, and all that was inside those. `serial`
// tells apart the pieces from one bench, and a frame hands its own on to the bicycle.
pub type Piece {
  pub readonly part: Part,
  pub readonly inside: List<Part>,
  pub readonly serial: Int,
}
  // Every finished piece, and so every bicycle, contains exactly its list of parts.
  claim every kind: Part { @inside.count(it => it == kind) == listed(@part, kind) }

// A product that's being put together.
pub type Kit {
  pub readonly product: Part,
  pub readonly inside: List<Part>,
  pub readonly missing: List<Part>,
  pub readonly serial: Int,
}
  claim every kind: Part {
    @inside.count(it => it == kind) + @missing.sum(it => amount_in_one(it, kind))
      == listed(@product, kind)
  }
  claim every part in @missing { recipe(@product).has(part) }
  // What's missing stays in the recipe's order.
  claim every later, part in @missing {
    every earlier in 0..later {
      turn_of(@missing[earlier], @product) <= turn_of(part, @product)
    }
  }

// Where a part first comes in a product's recipe.
pub spec fn turn_of(part: Part, product: Part) -> Int { recipe(product).find(part) else -1 }

// How many parts of this kind come with one piece, counting the piece itself.
pub spec fn amount_in_one(piece: Part, kind: Part) -> Int {
  listed(piece, kind) + (if piece == kind { 1 } else { 0 })
}

// The same for several pieces.
pub spec fn amount_in(pieces: [Piece], kind: Part) -> Int {
  pieces.sum(piece => amount_in_one(piece.part, kind))
}

pub fn Kit.new(product: Part, serial: Int) -> Kit {
  claim result.product == product and result.missing == recipe(product) and result.serial == serial

  Kit { product, inside: [], missing: recipe(product), serial }
}

pub fn Kit.add(edit self, piece: Piece) {
  proved require @missing.has(piece.part)
  claim @product == old @product and @missing.size == old @missing.size - 1
  claim @inside == old @inside + [piece.part] + piece.inside
  claim is_permutation(@missing + [piece.part], old @missing)

  place = @missing.find(piece.part) else never
  _ = @missing.remove(place)
  @inside.push(piece.part)
  @inside.extend(piece.inside)
  if piece.part is :frame | :bicycle { @serial = piece.serial }
}

pub fn Kit.finish(take self) -> Piece {
  proved require @missing.is_empty()
  claim result.part == @product and result.inside == @inside

  Piece { part: @product, inside: @inside, serial: @serial }
}
