// One bench, which picks up the pieces of a kit one at a time, and then builds its product.
must only panic explicitly

import ./kit { Kit, Piece, amount_in_one }
import ./part { Part, recipe }

pub const pick_ticks = 10

// `effort` is the time that has gone into the present pick or build.
pub type Bench {
  pub readonly kit: Kit,
  pub readonly effort: Size = 0,
  pub readonly made: Size = 0,
  pub readonly ticks_worked: Size = 0,
  pub is_paused: Bool = false,
}

// What one tick of work does to a bench. A pick or a build takes just its time, and only the end of
// a build adds to what the bench has made.
pub spec fn has_worked(after: Bench, before: Bench) -> Bool {
  product = before.kit.product
  is_building = before.kit.missing.is_empty()
  after.kit.product == product
    and after.is_paused == before.is_paused
    and after.ticks_worked == before.ticks_worked + 1
    and if before.effort + 1 < (if is_building { product.build_ticks } else { pick_ticks }) {
      after.effort == before.effort + 1 and after.made == before.made and after.kit == before.kit
    } else if is_building {
      after.effort == 0 and after.made == before.made + 1 and after.kit.missing == recipe(product)
    } else {
      after.effort == 0
        and after.made == before.made
        and after.kit.missing.size == before.kit.missing.size - 1
    }
}

// How many parts of a kind a bench has made, less those that it's holding in its kit.
pub spec fn handed_on(bench: Bench, kind: Part) -> Int {
  (if bench.kit.product == kind { bench.made } else { 0 })
    - bench.kit.inside.count(it => it == kind)
}

pub spec fn is_same_work(a: Bench, b: Bench) -> Bool {
  identical(a, Bench { ..b, is_paused: a.is_paused })
}

pub fn Bench.new(product: Part) -> Bench { Bench { kit: Kit(product, 0) } }

pub fn Bench.product(self) -> Part { @kit.product }

pub fn Bench.is_shop(self) -> Bool { @product() == :ride }

// Spends a tick, and says whether that has completed the pick or the build.
pub fn Bench.toil(edit self) -> Bool {
  claim every kind: Part { handed_on(self, kind) == handed_on(old self, kind) }

  @effort += 1
  @ticks_worked += 1
  @effort >= (if @kit.missing.is_empty() { @product().build_ticks } else { pick_ticks })
}

pub fn Bench.fit(edit self, piece: Piece) {
  proved require @kit.missing.has(piece.part)
  claim every kind: Part {
    handed_on(self, kind) == handed_on(old self, kind) - amount_in_one(piece.part, kind)
  }

  @kit.add(piece)
  @effort = 0
}

// Hands over the product, and lays out an empty kit for the next one.
pub fn Bench.finish(edit self) -> Piece {
  proved require @kit.missing.is_empty()
  claim result.part == @kit.product == old @kit.product
  claim every kind: Part {
    handed_on(self, kind) == handed_on(old self, kind) + amount_in_one(result.part, kind)
  }

  @made += 1
  @effort = 0
  next = Kit(@product(), @made)
  replace(edit @kit, next).finish()
}
