// The whole floor: benches, the belts between them, and the riders who wait at the shop. Benches
// and belts are known by their places in the two lists.
must only panic explicitly

import ./belt {
  Belt, Length, cargo, gives_up_least, has_moved_on, has_one_more_card, is_handled, is_same_loop,
  is_stretched,
}
import ./bench { Bench, handed_on, has_worked, is_same_work }
import ./kit { Piece, amount_in, amount_in_one }
import ./part { Part, recipe }

pub const longest_queue = 8
pub const first_cards = 2

pub type Factory {
  pub readonly benches: List<Bench>,
  pub readonly belts: List<Belt> = [],
  pub readonly riders: Size = 0,
  pub readonly sold: Size = 0,
  pub readonly last_sale: Piece? = none,
}
  // A belt carries what one bench makes to a bench that can use it.
  claim every belt in @belts { fits(belt, @benches) }
  // No two belts join the same benches, so the page can know a belt by its two ends.
  claim every later, belt in @belts {
    every earlier in 0..later { not joins(@belts[earlier], belt.from, belt.to) }
  }
  claim @riders <= longest_queue
  // Each bench always makes the same product.
  claim every method {
    @benches.size == old @benches.size
      and every i, was in old @benches { @benches[i].kit.product == was.kit.product }
  }
  // A sale is a ride that a shop has finished, and so took one bicycle.
  claim @sold == @benches.sum(bench => if bench.kit.product == :ride { bench.made } else { 0 })
  claim if @last_sale is some(sale) { sale.part == :ride and @sold > 0 } else { @sold == 0 }
  // No part is lost or doubled. None is gone from a new floor, and only these two methods scrap
  // any.
  claim every method except [remove_belt, remove_card] { has_lost_just([], self, old self) }

// How many parts of a kind the benches have made that aren't in a kit, in a bin or sold.
spec fn gone(factory: Factory, kind: Part) -> Int {
  factory.benches.sum(bench => handed_on(bench, kind))
    - factory.belts.sum(belt => cargo(belt, kind))
    - factory.sold * amount_in_one(:ride, kind)
}

spec fn has_lost_just(scrap: [Piece], after: Factory, before: Factory) -> Bool {
  every kind: Part {
    gone(after, kind) == gone(before, kind) + amount_in(scrap, kind)
  }
}

spec fn fits(belt: Belt, benches: [Bench]) -> Bool {
  belt.from < benches.size
    and belt.to < benches.size
    and belt.part == benches[belt.from].product()
    and recipe(benches[belt.to].product()).has(belt.part)
}

pub spec fn joins(belt: Belt, from: Int, to: Int) -> Bool { belt.from == from and belt.to == to }

// Whether both lists have the same belts in the same order, each with as many cards.
pub spec fn are_same_loops(a: [Belt], b: [Belt]) -> Bool {
  a.size == b.size and every i in 0..a.size { is_same_loop(a[i], b[i]) }
}

pub fn Factory.new(products: [Part]) -> Factory {
  claim result.benches.map(bench => bench.kit.product) == products
  claim result.belts.is_empty() and result.riders == 0 and result.sold == 0
  claim every kind: Part { gone(result, kind) == 0 }

  Factory { benches: products.map(product => Bench(product)) }
}

// ## Questions

// Whether a bench holds a card. At the shop, a waiting rider does the job of one.
pub fn Factory.is_asked(self, bench: Size) -> Bool {
  require bench < @benches.size
  claim result == holds_card(self, bench)

  if @benches[bench].is_shop() { return @riders > 0 }
  @belts.any(belt => belt.from == bench and belt.is_asking())
}

// The first belt that has delivered something which a bench's kit is missing.
pub fn Factory.supply_for(self, bench: Size) -> Size? {
  require bench < @benches.size

  missing = @benches[bench].kit.missing
  @belts.find_where(belt => belt.to == bench and belt.has_delivery() and missing.has(belt.part))
}

pub fn Factory.can_work(self, bench: Size) -> Bool {
  require bench < @benches.size
  claim result == is_ready(self, bench)

  not @benches[bench].is_paused
    and @is_asked(bench)
    and (@benches[bench].kit.missing.is_empty() or @supply_for(bench) is not none)
}

// The belt whose open bin a bench is filling.
pub fn Factory.order_for(self, bench: Size) -> Size? {
  @belts.find_where(belt => belt.from == bench and belt.filling is not none)
}

pub fn Factory.belt_between(self, from: Size, to: Size) -> Size? {
  claim every i, belt in @belts { (result == i) == joins(belt, from, to) }
  claim if result is some(i) { i < @belts.size }

  @belts.find_where(belt => belt.from == from and belt.to == to)
}

pub fn Factory.can_supply(self, from: Size, to: Size) -> Bool {
  claim result == can_join(self, from, to)

  from < @benches.size
    and to < @benches.size
    and recipe(@benches[to].product()).has(@benches[from].product())
}

// Whether the second bench has a use for what the first makes.
pub spec fn can_join(factory: Factory, from: Size, to: Size) -> Bool {
  factory.benches.get(from) is some(supplier)
    and factory.benches.get(to) is some(customer)
    and any part in recipe(customer.kit.product) { part == supplier.kit.product }
}

// ## Time

pub fn Factory.tick(edit self) {
  // Time neither adds a card to a loop nor takes one away.
  claim are_same_loops(@belts, old @belts)

  // Nor does it pause a bench or resume one.
  claim every i, was in old @benches { @benches[i].is_paused == was.is_paused }

  // Every bin and card that's on its way gets nearer.
  claim every i, belt in old @belts { has_moved_on(@belts[i], belt) }

  // A bench that's paused, has no card or has nothing to pick up does nothing at all.
  claim every bench in 0..@benches.size {
    is_ready(old self, bench) or identical(@benches[bench], (old @benches)[bench])
  }

  // Any other bench does a tick's work, unless it's a shop and another has just served the last
  // rider.
  claim every bench in 0..@benches.size {
    if is_ready(old self, bench) and not (@riders == 0 and is_later_shop(old @benches, bench)) {
      has_worked(@benches[bench], (old @benches)[bench])
    }
  }

  // Nothing is built without a card, and nothing is sold without a rider.
  claim every bench in 0..@benches.size {
    if @benches[bench].made != (old @benches)[bench].made { holds_card(old self, bench) }
  }

  claim @sold + @riders == old @sold + old @riders

  // A floor with one shop makes at most one sale in a tick.
  claim old @sold <= @sold
  claim @sold <= old @sold + 1
    or any bench in 0..@benches.size { is_later_shop(old @benches, bench) }

  // Parts go from bench to bench only by bins.
  claim every i in 0..@belts.size { are_bins_explained(self, old self, i) }
  claim every bench in 0..@benches.size { has_only_deliveries(@benches[bench], old self, bench) }

  for bench in 0..@benches.size {
    // No bench gives work to a later one within a tick, so one that was idle at its start stays
    // idle. Nor does it take any away, apart from a rider.
    invariant @riders <= old @riders and gives_no_work(@belts, old @belts)
    invariant @riders == old @riders or has_shop_before(old @benches, bench)
    invariant @benches.size == old @benches.size
      and every later in bench..@benches.size { identical(@benches[later], (old @benches)[later]) }
    invariant every i in 0..@belts.size { is_handled_by(0, bench, self, old self, i) }

    if @can_work(bench) { @work(bench) }
  }

  for edit belt in @belts { belt.run() }
}

fn Factory.work(edit self, bench: Size) {
  proved require is_ready(self, bench)
  claim has_worked(@benches[bench], (old @benches)[bench])
  claim has_only_deliveries(@benches[bench], old self, bench)
  claim gives_no_work(@belts, old @belts)
  claim every i in 0..@belts.size { is_handled_by(bench, bench + 1, self, old self, i) }
  claim @riders <= old @riders and @sold + @riders == old @sold + old @riders
  claim @riders == old @riders
    or @riders == old @riders - 1 and @benches[bench].kit.product == :ride
  claim every other in 0..@benches.size {
    other == bench or identical(@benches[other], (old @benches)[other])
  }

  if not @benches[bench].is_shop() and @order_for(bench) is none { @take_order(bench) }
  if not @benches[bench].toil() { return }
  if @supply_for(bench) is some(belt) {
    @benches[bench].fit(@belts[belt].take_piece())
  } else if @order_for(bench) is some(belt) {
    @belts[belt].put(@benches[bench].finish())
  } else {
    @last_sale = @benches[bench].finish()
    @riders -= 1
    @sold += 1
  }
}

// Opens a bin for the card that has waited longest, so that no customer is starved.
fn Factory.take_order(edit self, bench: Size) {
  proved require @order_for(bench) is none
  proved require any belt in @belts { belt.from == bench and belt.free > 0 }
  claim any i, belt in old @belts {
    belt.from == bench and @belts[i].filling is not none and every rival in old @belts {
      if rival.from == bench and rival.free > 0 { rival.waited <= belt.waited }
    }
  }

  var chosen: Size? = none
  for i, belt in @belts {
    invariant if chosen is some(best) {
      best < i and @belts[best].from == bench and @belts[best].free > 0
    }

    invariant every rival in @belts[..i] {
      if rival.from == bench and rival.free > 0 {
        chosen is some(best) and rival.waited <= @belts[best].waited
      }
    }

    if belt.from != bench or belt.free == 0 { continue }
    if chosen is some(best) and @belts[best].waited >= belt.waited { continue }
    chosen = i
  }

  @belts[chosen else never].open_bin()
}

// Returns false if the queue is full, and the rider goes away.
pub fn Factory.admit_rider(edit self) -> Bool {
  claim has_only_new_riders(self, old self)
  claim result == (old @riders < longest_queue) and @riders == old @riders + Int(result)

  if @riders >= longest_queue { return false }
  @riders += 1
  true
}

pub spec fn has_only_new_riders(after: Factory, before: Factory) -> Bool {
  identical(after, Factory { ..before, riders: after.riders }) and after.riders >= before.riders
}

// ## What the user can change

pub fn Factory.set_paused(edit self, bench: Size, is_paused: Bool) {
  require bench < @benches.size
  claim identical(self, Factory { ..old self, benches: @benches })
  claim @benches[bench].is_paused == is_paused

  // Its kit and its work so far are kept, and no other bench changes.
  claim every i, was in old @benches {
    if i == bench { is_same_work(@benches[i], was) } else { identical(@benches[i], was) }
  }

  @benches[bench].is_paused = is_paused
}

// Lays a new belt at the end of the list. If the two benches have one already, it keeps its cards
// and takes the new length.
pub fn Factory.lay_belt(edit self, from: Size, to: Size, length: Length) {
  require @can_supply(from, to)
  spec is_new = every belt in old @belts { not joins(belt, from, to) }
  claim identical(self, Factory { ..old self, belts: @belts })
  claim @belts.size == old @belts.size + Int(is_new)

  // A new belt joins just those two benches, and has nothing on it but its first cards.
  claim if is_new {
    @belts.last() is some(laid)
      and joins(laid, from, to)
      and laid.length == length
      and laid.free == laid.issued == first_cards
  }

  claim every i, was in old @belts {
    if joins(was, from, to) {
      is_stretched(@belts[i], was) and @belts[i].length == length
    } else {
      identical(@belts[i], was)
    }
  }

  if @belt_between(from, to) is some(belt) {
    @belts[belt].stretch(length)
    return
  }

  var belt = Belt(from, to, @benches[from].product(), length)
  for _ in 0..first_cards { belt.add_card() }
  @belts.push(belt)
}

// Returns the pieces that were on it.
pub fn Factory.remove_belt(edit self, belt: Size) -> List<Piece> {
  require belt < @belts.size
  claim identical(self, Factory { ..old self, belts: @belts })
  claim identical(@belts, (old @belts)[..belt] + (old @belts)[belt + 1..])
  claim has_lost_just(result, self, old self)

  @belts.remove(belt).stock()
}

pub fn Factory.add_card(edit self, belt: Size) {
  require belt < @belts.size
  claim has_one_more_card(@belts[belt], (old @belts)[belt])
  claim only_changes(self, old self, belt)

  @belts[belt].add_card()
}

// Returns the pieces of any bin that had to go with the card.
pub fn Factory.remove_card(edit self, belt: Size) -> List<Piece> {
  require belt < @belts.size
  claim @belts[belt].issued == max((old @belts)[belt].issued - 1, 0)
  claim gives_up_least(@belts[belt], (old @belts)[belt], result)
  claim only_changes(self, old self, belt)
  claim has_lost_just(result, self, old self)

  @belts[belt].remove_card()
}

// Whether all that has changed is one belt, which is as long as it was and joins the same benches.
pub spec fn only_changes(after: Factory, before: Factory, changed: Int) -> Bool {
  identical(after, Factory { ..before, belts: after.belts })
    and after.belts.size == before.belts.size
    and every i, was in before.belts {
      if i == changed {
        joins(after.belts[i], was.from, was.to) and after.belts[i].length == was.length
      } else {
        identical(after.belts[i], was)
      }
    }
}

// ## What a tick promises

// These say what `is_asked` and `can_work` should, without relying on them.
pub spec fn holds_card(factory: Factory, bench: Size) -> Bool {
  if bench >= factory.benches.size { return false }
  if factory.benches[bench].kit.product == :ride { return factory.riders > 0 }
  any belt in factory.belts {
    belt.from == bench and (belt.free > 0 or belt.filling is not none)
  }
}

pub spec fn is_ready(factory: Factory, bench: Size) -> Bool {
  if not holds_card(factory, bench) or factory.benches[bench].is_paused { return false }
  missing = factory.benches[bench].kit.missing
  missing.is_empty() or any belt in factory.belts {
    belt.to == bench and missing.has(belt.part) and belt.bins.size > 0 and belt.bins[0].to_go == 0
  }
}

pub spec fn is_later_shop(benches: [Bench], bench: Size) -> Bool {
  benches[bench].kit.product == :ride and has_shop_before(benches, bench)
}

spec fn has_shop_before(benches: [Bench], end: Int) -> Bool {
  any i, bench in benches { i < end and bench.kit.product == :ride }
}

// A belt gains a bin only when its supplier has counted a piece as made, and loses one only to a
// customer that was ready and lacked its part.
pub spec fn are_bins_explained(after: Factory, before: Factory, i: Size) -> Bool {
  (now, was) = (after.belts[i], before.belts[i])
  (now.bins.size <= was.bins.size or has_made_one(after, before, was.from))
    and (now.bins.size >= was.bins.size or could_pick_from(before, was))
}

spec fn has_made_one(after: Factory, before: Factory, bench: Size) -> Bool {
  after.benches[bench].made == before.benches[bench].made + 1
}

spec fn could_pick_from(factory: Factory, belt: Belt) -> Bool {
  is_ready(factory, belt.to) and factory.benches[belt.to].kit.missing.has(belt.part)
}

// Unless a bench has finished a whole kit, it lacks what it lacked before, apart from something
// that a belt had delivered to it.
pub spec fn has_only_deliveries(now: Bench, before: Factory, bench: Size) -> Bool {
  was = before.benches[bench]
  if now.made != was.made { return was.kit.missing.is_empty() }
  every part: Part {
    now.kit.missing.has(part) == was.kit.missing.has(part)
      or was.kit.missing.has(part) and any belt in before.belts {
        belt.to == bench and belt.part == part and belt.has_delivery()
      }
  }
}

// Whether the belts have changed in no way that hands any bench a new card or a new delivery.
spec fn gives_no_work(after: [Belt], before: [Belt]) -> Bool {
  are_same_loops(after, before) and every i in 0..after.size {
    (before[i].is_asking() or not after[i].is_asking())
      and (before[i].has_delivery() or not after[i].has_delivery())
  }
}

// What may have become of a belt while the benches `first..end` worked. Each bench changes only its
// own end of it.
spec fn is_handled_by(first: Int, end: Int, after: Factory, before: Factory, i: Size) -> Bool {
  (now, was) = (after.belts[i], before.belts[i])
  is_emptied = now.returning.size != was.returning.size
  is_sent = now.bins.size + now.returning.size != was.bins.size + was.returning.size
  is_handled(now, was)
    and (if is_sent {
      first <= was.from < end and has_made_one(after, before, was.from)
    })
    and (if is_emptied { first <= was.to < end and could_pick_from(before, was) })
    and (first <= was.from < end or now.is_asking() == was.is_asking())
    and (first <= was.to < end or now.has_delivery() == was.has_delivery())
}
