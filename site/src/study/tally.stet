// The counts of a time study: how each bench and loop spent the last two minutes.
import ../floor/clock { ticks_per_minute }
import ../rules/belt { Belt }
import ../rules/factory { Factory }
import ../rules/lamp { Lamp, holds_back, lamp_of, true_lamp }
import ../rules/part { Part, recipe }

pub const most_ticks = 2 * ticks_per_minute

// What was seen in one tick. `stock` is the pieces in bins, and `wait` is that of the rider who was
// served, if one was.
pub data Reading { lamps: List<Lamp>, is_holding_back: List<Bool>, stock: Int, wait: Size? }

// The ticks for which one bench showed each lamp. `short_of` divides `short` among the parts.
pub data Times {
  working: Int = 0,
  short: Int = 0,
  unasked: Int = 0,
  paused: Int = 0,
  short_of: List<Int> = Part.all.map(_ => 0),
} where short_of.size == Part.all.size

// The oldest reading is first, and the fields after them are their running totals. `products` and
// `times` have an item for each bench, and `held_back` for each belt.
pub type Tally {
  pub readonly products: List<Part>,
  pub readonly readings: Deque<Reading> = Deque(),
  pub readonly times: List<Times>,
  pub readonly held_back: List<Int>,
  pub readonly stock: Int = 0,
  pub readonly sales: Int = 0,
  pub readonly waited: Int = 0,
}
  claim @readings.size <= most_ticks and @times.size == @products.size
  claim every reading in seen(self) { fits(reading, @products, @held_back.size) }
  // The totals are never out of step with the readings.
  claim every bench, times in @times { are_times_of(times, seen(self), bench) }
  claim every belt, held in @held_back { held == seen(self).count(it => it.is_holding_back[belt]) }
  claim @stock == seen(self).sum(it => it.stock)
  claim @sales == seen(self).count(it => it.wait is not none)
  claim @waited == seen(self).sum(it => it.wait else 0)
  // Each tick is counted just once for each bench, and a short one for just one part of its recipe.
  claim every times in @times {
    times.working + times.short + times.unasked + times.paused == @readings.size
      and times.short == times.short_of.sum()
  }
  claim every bench, times in @times {
    every part: Part {
      times.short_of[Int(part)] == 0 or recipe(@products[bench]).has(part)
    }
  }

pub spec fn seen(tally: Tally) -> [Reading] { tally.readings.into_list() }

spec fn fits(reading: Reading, products: [Part], belts: Int) -> Bool {
  reading.lamps.size == products.size
    and reading.is_holding_back.size == belts
    and every bench, lamp in reading.lamps {
      if lamp is :short(part) { recipe(products[bench]).has(part) }
    }
}

spec fn are_times_of(times: Times, readings: [Reading], bench: Int) -> Bool {
  times.working == readings.count(it => it.lamps[bench] == :working)
    and times.short == readings.count(it => it.lamps[bench] is :short(_))
    and times.unasked == readings.count(it => it.lamps[bench] == :unasked)
    and times.paused == readings.count(it => it.lamps[bench] == :paused)
    and every part: Part {
      times.short_of[Int(part)] == readings.count(it => it.lamps[bench] == :short(part))
    }
}

pub fn Tally.new(factory: Factory) -> Tally {
  claim result.ticks() == 0 and result.is_for(factory)

  Tally {
    products: factory.benches.map(bench => bench.product()),
    times: factory.benches.map(_ => Times {}),
    held_back: factory.belts.map(_ => 0),
  }
}

pub fn Tally.ticks(self) -> Size { @readings.size }

pub fn Tally.is_for(self, factory: Factory) -> Bool {
  @products == factory.benches.map(bench => bench.product())
    and @held_back.size == factory.belts.size
}

// Counts one more tick, and forgets the one that's now two minutes old.
pub fn Tally.count(edit self, factory: Factory, wait: Size?) {
  require @is_for(factory)
  claim has_counted(self, old self, factory, wait)

  if @readings.size == most_ticks { @forget_oldest() }
  @remember(reading_of(factory, wait))
}

// Whether a tally has gained a true reading of the floor, and kept the rest of its two minutes.
pub spec fn has_counted(after: Tally, before: Tally, factory: Factory, wait: Size?) -> Bool {
  kept = seen(before)[max(seen(before).size - (most_ticks - 1), 0)..]
  seen(after).last() is some(reading)
    and seen(after) == kept + [reading]
    and is_true_of(reading, factory)
    and reading.wait == wait
}

spec fn is_true_of(reading: Reading, factory: Factory) -> Bool {
  (every bench in 0..factory.benches.size { reading.lamps[bench] == true_lamp(factory, bench) })
    and every i, belt in factory.belts {
      reading.is_holding_back[i]
        == (true_lamp(factory, belt.to) == :short(belt.part)
          and belt.free == 0
          and belt.filling is none)
    }
}

fn reading_of(factory: Factory, wait: Size?) -> Reading {
  lamps = List.filled_by(factory.benches.size, bench => lamp_of(factory, bench))
  is_holding_back = factory.belts.map(belt => holds_back(belt, lamps[belt.to]))
  Reading { lamps, is_holding_back, stock: factory.belts.sum(pieces_on), wait }
}

// `Belt.stock` would copy the pieces, which is too slow to do in every tick.
fn pieces_on(belt: Belt) -> Int {
  (belt.filling?.size else 0) + belt.bins.sum(bin => bin.pieces.size)
}

fn Tally.remember(edit self, take reading: Reading) {
  proved require @readings.size < most_ticks and fits(reading, @products, @held_back.size)
  claim seen(self) == seen(old self) + [old reading]

  add_lamps(edit @times, reading.lamps, 1)
  for belt, edit held in @held_back { held += Int(reading.is_holding_back[belt]) }
  @stock += reading.stock
  @sales += Int(reading.wait is not none)
  @waited += reading.wait else 0
  @readings.push_back(reading)
}

fn Tally.forget_oldest(edit self) {
  proved require @readings.size > 0
  claim seen(self) == seen(old self)[1..]

  spec (all_seen, all_times) = (seen(self), @times)
  reading = @readings.pop_front() else never
  add_lamps(edit @times, reading.lamps, -1)
  prove every bench, times in @times { are_times_of(times, all_seen[1..], bench) } by {
    counts_the_rest(times, all_times[bench], all_seen, bench)
  }

  for belt, edit held in @held_back { held -= Int(reading.is_holding_back[belt]) }
  @stock -= reading.stock
  @sales -= Int(reading.wait is not none)
  @waited -= reading.wait else 0
}

proof fn counts_the_rest(after: Times, before: Times, readings: [Reading], bench: Int) {
  require every reading in readings { 0 <= bench < reading.lamps.size }
  require readings.size > 0 and are_times_of(before, readings, bench)
  require has_added(after, before, readings[0].lamps[bench], -1)
  claim are_times_of(after, readings[1..], bench)
}

fn add_lamps(edit all: [Times], lamps: [Lamp], ticks: Int) {
  claim every bench, was in old all { has_added(all[bench], was, lamps[bench], ticks) }

  for bench, edit times in all { times.add(lamps[bench], ticks) }
}

spec fn has_added(after: Times, before: Times, lamp: Lamp, ticks: Int) -> Bool {
  after.working == before.working + (if lamp == :working { ticks } else { 0 })
    and after.short == before.short + (if lamp is :short(_) { ticks } else { 0 })
    and after.unasked == before.unasked + (if lamp == :unasked { ticks } else { 0 })
    and after.paused == before.paused + (if lamp == :paused { ticks } else { 0 })
    and after.short_of.sum() - after.short == before.short_of.sum() - before.short
    and every part: Part {
      after.short_of[Int(part)]
        == before.short_of[Int(part)] + (if lamp == :short(part) { ticks } else { 0 })
    }
}

fn Times.add(edit self, lamp: Lamp, ticks: Int) {
  claim has_added(self, old self, lamp, ticks)

  match lamp {
    :working => @working += ticks
    :short(part) => {
      @short += ticks
      @short_of[Int(part)] += ticks
    }
    :unasked => @unasked += ticks
    :paused => @paused += ticks
  }
}
