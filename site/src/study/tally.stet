// The counts of a time study: how each bench and loop spent the last two minutes.
import ../rules/belt { Belt }
import ../rules/factory { Factory }
import ../rules/lamp { Lamp, holds_back, lamp_of }
import ../rules/part { Part }

pub const most_ticks = 7200

// What was seen in one tick. `stock` is the pieces in bins, and `wait` is that of the rider who was
// served, if one was.
pub data Reading { lamps: List<Lamp>, is_holding_back: List<Bool>, stock: Int, wait: Size? }

// The ticks for which one bench showed each lamp. `short_of` divides `short` among the parts.
pub data Times {
  working: Int = 0,
  short: Int = 0,
  unasked: Int = 0,
  paused: Int = 0,
  short_of: List<Int> = Part.all.map(_ => 0),
} where short_of.size == Part.all.size

// The oldest reading is first, and the other fields are running totals of them. `times` has an item
// for each bench, and `held_back` for each belt.
pub type Tally {
  pub readonly readings: Deque<Reading> = Deque(),
  pub readonly times: List<Times>,
  pub readonly held_back: List<Int>,
  pub readonly stock: Int = 0,
  pub readonly sales: Int = 0,
  pub readonly waited: Int = 0,
}

pub fn Tally.new(factory: Factory) -> Tally {
  Tally { times: factory.benches.map(_ => Times {}), held_back: factory.belts.map(_ => 0) }
}

pub fn Tally.ticks(self) -> Size { @readings.size }

pub fn Tally.is_for(self, factory: Factory) -> Bool {
  @times.size == factory.benches.size and @held_back.size == factory.belts.size
}

// Counts one more tick, and forgets the one that's now two minutes old.
pub fn Tally.count(edit self, factory: Factory, wait: Size?) {
  require @is_for(factory)

  reading = reading_of(factory, wait)
  @add(reading, 1)
  @readings.push_back(reading)
  if @readings.size > most_ticks { @add(@readings.pop_front() else never, -1) }
}

fn reading_of(factory: Factory, wait: Size?) -> Reading {
  lamps = List.filled_by(factory.benches.size, bench => lamp_of(factory, bench))
  is_holding_back = factory.belts.map(belt => holds_back(belt, lamps[belt.to]))
  Reading { lamps, is_holding_back, stock: factory.belts.sum(pieces_on), wait }
}

// `Belt.stock` would copy the pieces, which is too slow to do in every tick.
fn pieces_on(belt: Belt) -> Int {
  (belt.filling?.size else 0) + belt.bins.sum(bin => bin.pieces.size)
}

fn Tally.add(edit self, reading: Reading, ticks: Int) {
  for bench, edit times in @times { times.add(reading.lamps[bench], ticks) }
  for belt, edit held in @held_back {
    if reading.is_holding_back[belt] { held += ticks }
  }

  @stock += reading.stock * ticks
  if reading.wait is some(wait) {
    @sales += ticks
    @waited += wait * ticks
  }
}

fn Times.add(edit self, lamp: Lamp, ticks: Int) {
  match lamp {
    :working => @working += ticks
    :short(part) => {
      @short += ticks
      @short_of[Int(part)] += ticks
    }
    :unasked => @unasked += ticks
    :paused => @paused += ticks
  }
}
