// A record of how the floor has done over the last five minutes.
import ../rules/factory { Factory }

const ticks_per_minute = 3600
const samples_per_minute = 12
const minutes_kept = 5
pub const most_samples = minutes_kept * samples_per_minute + 1

// `sales` are those of the minute before, and `stock` is the pieces that are in bins.
pub data Sample { sales: Int, stock: Int, cards: Int }

// The oldest sample and the oldest sale are first.
pub type History {
  pub readonly samples: List<Sample> = [],
  sale_ticks: List<Int> = [],
  sold: Int = 0,
  ticks: Int = 0,
}

pub fn History.new() -> History { History {} }

// Call this after each of the factory's ticks.
pub fn History.observe(edit self, factory: Factory) {
  @ticks += 1
  for _ in @sold..factory.sold { @sale_ticks.push(@ticks) }
  @sold = factory.sold
  if @ticks % (ticks_per_minute / samples_per_minute) != 0 { return }

  @samples.push(@sample(factory))
  if @samples.size > most_samples { _ = @samples.remove(0) }
  oldest = @ticks - minutes_kept * ticks_per_minute
  @sale_ticks.retain(tick => tick > oldest)
}

pub fn History.sample(self, factory: Factory) -> Sample {
  Sample {
    sales: @sold_in(1),
    stock: factory.belts.sum(belt => belt.stock().size),
    cards: factory.belts.sum(belt => Int(belt.issued)),
  }
}

// The samples that span these last minutes, or as much of them as has passed.
pub fn History.recent(self, minutes: Int) -> [Sample] {
  @samples[max(@samples.size - 1 - minutes * samples_per_minute, 0)..]
}

pub fn History.sold_in(self, minutes: Int) -> Int {
  @sale_ticks.count(tick => tick > @ticks - minutes * ticks_per_minute)
}

pub fn History.ticks_since_sale(self) -> Int { @ticks - (@sale_ticks.last() else 0) }
