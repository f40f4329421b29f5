// A record of how the floor has done over the last five minutes.
import ../rules/factory { Factory }
import ./clock { ticks_per_minute }

const samples_per_minute = 12
const minutes_kept = 5
pub const most_samples = minutes_kept * samples_per_minute + 1

// `sales` are those of the minute before, and `stock` is the pieces that are in bins.
pub data Sample { sales: Int, stock: Int, cards: Int }

// The oldest sample and the oldest sale are first.
pub type History {
  pub readonly samples: List<Sample> = [],
  sale_ticks: List<Int> = [],
  last_tick_with_cards: Map<Int, Int> = Map(),  // For each number of cards that the floor has had.
  sold: Int = 0,
  ticks: Int = 0,
}

pub fn History.new() -> History { History {} }

// Call this after each of the factory's ticks.
pub fn History.observe(edit self, factory: Factory) {
  @ticks += 1
  for _ in @sold..factory.sold { @sale_ticks.push(@ticks) }
  @sold = factory.sold
  @last_tick_with_cards[cards_on(factory)] = @ticks
  if @ticks % (ticks_per_minute / samples_per_minute) != 0 { return }

  @samples.push(@sample(factory))
  if @samples.size > most_samples { _ = @samples.remove(0) }
  oldest = @ticks - minutes_kept * ticks_per_minute
  @sale_ticks.retain(tick => tick > oldest)
}

pub fn History.sample(self, factory: Factory) -> Sample {
  Sample {
    sales: @sold_in(1),
    stock: factory.belts.sum(belt => belt.stock().size),
    cards: cards_on(factory),
  }
}

fn cards_on(factory: Factory) -> Int { factory.belts.sum(belt => Int(belt.issued)) }

// The most cards that the floor has now, or has had in any tick of these last minutes.
pub fn History.most_cards_in(self, minutes: Int, factory: Factory) -> Int {
  var most = cards_on(factory)
  for cards, tick in @last_tick_with_cards {
    if tick > @ticks - minutes * ticks_per_minute { most = max(most, cards) }
  }

  most
}

pub fn History.sold_in(self, minutes: Int) -> Int {
  @sale_ticks.count(tick => tick > @ticks - minutes * ticks_per_minute)
}

pub fn History.ticks_since_sale(self) -> Int { @ticks - (@sale_ticks.last() else 0) }
