// Tells a chain of shortages in the words of the old proverb.
import ../floor/plan { Station }
import ../floor/stroke { Mistake }
import ../rules/chain { Chain, Link }
import ../rules/factory { Factory }

fn product_name(station: Station) -> Text {
  match station {
    :shop => "rider"
    :spare_screws | :spare_wheels => "spare {station.product.name}"
    else => station.product.name
  }
}

pub fn bench_name(bench: Size) -> Text {
  station = Station.all[bench]
  if station == :shop { "the shop" } else { "the {product_name(station)} bench" }
}

pub fn link_in_words(link: Link) -> Text {
  wanted = if link.want is :piece(part) { part.name } else { "card" }
  "For want of a {wanted}, the {product_name(Station.all[link.bench])} waits."
}

pub fn cause_in_words(factory: Factory, chain: Chain) -> Text {
  link = chain.links.last() else return match chain.cause {
    :paused => "It's paused. Touch a bench that has run dry, to see how far that reaches."
    :no_riders => "It's waiting for a rider."
    else => "It's at work, and wants for nothing."
  }

  "And all because {reason(factory, chain, link)}."
}

fn reason(factory: Factory, chain: Chain, last: Link) -> Text {
  bench = bench_name(chain.end)
  index = last.belt else return match last.want {
    :piece(part) => "no belt brings {part.plural} to {bench}"
    :card => "no belt leaves {bench}"
  }

  belt = factory.belts[index]
  match chain.cause {
    :paused => "{bench} is paused"
    :busy => "{bench} is still at work"
    :no_riders => "no rider is at the shop"
    :no_cards => "the belt from {bench_name(belt.from)} to {bench_name(belt.to)} has no cards"
    :bin_on_its_way => "a bin of {belt.part.plural} is still on its way to {bench_name(belt.to)}"
    :card_on_its_way => "a card is still on its way back to {bench_name(belt.from)}"
    :no_belt => panic("the link has a belt")
  }
}

pub fn mistake_in_words(from: Station, mistake: Mistake) -> Text {
  match mistake {
    :ends_nowhere => "A belt has to end on another bench."
    :no_use(_) if from == :shop => "The shop takes only bicycles."
    :no_use(to) => "There's no use for {from.product.plural} at {bench_name(Int(to))}."
  }
}
