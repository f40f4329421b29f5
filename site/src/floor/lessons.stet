// Five things for a learner to try, and how to tell that each has been done.
import ../rules/chain { Chain, trace }
import ../rules/part { Part }
import ./fault { Fault }
import ./plan { Station }
import ./world { World }

const lean_cards = 42
const lean_sales = 18
const rush_sales = 32

pub table Lesson | title: Str {
  shortage       | "One missing piece"
  pull           | "Nothing without a card"
  fault          | "Find the fault"
  lean           | "Run lean"
  rush           | "Rush hour"
}

pub fn Lesson.task(self) -> Text {
  match self {
    :shortage =>
      "Touch Screws, and pause it. Let the riders queue (Fast helps), and then touch the Shop."
    :pull => "While bicycles are selling and no bench is paused, slide the riders down to 0. When every lamp is blue, touch a bench."
    :fault => "Have one loop's cards taken away while you aren't looking. Trace the stoppage, and give that belt a card. Tick “One why at a time” to guess each link before you see it."
    :lean => "Sell {lean_sales} bicycles in two minutes, with no more than {lean_cards} cards on the floor. Which loops can spare some? Time study shows how long each holds its customer back."
    :rush => "Call more riders, and sell {rush_sales} bicycles in two minutes. You'll have to draw belts for the spare wheel bench. Then follow the trail under Time study to what slows the line."
  }
}

pub table moral(lesson: Lesson) -> Str {
  :shortage => "The cheapest part stops the line as surely as the dearest."
  :pull     => "Each card fills one bin, and no more. The cards set a limit on stock, and only a sale sets them moving."
  :fault    => "Most idle benches aren't the problem. Keep asking why until you reach the one that is."
  :lean     => "A loop needs just enough cards to cover its round trip. Any more only hold stock."
  :rush     => "Only help for the slowest bench sells more. After that, something else is the slowest."
}

// `chain` is the one that the learner is looking at.
pub fn Lesson.is_done(self, world: World, chain: Chain?, fault: Fault?) -> Bool {
  match self {
    :shortage => chain is some(shown)
      and shown.cause == :paused
      and Station.all[shown.end].product == :screw
      and shown.links.first()?.bench == Int(Station.shop)
    :pull => chain is not none
      and world.street.demand == 0
      and is_at_rest(world)
      and lacks_only_riders(world)
    :fault => fault is some(hidden) and hidden.is_mended
    :lean => world.history.sold_in(2) >= lean_sales and most_cards_lately(world) <= lean_cards
    :rush => world.history.sold_in(2) >= rush_sales
  }
}

// The line under a lesson's task, if it has one: the third's hint once its belt has a card, and the
// figures so far for the last two.
pub fn Lesson.progress(self, world: World, fault: Fault?) -> Text? {
  sold = world.history.sold_in(2)
  match self {
    :fault if fault is some(hidden) and hidden.has_a_card(world) =>
      "That belt has a card again. Let time run, and if nothing sells, touch the Shop."
    :lean => "Last two minutes: {sold} sold, with up to {most_cards_lately(world)} cards."
    :rush => "Last two minutes: {sold} sold."
    else => none
  }
}

// Whether every lamp is blue, and no card is on its way back.
fn is_at_rest(world: World) -> Bool {
  Station.all.all(station => not world.factory.is_asked(Int(station)))
    and world.factory.benches.all(bench => not bench.is_paused)
    and world.factory.belts.all(belt => belt.returning.is_empty())
}

// A floor with no cards is at rest too. On one that's full, every part waits for a rider.
fn lacks_only_riders(world: World) -> Bool {
  waiting = Station.all.filter(station => trace(world.factory, Int(station)).cause == :no_riders)
  Part.all.all(part => waiting.any(station => station.product == part))
}

fn most_cards_lately(world: World) -> Int { world.history.most_cards_in(2, world.factory) }
