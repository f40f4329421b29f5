// Tells what a study has found.
import ../floor/plan { Station }
import ../rules/factory { Factory }
import ../study/shares { Shares, share_of_short, shares_of }
import ../study/tally { Tally }
import ../study/trail { Step, Trail }

// This stands for a figure that has nothing to go on.
pub const dash = "–"

pub fn title_of(bench: Size) -> Text {
  station = Station.all[bench]
  if station == :shop { "the Shop" } else { station.label }
}

// The same, to begin a sentence.
fn subject_of(bench: Size) -> Text {
  if bench == Int(Station.shop) { "The Shop" } else { title_of(bench) }
}

pub fn percent_in_words(percent: Int?) -> Text { percent.map(known => "{known}%") else dash }

// These are in the order of a bar.
pub fn shares_in_words(station: Station, shares: Shares?) -> List<Text> {
  [
    "At work {percent_in_words(shares?.working)}",
    "Short {percent_in_words(shares?.short)}",
    "No {if station == :shop { "rider" } else { "card" }} {percent_in_words(shares?.unasked)}",
    "Paused {percent_in_words(shares?.paused)}",
  ]
}

// A sentence for each step, and one for the ending.
pub fn trail_in_words(factory: Factory, tally: Tally, trail: Trail) -> List<Text> {
  trail.steps.map(step => step_in_words(tally, step)) + [ending_in_words(factory, tally, trail)]
}

fn step_in_words(tally: Tally, step: Step) -> Text {
  times = tally.times[step.bench]
  share = percent_in_words(share_of_short(times, times.short_of[Int(step.part)]))
  "{subject_of(step.bench)} was short of {step.part.plural} {share} of the time."
}

fn ending_in_words(factory: Factory, tally: Tally, trail: Trail) -> Text {
  (bench, times) = (subject_of(trail.end), tally.times[trail.end])
  working = percent_in_words(shares_of(times)?.working)
  match trail.ending {
    :paused => "{bench} is paused."
    :bottleneck => "{bench} is a bottleneck: it was at work {working} of the time."
    :keeps_up =>
      "{bench} keeps up: it was seldom or never short, and at work {working} of the time."
    :no_belt => {
      part = trail.steps.last()?.part else panic("a step names the part")
      "No belt brings {part.plural} to {title_of(trail.end)}."
    }
    :slow_loop => {
      index = trail.steps.last()?.belt else panic("a step names the loop")
      ends = "from {title_of(factory.belts[index].from)} to {title_of(trail.end)}"
      share = percent_in_words(share_of_short(times, tally.held_back[index]))
      "The loop {ends} held it back {share} of the time, and needs more cards or a shorter belt."
    }
  }
}
