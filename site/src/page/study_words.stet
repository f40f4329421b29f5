// Tells what a study has found.
import ../floor/plan { Station }
import ../study/shares { Shares }

// This stands for a figure that has nothing to go on.
pub const dash = "–"

pub fn title_of(bench: Size) -> Text {
  station = Station.all[bench]
  if station == :shop { "the Shop" } else { station.label }
}

pub fn percent_in_words(percent: Int?) -> Text { percent.map(known => "{known}%") else dash }

// These are in the order of a bar.
pub fn shares_in_words(station: Station, shares: Shares?) -> List<Text> {
  [
    "At work {percent_in_words(shares?.working)}",
    "Short {percent_in_words(shares?.short)}",
    "No {if station == :shop { "rider" } else { "card" }} {percent_in_words(shares?.unasked)}",
    "Paused {percent_in_words(shares?.paused)}",
  ]
}
