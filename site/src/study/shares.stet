// A study's counts as whole percents.
import ./tally { Times }

pub data Shares { working: Int, short: Int, unasked: Int, paused: Int }

// It's none for an empty study. Each share is rounded down, and the points that are left over go to
// those that lost most by that.
pub fn shares_of(times: Times) -> Shares? {
  counts = [times.working, times.short, times.unasked, times.paused]
  whole = counts.sum()
  if whole == 0 { return none }

  var percents = counts.map(ticks => ticks * 100 / whole)
  losers = [0, 1, 2, 3].sorted_by(i => -(counts[i] * 100 % whole))
  for i in losers[..100 - percents.sum()] { percents[i] += 1 }
  Shares { working: percents[0], short: percents[1], unasked: percents[2], paused: percents[3] }
}

// The share of the study that some of a bench's short ticks make up. It's rounded to agree with the
// bench's share for them all, which may be shown beside it.
pub fn share_of_short(times: Times, ticks: Int) -> Int? {
  all = try shares_of(times)?.short
  if ticks == times.short { return all }
  whole = times.working + times.short + times.unasked + times.paused
  min((ticks * 200 + whole) / (2 * whole), all)
}
