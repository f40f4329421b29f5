// A study's counts as whole percents.
import ./tally { Times }

pub data Shares { working: Int, short: Int, unasked: Int, paused: Int }

// It's none for an empty study.
pub fn shares_of(times: Times) -> Shares? {
  require times.working >= 0 and times.short >= 0 and times.unasked >= 0 and times.paused >= 0
  spec ticks_in_all = times.working + times.short + times.unasked + times.paused
  claim (result is none) == (ticks_in_all == 0)
  claim if result is some(shares) {
    shares.working + shares.short + shares.unasked + shares.paused == 100
      and is_near(shares.working, times.working, ticks_in_all)
      and is_near(shares.short, times.short, ticks_in_all)
      and is_near(shares.unasked, times.unasked, ticks_in_all)
      and is_near(shares.paused, times.paused, ticks_in_all)
  }

  whole = times.working + times.short + times.unasked + times.paused
  if whole == 0 { return none }

  percents = percents_of([times.working, times.short, times.unasked, times.paused], whole)
  Shares { working: percents[0], short: percents[1], unasked: percents[2], paused: percents[3] }
}

// Each is rounded down, and the points that are left over go to those that lost most by that.
fn percents_of(counts: [Int], whole: Int) -> List<Int> {
  proved require counts.size == 4 and every ticks in counts { ticks >= 0 }
  proved require whole == counts[0] + counts[1] + counts[2] + counts[3] > 0
  claim result.size == 4 and result[0] + result[1] + result[2] + result[3] == 100
  claim every i in 0..4 { is_near(result[i], counts[i], whole) }

  floors = counts.map(ticks => ticks * 100 / whole)
  losses = counts.map(ticks => ticks * 100 % whole)
  spare = 100 - floors.sum()
  prove every i in 0..4 {
    floors[i] * whole + losses[i] == counts[i] * 100 and 0 <= losses[i] < whole
  }

  prove spare * whole == losses[0] + losses[1] + losses[2] + losses[3]
  prove 0 <= spare <= 3
  prove every i in 0..4 { losses[i] > 0 or place_of(i, losses) >= spare }
  List.filled_by(4, i => if place_of(i, losses) < spare { floors[i] + 1 } else { floors[i] })
}

// How many of the losses come before one of them, when the largest is first.
fn place_of(i: Size, losses: [Int]) -> Int {
  proved require i < losses.size == 4

  [0, 1, 2, 3].count(other => (losses[other], i) > (losses[i], other))
}

// Whether a percent is less than a point out, so that none of the time is 0 and all of it is 100.
spec fn is_near(percent: Int, ticks: Int, whole: Int) -> Bool {
  (percent - 1) * whole < ticks * 100 < (percent + 1) * whole
}

// The share of the study that some of a bench's short ticks make up. It's rounded to agree with the
// bench's share for them all, which may be shown beside it.
pub fn share_of_short(times: Times, ticks: Int) -> Int? {
  all = try shares_of(times)?.short
  if ticks == times.short { return all }
  whole = times.working + times.short + times.unasked + times.paused
  min((ticks * 200 + whole) / (2 * whole), all)
}
