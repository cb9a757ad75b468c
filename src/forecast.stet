// Says how far over the limits some seasons of pruning would go, if nothing grew. It gives the same
// excess as assessing and recording each season in turn, but is quick enough for a search to use.
import ./amounts { Amount, Foliage }
import ./limits { LimitCheck, largest_total }
import ./record { Assessment, Limits, Plan, Record, RunLength, Season, first_season_of_run }
import ./tree { TreeError }

// `unpruned` has each season's assessment if nothing more is cut.
pub type Forecast { unpruned: List<Assessment>, run_length: RunLength }

// Looks at `count` seasons, starting with `first`.
pub fn Forecast.new(record: Record, first: Season, count: Size, limits: Limits) -> Forecast {
  claim if first >= record.season { succeeds or fails TreeError.too_much_foliage }
  claim if succeeds { result.season_count() == count }

  unpruned =
    List.filled_by(count, at => record.assess(Plan { season: first + at, cuts: [] }, limits))
  Forecast { unpruned, run_length: limits.run_length }
}

pub fn Forecast.season_count(self) -> Size { @unpruned.size }

// The largest excess, over both limits and all the seasons that take live foliage. The cuts take
// `lost[at]` in all before the season at `at`, so `lost` begins with 0 and ends with their total.
pub fn Forecast.largest_excess(self, lost: [Foliage]) -> Amount {
  require lost.size == @unpruned.size + 1
  claim result >= 0

  var largest: Amount = 0
  for at in 0..@unpruned.size { largest = max(largest, @excess_in(at, lost, lost[at + 1])) }
  largest
}

// The same for just the season at `at`, if the cuts have taken `lost_by_end` once it's over.
pub fn Forecast.excess_in(self, at: Size, lost: [Foliage], lost_by_end: Foliage) -> Amount {
  if lost_by_end == lost[at] { return 0 }
  run_start = first_season_of_run(at, @run_length)
  over_season = overshoot(@unpruned[at].season, lost[at], lost_by_end)
  over_run = overshoot(@unpruned[at].run, lost[run_start], lost_by_end)
  max(max(over_season, over_run), 0)
}

// How far over its limit a season or a run is, which is negative if there's room to spare.
fn overshoot(unpruned: LimitCheck, lost_by_start: Foliage, lost_by_end: Foliage) -> Amount {
  // Cuts within the period are put back, so they leave its baseline as it was. If any came before
  // it, then so did all the recorded ones, and the baseline is just the crown that they left.
  baseline = unpruned.baseline - lost_by_start
  total = unpruned.earlier + lost_by_end - lost_by_start
  total - largest_total(baseline, unpruned.limit)
}
