// Says how far over the limits some seasons of pruning would go, if nothing grew. It gives the same
// excess as assessing and recording each season in turn, but is quick enough for a search to use.
import ./amounts { Amount, Foliage }
import ./limits { LimitCheck, largest_total }
import ./record { Assessment, Limits, Plan, Record, RunLength, Season, first_season_of_run }
import ./tree { TreeError }

// `unpruned` has each season's assessment if nothing more is cut.
pub type Forecast { unpruned: List<Assessment>, run_length: RunLength }
  claim not @unpruned.is_empty()

// Looks at `count` seasons, starting with `first`.
pub fn Forecast.new(record: Record, first: Season, count: Size, limits: Limits) -> Forecast {
  proved require count >= 1
  claim if first >= record.season { succeeds or fails TreeError.too_much_foliage }
  claim if succeeds { result.season_count() == count }

  unpruned =
    List.filled_by(count, at => record.assess(Plan { season: first + at, cuts: [] }, limits))
  Forecast { unpruned, run_length: limits.run_length }
}

pub fn Forecast.season_count(self) -> Size { @unpruned.size }

// The largest excess, over both limits and all the seasons. `lost_before(season)` is all the live
// foliage that the cuts take before that season. Seasons count from 0, so that's nothing for season
// 0, and the cuts' total for the season after the last.
pub fn Forecast.largest_excess(self, lost_before: fn(Size) -> Foliage) -> Amount {
  claim result >= 0

  var largest: Amount = 0
  for season in 0..@unpruned.size { largest = max(largest, @excess_in(season, lost_before)) }
  largest
}

// How far one season's cuts go over its own limit or its run's, whichever is further. It's 0 if
// they are within both, or take no live foliage. `lost_before` is as for `largest_excess`.
pub fn Forecast.excess_in(self, season: Size, lost_before: fn(Size) -> Foliage) -> Amount {
  lost_by_start = lost_before(season)
  lost_by_end = lost_before(season + 1)
  if lost_by_end == lost_by_start { return 0 }

  lost_before_run = lost_before(first_season_of_run(season, @run_length))
  over_season = overshoot(@unpruned[season].season, lost_by_start, lost_by_end)
  over_run = overshoot(@unpruned[season].run, lost_before_run, lost_by_end)
  max(max(over_season, over_run), 0)
}

// How far over its limit a season or a run is, which is negative if there's room to spare.
fn overshoot(unpruned: LimitCheck, lost_by_start: Foliage, lost_by_end: Foliage) -> Amount {
  // Cuts within the period are put back, so they leave its baseline as it was. If any came before
  // it, then so did all the recorded ones, and the baseline is just the crown that they left.
  baseline = unpruned.baseline - lost_by_start
  total = unpruned.earlier + lost_by_end - lost_by_start
  total - largest_total(baseline, unpruned.limit)
}
