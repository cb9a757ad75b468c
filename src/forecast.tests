import ./record_file
import ./samples { usual_limits }
import ./trials/plans { Trial }

// A crown of 70, after this much was cut in 2026.
fn forecast_after(cut: Foliage) -> Forecast {
  record = record_file.read("season 2026\nbranch main 70\nbranch old {cut}\ncut old")
  Forecast.new(record, 2027, 4, usual_limits)
}

// `lost` has all that the cuts take before each season, and then their total.
fn Forecast.excess_for(self, lost: [Foliage]) -> Amount {
  require lost.size == @season_count() + 1

  @largest_excess(season => lost[season])
}

test "a recorded cut counts until it leaves the run" {
  forecast = forecast_after(30)
  expect forecast.excess_for([0, 17, 17, 17, 17]) == 7
  expect forecast.excess_for([0, 0, 17, 17, 17]) == 7
  expect forecast.excess_for([0, 0, 0, 17, 17]) == 0
}

test "each season is measured against the crown that the earlier ones left" {
  forecast = forecast_after(0)
  expect forecast.excess_for([0, 10, 10, 10, 25]) == 0
  expect forecast.excess_for([0, 10, 10, 10, 25.01]) == 0.01
}

test "a season that takes no live foliage has no excess" {
  expect forecast_after(500).excess_for([0, 0, 0, 1, 1]) == 0
}

test "a forecast gives the excess that assessing each season would" (trial: Trial, picks: [u8; 6]) {
  request = trial.request()
  var record = record_file.read(request.file())
  limits = request.limits()
  first = record.season + trial.wait
  forecast = Forecast.new(record, first, picks.size, limits)

  var lost: List<Foliage> = [0], largest: Amount = 0
  for at, pick in picks {
    plan = Plan { season: first + at, cuts: [request.model.pick(pick)] }
    found = record.assess(plan, limits)
    if found.taken > 0 {
      largest = max(largest, max(found.season.excess, found.run.excess))
    }

    lost.push(lost[at] + found.taken)
    record.begin_season(plan.season)
    record.cut(plan.cuts)

    // The later seasons have no cuts yet.
    expect forecast.excess_for(lost + List.filled(picks.size - at - 1, lost[at + 1])) == largest
  }
}
