import ./amounts { max_foliage }
import ./model/spreading { Job }
import ./record { SeasonIsPast }
import ./record_file
import ./samples { forked, usual_limits }
import ./trials/jobs { SpreadTrial }

fn forked_record() -> Record { record_file.read(forked) }

fn plan_for(cuts: [Text], season: Season = 2027) -> Plan { Plan { season, cuts } }

test "a cut adds only what those listed before it left" {
  schedule = spread(forked_record(), plan_for(["rival", "r1", "r2"]), usual_limits, 4)
  expect schedule.fits()
  expect schedule.seasons.map(listed => listed.cuts.map(cut => "{cut.name} {cut.adds}").join(", "))
    == ["r1 17.00", "rival 19.00, r2 0.00"]
}

test "a left-over limb carries what the schedule left on it" {
  expect spread(forked_record(), plan_for(["rival", "r1"]), usual_limits, 1).left_over
    == [LeftOver { name: "rival", foliage: 19, excess: 11, best_season: 2027 }]
}

test "no season is listed if none has a cut, and a tie goes to the earliest" {
  expect spread(forked_record(), plan_for(["rival"]), usual_limits, 50) == Schedule {
    seasons: [],
    left_over: [LeftOver { name: "rival", foliage: 36, excess: 11, best_season: 2027 }],
  }
}

test "a limit of 0 leaves every live cut over, and one of 100 leaves none" {
  plan = plan_for(["r1", "rival", "main"])
  expect spread(forked_record(), plan, Limits { ..usual_limits, per_run: 0 }, 3).left_over.size == 3

  felled = spread(forked_record(), plan, Limits { per_season: 100, per_run: 100, run_length: 1 }, 3)
  expect felled.fits() and felled.seasons.map(listed => listed.assessment.dose) == [100]
}

test "wrong input gets no schedule" {
  record = forked_record()
  misspelled = plan_for(["r1", "r3"])
  expect spread(record, plan_for([]), usual_limits, 3) fails SpreadError.no_cuts
  expect spread(record, misspelled, usual_limits, 3) fails TreeError.unknown_branch("r3")
  expect spread(record, plan_for(["r1"], 2025), usual_limits, 3) fails SeasonIsPast { .. }
}

test "the longest run and the last season don't overflow" {
  last = Int.max_value()
  plan = plan_for(["r1", "r2", "main"], last - 1)
  schedule = spread(forked_record(), plan, Limits { ..usual_limits, run_length: last }, 2)
  expect schedule.seasons.map(listed => listed.season) == [last - 1, last]
  expect spread(forked_record(), plan, usual_limits, 3) fails SpreadError.too_late
}

test "the largest crown can be spread, unless a run's cuts make it too much to count" {
  var record = forked_record()
  record.set_foliage("main", max_foliage - 36)
  record.cut(["r1"])
  expect spread(record, plan_for(["main", "r2"]), usual_limits, 50).left_over.map(cut => cut.name)
    == ["main"]

  record.set_foliage("r2", 16)
  expect spread(record, plan_for(["r2"]), usual_limits, 50) fails TreeError.too_much_foliage
}

fn schedule_of(job: Job, names: [Text]) -> Schedule {
  record = record_file.read(job.request.file())
  spread(record, plan_for(names, job.request.season), job.request.limits(), job.spread)
}

fn ScheduledSeason.names(self) -> List<Text> { @cuts.map(cut => cut.name) }

test "each season fits as an ordinary plan if the schedule is followed" (trial: SpreadTrial) {
  job = trial.job()
  var file = job.request.file()
  for listed in schedule_of(job, job.request.names).seasons {
    plan = plan_for(listed.names(), listed.season)
    found = record_file.read(file).assess(plan, job.request.limits())
    expect found.fits() and found == listed.assessment
    expect listed.cuts.sum(cut => cut.adds) == found.taken
    if not listed.cuts.is_empty() {
      file.add("season {listed.season}\ncut {listed.names().join(" ")}\n")
    }
  }
}

test "naming more cuts at the end moves none that had a season" (trial: SpreadTrial) {
  job = trial.job()
  whole = schedule_of(job, job.request.names)
  for count in 1..job.request.names.size {
    for at, listed in schedule_of(job, job.request.names[..count]).seasons {
      expect listed.names().all(name => whole.seasons[at].names().has(name))
    }
  }
}
