// These tests see only what another project would, and use all that README.md offers it.
import dose {
  Assessment, LeftOver, LimitCheck, Limits, Plan, ReadError, Record, Schedule, ScheduledCut,
  SeasonIsPast, SpreadError, TreeError,
}

const limits = Limits { per_season: 25, per_run: 35, run_length: 3 }

const pruned_last_year = """
  season 2026
  branch trunk 50
  branch north 25 on trunk
  branch south 15 on trunk
  branch stub 4 on trunk
  dead stub
  foliage trunk 60
  cut north
  season 2027
  """

test "a caller can keep a record, assess a plan and word the report" {
  var record = Record.new(2026)
  record.add_branch("trunk", 50)
  record.add_branch("north", 25, "trunk")
  record.add_branch("south", 15, "trunk")
  record.add_branch("stub", 4, "trunk")
  record.mark_dead("stub")
  record.set_foliage("trunk", 60)
  record.cut(["north"])
  record.begin_season(2027)
  expect record.tree.live_crown == 75 and record.tree.condition_of("stub") == :dead

  plan = Plan { season: 2027, cuts: ["south"] }
  assessment: Assessment = record.assess(plan, limits)
  run: LimitCheck = assessment.run
  expect not assessment.fits() and run.excess == 5 and run.excess_share() == 5
  expect dose.read_record(pruned_last_year).assess(plan, limits) == assessment
  expect dose.report(record.tree, plan, limits, assessment)
    .ends_with("REFUSED: the plan doesn't fit the limits.\n")
}

test "a caller can spread a job over several seasons" {
  record = dose.read_record(pruned_last_year)
  plan = Plan { season: 2027, cuts: ["trunk", "south", "stub"] }
  schedule: Schedule = dose.spread(record, plan, limits, 5)
  [first, second, third] = schedule.seasons else panic("expected three seasons")
  expect first.cuts == [ScheduledCut { name: "stub", adds: 0, condition: :dead }]
  expect second.season == 2028 and second.cuts == []
  expect third.cuts == [ScheduledCut { name: "south", adds: 15, condition: :alive }]
  expect third.assessment.crown == 75 and third.assessment.run.share == 20
  expect schedule.left_over
    == [LeftOver { name: "trunk", foliage: 60, excess: 48.75, best_season: 2030 }]
  expect not schedule.fits()
  expect dose.report_schedule(schedule).ends_with("REFUSED: some cuts are left over.\n")
}

test "a caller can turn words into the names for a plan" {
  record = dose.read_record(pruned_last_year)
  cuts = dose.expand(record, ["s*", "north"])
  expect cuts == ["south", "stub", "north"]
  expect record.assess(Plan { season: 2027, cuts }, limits).taken == 15

  misspelled = Plan { season: 2027, cuts: dose.expand(record, ["s*", "z*"]) }
  expect record.assess(misspelled, limits) fails TreeError.unknown_branch("z*")
  expect dose.expand(record, ["s*", "n*"]) fails TreeError.spent_pattern("n*")
}

test "a Record's methods take any name, and a schedule shows no control character from one" {
  names: List<Text> = ["a\u{1b}", "b\u{1b}"]
  var record = Record.new(2026)
  record.add_branch(names[0], 1)
  record.add_branch(names[1], 99)
  record.add_branch("\u{a0}e\u{301}\u{200b}", 0)
  expect dose.report_schedule(dose.spread(record, Plan { season: 2027, cuts: names }, limits, 1))
    .contains("\n  a\u{fffd} 1.00\nleft over: b\u{fffd} 99.00,")
  expect dose.read_record("season 2026\nbranch {names[0]} 1") fails ReadError.bad_line(2, _)
}

test "a report shows no control character from a name either" {
  name = "a\u{1b}"
  var record = Record.new(2026)
  record.add_branch(name, 1)
  record.mark_dead(name)
  plan = Plan { season: 2027, cuts: [name] }
  expect dose.report(record.tree, plan, limits, record.assess(plan, limits))
    .contains("\n  a\u{fffd} is dead wood, and adds nothing\n")
}

test "a caller can tell the failures apart" {
  record = dose.read_record(pruned_last_year)
  expect record.assess(
    Plan { season: 2027, cuts: ["nroth"] },
    limits,
  ) fails TreeError.unknown_branch("nroth")
  expect record.assess(Plan { season: 2026, cuts: [] }, limits) fails SeasonIsPast {
    season: 2026,
    latest: 2027,
  }

  expect dose.spread(record, Plan { season: 2027, cuts: [] }, limits, 5) fails SpreadError.no_cuts
  expect dose.read_record("") fails ReadError.empty
}
