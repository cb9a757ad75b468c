import ./amounts { Amount }
import ./record_file
import ./samples { usual_limits }
import ./trials/plans { Trial }

// A crown of 100 in 2025, on limbs that are named for their foliage.
fn five_limbs() -> Record {
  var record = Record.new(2025)
  record.add_branch("trunk", 30)
  for size in [5, 10, 15, 18, 22] { record.add_branch("limb{size}", Amount(size), "trunk") }
  record
}

fn plan(season: Season, cut: Str) -> Plan { Plan { season, cuts: [cut] } }

test "with no past pruning, both shares are the dose" {
  assessment = five_limbs().assess(plan(2025, "limb22"), usual_limits)
  expect assessment.dose == 22 and assessment.season.share == 22 and assessment.run.share == 22
  expect assessment.fits()
  expect not five_limbs()
    .assess(Plan { season: 2025, cuts: ["limb22", "limb5"] }, usual_limits)
    .fits()
}

test "earlier cuts in the same season count toward its limit" {
  var record = five_limbs()
  record.cut(["limb18"])
  assessment = record.assess(plan(2025, "limb10"), usual_limits)
  expect assessment.dose == 12.2
  expect not assessment.fits() and assessment.season.excess == 3 and assessment.run.excess == 0
  expect record.assess(plan(2026, "limb10"), usual_limits).fits()
}

test "a mild plan is refused until the earlier cuts leave the run" {
  var record = five_limbs()
  record.cut(["limb22"])
  record.begin_season(2026)
  record.cut(["limb15"])

  refused = record.assess(plan(2027, "limb5"), usual_limits)
  expect refused.dose == 7.94 and not refused.season.is_over()
  expect not refused.fits() and refused.run.total == 42 and refused.run.excess == 2

  later = record.assess(plan(2028, "limb5"), usual_limits)
  expect later.fits() and later.run.total == 20 and later.run.baseline == 78
}

test "regrowth lowers the dose, and leaves the run's total as it was" {
  var record = five_limbs()
  record.cut(["limb22", "limb15"])
  record.begin_season(2026)
  record.set_foliage("trunk", 147)
  record.add_branch("sprout", 20, "trunk")
  assessment = record.assess(plan(2026, "limb5"), usual_limits)
  expect assessment.dose == 2.5 and assessment.run.share == 42 and not assessment.fits()
}

test "regrowth can make up for dieback, but only as far as the crown before the run's first cut" {
  var record = five_limbs()
  record.cut(["limb22"])
  record.set_foliage("trunk", 0)
  expect not record.assess(plan(2026, "limb15"), usual_limits).fits()

  record.set_foliage("trunk", 500)
  regrown = record.assess(plan(2026, "limb15"), usual_limits)
  expect regrown.fits() and regrown.run.total == 37 and regrown.run.baseline == 100
}

test "regrowth doesn't dilute a cut that was made after dieback" {
  var record = five_limbs()
  record.cut(["limb22"])
  record.set_foliage("trunk", 0)
  record.cut(["limb10"])
  expect not record.assess(plan(2026, "limb5"), usual_limits).fits()

  record.set_foliage("trunk", 500)
  regrown = record.assess(plan(2026, "limb5"), usual_limits)
  expect not regrown.fits() and regrown.run.total == 37 and regrown.run.baseline == 70
}

test "a small cut in an earlier season doesn't excuse a heavy one after dieback" {
  var record = five_limbs()
  record.add_branch("twig", 0.1, "trunk")
  if each(false, true) { record.cut(["twig"]) }

  record.begin_season(2026)
  for limb in ["limb5", "limb10", "limb18", "limb22"] { record.mark_dead(limb) }
  record.set_foliage("trunk", 5)
  record.cut(["limb15"])  // That's three quarters of what was still alive.

  record.begin_season(2027)
  record.add_branch("shoots", 85, "trunk")
  record.add_branch("sprout", 10, "trunk")
  assessment = record.assess(plan(2027, "sprout"), usual_limits)
  expect not assessment.fits() and assessment.run.baseline == 20.1
}

test "dead wood can be cleared from a tree that's already over its limits" {
  var record = five_limbs()
  record.cut(["limb22", "limb18", "limb15"])
  record.mark_dead("limb10")
  assessment = record.assess(plan(2025, "limb10"), usual_limits)
  expect assessment.fits() and assessment.run.excess == 19
  expect not record.assess(plan(2025, "limb5"), usual_limits).fits()
}

test "clearing dead wood doesn't fix the crown that a run is measured against" {
  var record = five_limbs()
  record.mark_dead("limb10")
  record.cut(["limb10"])
  record.set_foliage("trunk", 140)
  expect record.assess(plan(2026, "limb5"), usual_limits).run.baseline == 200
}

test "time only goes forward" {
  var record = five_limbs()
  expect record.begin_season(2024) fails SeasonIsPast { season: 2024, latest: 2025 }
  expect record.assess(plan(2024, "limb5"), usual_limits) fails SeasonIsPast { .. }
}

test "the longest run and the last season don't overflow" {
  var record = five_limbs()
  record.cut(["limb22"])
  forever = Limits { ..usual_limits, run_length: Int.max_value() }
  expect record.assess(plan(2026, "limb5"), forever).run.total == 27
  expect record.assess(plan(Int.max_value(), "limb5"), usual_limits).run.total == 5
}

test "the dose, the excess and the verdict match a simple model" (trial: Trial) {
  request = trial.request()
  expected = request.verdict()
  plan = Plan { season: request.season, cuts: request.names }
  assessment = record_file.read(request.file()).assess(plan, request.limits())
  expect assessment.crown.units == expected.crown
  expect assessment.taken.units == expected.taken
  for (check, figures) in [(assessment.season, expected.season), (assessment.run, expected.run)] {
    expect check.total.units == figures.total
    expect check.baseline.units == figures.baseline
    expect check.excess.units == figures.excess
  }

  expect assessment.fits() == expected.fits()
}
