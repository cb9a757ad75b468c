// Words an assessment or a schedule for the arborist.
import printf
import unicode
import ./limits { LimitCheck }
import ./record { Assessment, Limits, Plan, first_season_of_run }
import ./schedule { Schedule, ScheduledSeason }
import ./tree { Condition, Tree }

// The plan's season or its run, as a report names it, and how it stands against its limit.
data Period { label: Text, check: LimitCheck }

// `assessment` is the one for this plan, on this tree and under these limits.
pub fn report(tree: Tree, plan: Plan, limits: Limits, assessment: Assessment) -> Text {
  spec run_start = max(plan.season - limits.run_length + 1, 0)

  claim succeeds == plan.cuts.all(name => tree.has_branch(name))

  // It ends with the excess over each limit that's broken, and then the verdict.
  claim if succeeds {
    result.bytes.ends_with(
      excess_line("season {plan.season}", assessment.season)
        + excess_line("run {run_start}-{plan.season}", assessment.run)
        + verdict_line(assessment).bytes
    )
  }

  first_season = first_season_of_run(plan.season, limits.run_length)
  periods = [
    Period { label: "season {plan.season}", check: assessment.season },
    Period { label: "run {first_season}-{plan.season}", check: assessment.run },
  ]

  var text =
    "Dose: {assessment.dose}% of the live crown ({assessment.taken} of {assessment.crown})\n"
  for name in plan.cuts {
    match tree.condition_of(name) {
      :alive => {}
      :dead => text.add("  {printable(name)} is dead wood, and adds nothing\n")
      :removed => text.add("  {printable(name)} was removed earlier, and adds nothing\n")
    }
  }

  text.add("\n{table_of(periods)}\n")
  text + conclusion(periods, assessment)
}

fn conclusion(periods: [Period; 2], assessment: Assessment) -> Text {
  claim result.bytes
    == excess_line(periods[0].label.bytes, periods[0].check)
      + excess_line(periods[1].label.bytes, periods[1].check)
      + verdict_line(assessment).bytes

  describe_excess(periods[0]) + describe_excess(periods[1]) + verdict(assessment) + "\n"
}

fn describe_excess(period: Period) -> Text {
  if not period.check.is_over() { return "" }
  "Over the limit for {period.label} by {period.check.excess} of foliage"
    + " ({period.check.excess_share()} percentage points).\n"
}

fn table_of(periods: [Period; 2]) -> Text {
  var rows: List<List<Text>> = [["", "Earlier", "With plan", "Allowed", "Crown", "Share", "Limit"]]
  for period in periods {
    check = period.check
    amounts = [check.earlier, check.total, check.allowed, check.baseline].map(amount => "{amount}")
    rows.push([period.label] + amounts + ["{check.share}%", "{check.limit}%"])
  }

  unicode.format_table(rows, [:left, :right, :right, :right, :right, :right, :right])
}

fn verdict(assessment: Assessment) -> Str {
  if not assessment.fits() { return "REFUSED: the plan doesn't fit the limits." }
  if assessment.taken == 0 { return "FITS: the plan takes no live foliage." }
  "FITS: the plan is within both limits."
}

pub fn report_schedule(schedule: Schedule) -> Text {
  claim result.ends_with(
    if schedule.left_over.size == 0 {
      "FITS: every cut has a season.\n"
    } else {
      "REFUSED: some cuts are left over.\n"
    }
  )

  var text = schedule.seasons.map(listed => describe_season(listed)).join("")
  for cut in schedule.left_over {
    text.add("left over: {printable(cut.name)} {cut.foliage},")
    text.add(" over by {cut.excess} at best (season {cut.best_season})\n")
  }

  if schedule.fits() { return text + "FITS: every cut has a season.\n" }
  text + "REFUSED: some cuts are left over.\n"
}

fn describe_season(listed: ScheduledSeason) -> Text {
  if listed.cuts.is_empty() { return "season {listed.season}: no cuts\n" }

  found = listed.assessment
  var text = "season {listed.season}: {found.taken} of {found.crown},"
    + " season share {found.season.share}%, run share {found.run.share}%\n"
  for cut in listed.cuts {
    text.add("  {printable(cut.name)} {cut.adds}{remark(cut.condition)}\n")
  }

  text
}

table remark(condition: Condition) -> Str {
  :alive   => ""
  :dead    => " (dead wood)"
  :removed => " (removed earlier)"
}

// A record's file can't have a control character in a name, but the library's caller can give a
// Record any name. Printed as it is, such a name could forge a line of the report, or drive the
// terminal.
fn printable(name: Str) -> Text { printf.replace_control_chars(name) }

// What a report has to say of one limit.
spec fn excess_line(period: [u8], check: LimitCheck) -> [u8] {
  if check.excess == 0 { return [] }
  points = max(check.share - check.limit, 0)
  "Over the limit for ".bytes
    + period
    + " by {check.excess} of foliage ({points} percentage points).\n".bytes
}

spec fn verdict_line(assessment: Assessment) -> Str {
  if assessment.taken == 0 { return "FITS: the plan takes no live foliage.\n" }
  if assessment.season.excess == 0 and assessment.run.excess == 0 {
    return "FITS: the plan is within both limits.\n"
  }

  "REFUSED: the plan doesn't fit the limits.\n"
}
