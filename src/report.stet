// Words an assessment for the arborist.
import printf
import unicode
import ./limits { LimitCheck }
import ./record { Assessment, Limits, Plan, first_season_of_run }
import ./tree { Tree }

// `assessment` is the one for this plan, on this tree and under these limits.
pub fn report(tree: Tree, plan: Plan, limits: Limits, assessment: Assessment) -> Text {
  first_season = first_season_of_run(plan.season, limits.run_length)
  checks: List<(Text, LimitCheck)> = [
    ("season {plan.season}", assessment.season),
    ("run {first_season}-{plan.season}", assessment.run),
  ]

  var text =
    "Dose: {assessment.dose}% of the live crown ({assessment.taken} of {assessment.crown})\n"
  for name in plan.cuts {
    shown = printf.replace_control_chars(name)
    match tree.condition_of(name) {
      :alive => {}
      :dead => text.add("  {shown} is dead wood, and adds nothing\n")
      :removed => text.add("  {shown} was removed earlier, and adds nothing\n")
    }
  }

  text.add("\n{table_of(checks)}\n")
  for (period, check) in checks {
    if check.is_over() {
      text.add("Over the limit for {period} by {check.excess} of foliage")
      text.add(" ({check.excess_share()} percentage points).\n")
    }
  }

  text + verdict(assessment) + "\n"
}

fn table_of(checks: [(Text, LimitCheck)]) -> Text {
  var rows: List<List<Text>> = [["", "Earlier", "With plan", "Allowed", "Crown", "Share", "Limit"]]
  for (period, check) in checks {
    amounts = [check.earlier, check.total, check.allowed, check.baseline].map(amount => "{amount}")
    rows.push([period] + amounts + ["{check.share}%", "{check.limit}%"])
  }

  unicode.format_table(rows, [:left, :right, :right, :right, :right, :right, :right])
}

fn verdict(assessment: Assessment) -> Str {
  if not assessment.fits() { return "REFUSED: the plan doesn't fit the limits." }
  if assessment.taken == 0 { return "FITS: the plan takes no live foliage." }
  "FITS: the plan is within both limits."
}
