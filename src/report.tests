import ./record_file
import ./samples { usual_limits }

const north_cut_in_2025 = """
  season 2025
  branch trunk 50
  branch north 30 on trunk
  branch south 15 on trunk
  branch twig 5 on south
  cut north
  season 2026
  branch stub 0 on trunk
  dead stub
  """

fn report_on(cuts: [Text], limits: Limits = usual_limits) -> Text {
  record = record_file.read(north_cut_in_2025)
  plan = Plan { season: 2027, cuts }
  report(record.tree, plan, limits, record.assess(plan, limits))
}

test "a plan that fits" {
  expect report_on(["twig"]) == """
    Dose: 7.15% of the live crown (5.00 of 70.00)

                   Earlier  With plan  Allowed   Crown   Share   Limit
    season 2027       0.00       5.00    17.50   70.00   7.15%  25.00%
    run 2025-2027    30.00      35.00    40.00  100.00  35.00%  40.00%

    FITS: the plan is within both limits.

    """
}

test "a refusal shows the excess over each limit" {
  expect report_on(["south"]).ends_with("""
    Over the limit for season 2027 by 2.50 of foliage (3.58 percentage points).
    Over the limit for run 2025-2027 by 10.00 of foliage (10.00 percentage points).
    REFUSED: the plan doesn't fit the limits.

    """)
}

test "cuts that add nothing are named, and an old excess is still shown" {
  expect report_on(["stub", "north"], Limits { ..usual_limits, per_run: 20 }) == """
    Dose: 0.00% of the live crown (0.00 of 70.00)
      stub is dead wood, and adds nothing
      north was removed earlier, and adds nothing

                   Earlier  With plan  Allowed   Crown   Share   Limit
    season 2027       0.00       0.00    17.50   70.00   0.00%  25.00%
    run 2025-2027    30.00      30.00    20.00  100.00  30.00%  20.00%

    Over the limit for run 2025-2027 by 10.00 of foliage (10.00 percentage points).
    FITS: the plan takes no live foliage.

    """
}
