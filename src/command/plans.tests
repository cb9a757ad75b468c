// What the command reports on an ordinary plan.
import server/scenarios { CommandResult, run_command }
import ../main { oak, options, usual, with_tool }
import ../model/wording { expected_report }
import ../trials/plans { Trial }

test "a plan that fits exits with 0" with scenarios {
  with_tool(() => {
    result = run_command("oak north stub {usual}")
    expect result.exit_code == 0
      and result.stdout.ends_with("FITS: the plan is within both limits.\n")
    expect run_command("- north stub {usual}", input: oak) == result
  })
}

test "a mild plan that pushes the run over its limit exits with 1" with scenarios {
  with_tool(() => {
    stdout = """
      Dose: 16.67% of the live crown (15.00 of 90.00)

                     Earlier  With plan  Allowed   Crown   Share   Limit
      season 2027       0.00      15.00    22.50   90.00  16.67%  25.00%
      run 2025-2027    28.00      43.00    40.00  100.00  43.00%  40.00%

      Over the limit for run 2025-2027 by 3.00 of foliage (3.00 percentage points).
      REFUSED: the plan doesn't fit the limits.

      """
    expect run_command("oak north sprout {usual}") == CommandResult { exit_code: 1, stdout }
  })
}

test "a limb and its offshoot count once, and may land exactly on a limit" with scenarios {
  with_tool(() => {
    record = """
      season 2027
      branch trunk 75
      branch limb 15 on trunk
      branch tip 10 on limb
      """
    stdout = """
      Dose: 25.00% of the live crown (25.00 of 100.00)

                     Earlier  With plan  Allowed   Crown   Share   Limit
      season 2027       0.00      25.00    25.00  100.00  25.00%  25.00%
      run 2025-2027     0.00      25.00    40.00  100.00  25.00%  40.00%

      FITS: the plan is within both limits.

      """
    expect run_command("- tip limb {usual}", input: record)
      == CommandResult { exit_code: 0, stdout }
  })
}

test "a plan that's a hundredth over a limit is refused" with scenarios {
  with_tool(() => {
    record = """
      season 2027
      branch trunk 749.99
      branch limb 250.01 on trunk
      """
    stdout = """
      Dose: 25.01% of the live crown (250.01 of 1000.00)

                     Earlier  With plan  Allowed    Crown   Share   Limit
      season 2027       0.00     250.01   250.00  1000.00  25.01%  25.00%
      run 2025-2027     0.00     250.01   400.00  1000.00  25.01%  40.00%

      Over the limit for season 2027 by 0.01 of foliage (0.01 percentage points).
      REFUSED: the plan doesn't fit the limits.

      """
    expect run_command("- limb {usual}", input: record) == CommandResult { exit_code: 1, stdout }
  })
}

test "a run is measured against the smallest crown that it was cut on" with scenarios {
  with_tool(() => {
    record = """
      season 2025
      branch trunk 60
      branch a 10 on trunk
      branch b 10 on trunk
      branch c 20 on trunk
      cut a
      season 2026
      foliage trunk 20
      cut b
      season 2027
      foliage trunk 180
      """
    stdout = """
      Dose: 10.00% of the live crown (20.00 of 200.00)

                     Earlier  With plan  Allowed   Crown   Share   Limit
      season 2027       0.00      20.00    50.00  200.00  10.00%  25.00%
      run 2025-2027    20.00      40.00    24.00   60.00  66.67%  40.00%

      Over the limit for run 2025-2027 by 16.00 of foliage (26.67 percentage points).
      REFUSED: the plan doesn't fit the limits.

      """
    expect run_command("- c {usual}", input: record) == CommandResult { exit_code: 1, stdout }
  })
}

test "a plan that takes no live foliage fits, and an old excess is still shown" with scenarios {
  with_tool(() => {
    record = """
      season 2027
      branch trunk 50
      branch old 45 on trunk
      branch snag 5 on trunk
      branch twig 2 on snag
      dead snag
      cut old
      """
    stdout = """
      Dose: 0.00% of the live crown (0.00 of 50.00)
        twig is dead wood, and adds nothing
        old was removed earlier, and adds nothing

                     Earlier  With plan  Allowed  Crown   Share   Limit
      season 2027      45.00      45.00    23.75  95.00  47.37%  25.00%
      run 2025-2027    45.00      45.00    38.00  95.00  47.37%  40.00%

      Over the limit for season 2027 by 21.25 of foliage (22.37 percentage points).
      Over the limit for run 2025-2027 by 7.00 of foliage (7.37 percentage points).
      FITS: the plan takes no live foliage.

      """
    expect run_command("- twig old {usual}", input: record)
      == CommandResult { exit_code: 0, stdout }
  })
}

test "a plan with no cuts shows where the tree stands" with scenarios {
  with_tool(() => {
    record = """
      season 2024
      branch trunk 60
      branch a 20 on trunk
      branch b 20 on trunk
      cut a
      season 2025
      cut b
      """
    stdout = """
      Dose: 0.00% of the live crown (0.00 of 60.00)

                     Earlier  With plan  Allowed  Crown   Share   Limit
      season 2027       0.00       0.00    15.00  60.00   0.00%  25.00%
      run 2025-2027    20.00      20.00    32.00  80.00  25.00%  40.00%

      FITS: the plan takes no live foliage.

      """
    expect run_command("- {usual}", input: record) == CommandResult { exit_code: 0, stdout }
  })
}

test "a name may begin with # or -, and a run starts no earlier than season 0" with scenarios {
  with_tool(() => {
    record = "#Tagged lime\r\nseason 0\r\nbranch trunk 70\r\nbranch #11 20 on trunk\r\n"
      + "branch #12 6 on trunk # by the wall\r\nbranch -low 4 on trunk\r\ncut #11\r\n"
    stdout = """
      Dose: 12.50% of the live crown (10.00 of 80.00)

                Earlier  With plan  Allowed   Crown   Share   Limit
      season 1     0.00      10.00    10.00   80.00  12.50%  12.50%
      run 0-1     20.00      30.00    40.00  100.00  30.00%  40.00%

      FITS: the plan is within both limits.

      """
    given = options(season: "1", season_limit: "12.5", run_length: "5")
    expect run_command("- '#12' {given} -- -low", input: record)
      == CommandResult { exit_code: 0, stdout }
  })
}

test "other scripts, comments, exponents and evenly indented stems are allowed" with scenarios {
  with_tool(() => {
    record = """
      season 2027
        branch t 1.125e3   # 1.500\u{a0}m tall
            branch épi-1 1.50 on t
        branch épi-2 373.5
      branch 枝 500
      """
    stdout = """
      Dose: 18.75% of the live crown (375.00 of 2000.00)

                     Earlier  With plan  Allowed    Crown   Share   Limit
      season 2027       0.00     375.00   500.00  2000.00  18.75%  25.00%
      run 2025-2027     0.00     375.00   800.00  2000.00  18.75%  40.00%

      FITS: the plan is within both limits.

      """
    expect run_command("- épi-* {usual}", input: record) == CommandResult { exit_code: 0, stdout }
  })
}

test "a limit may still end in extra zeros" with scenarios {
  with_tool(() => {
    padded = options(season_limit: "25.000", run_limit: "40.0000")
    expect run_command("oak north {padded}") == run_command("oak north {usual}")
  })
}

test "the whole report and the exit code match a simple model" (trial: Trial) with scenarios {
  request = trial.request()
  (stdout, exit_code) = expected_report(request)
  with_tool(() => {
    expect run_command("- {request.arguments()}", input: request.file())
      == CommandResult { exit_code, stdout }
  })
}
