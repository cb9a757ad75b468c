// What the command makes of patterns, among the proposed cuts and in the record.
import server/scenarios { CommandResult, run_command }
import ../main { options, sprouting, usual, with_tool, wrong_input }
import ../trials/patterns { PatternTrial }

test "a pattern covers the branches whose names begin with it, even dead ones" with scenarios {
  with_tool(() => {
    stdout = """
      Dose: 14.00% of the live crown (14.00 of 100.00)
        sprout-3 is dead wood, and adds nothing

                     Earlier  With plan  Allowed   Crown   Share   Limit
      season 2026       0.00      14.00    25.00  100.00  14.00%  25.00%
      run 2024-2026     0.00      14.00    40.00  100.00  14.00%  40.00%

      FITS: the plan is within both limits.

      """
    expect run_command("- sprout-* {options(season: "2026")}", input: sprouting)
      == CommandResult { exit_code: 0, stdout }
  })
}

test "patterns can be mixed with names and with each other" with scenarios {
  with_tool(() => {
    stdout = """
      Dose: 22.00% of the live crown (22.00 of 100.00)

                     Earlier  With plan  Allowed   Crown   Share   Limit
      season 2026       0.00      22.00    20.00  100.00  22.00%  20.00%
      run 2024-2026     0.00      22.00    40.00  100.00  22.00%  40.00%

      Over the limit for season 2026 by 2.00 of foliage (2.00 percentage points).
      REFUSED: the plan doesn't fit the limits.

      """
    given = options(season: "2026", season_limit: "20")
    expect run_command("- Sp* sprouted sprout-1* {given}", input: sprouting)
      == CommandResult { exit_code: 1, stdout }
  })
}

test "each of a pattern's branches gets a season of its own" with scenarios {
  with_tool(() => {
    stdout = """
      season 2026: 10.00 of 100.00, season share 10.00%, run share 10.00%
        sprout-1 2.00
        sprout-2 8.00
        sprout-3 0.00 (dead wood)
      season 2027: 4.00 of 90.00, season share 4.45%, run share 14.00%
        sprout-10 4.00
      FITS: every cut has a season.

      """
    given = options(season: "2026", season_limit: "10")
    expect run_command("- sprout-1 sprout-* {given} --spread 3", input: sprouting)
      == CommandResult { exit_code: 0, stdout }
  })
}

test "* alone covers all that's left of the tree" with scenarios {
  with_tool(() => {
    record = sprouting + "cut limb\n"
    stdout = """
      Dose: 100.00% of the live crown (65.00 of 65.00)
        sprout-3 is dead wood, and adds nothing

                     Earlier  With plan  Allowed   Crown    Share   Limit
      season 2027       0.00      65.00    16.25   65.00  100.00%  25.00%
      run 2025-2027    35.00     100.00    40.00  100.00  100.00%  40.00%

      Over the limit for season 2027 by 48.75 of foliage (75.00 percentage points).
      Over the limit for run 2025-2027 by 60.00 of foliage (60.00 percentage points).
      REFUSED: the plan doesn't fit the limits.

      """
    expect run_command("- * {usual}", input: record) == CommandResult { exit_code: 1, stdout }
  })
}

test "last year's pattern counts toward the run, and leaves this year's sprouts" with scenarios {
  with_tool(() => {
    record = sprouting
      + "cut sprout-*\nseason 2027\nbranch sprout-4 9 on trunk\nbranch sprout-5 3 on trunk\n"
    stdout = """
      Dose: 12.25% of the live crown (12.00 of 98.00)

                     Earlier  With plan  Allowed   Crown   Share   Limit
      season 2027       0.00      12.00    24.50   98.00  12.25%  25.00%
      run 2025-2027    14.00      26.00    25.00  100.00  26.00%  25.00%

      Over the limit for run 2025-2027 by 1.00 of foliage (1.00 percentage points).
      REFUSED: the plan doesn't fit the limits.

      """
    expect run_command("- sprout-* {options(run_limit: "25")}", input: record)
      == CommandResult { exit_code: 1, stdout }
  })
}

test "a line's words may overlap, dead wood is a match, and a removed branch may be named"
    with scenarios {
  with_tool(() => {
    record = """
      season 2026
      branch trunk 70
      branch limb 12 on trunk
      branch sprout-1 5 on limb
      branch sprout-2 3 on limb
      branch low 10 on trunk
      branch stub-1 0 on trunk
      dead stub-1
      cut limb sprout-* spr*
      season 2027
      cut sprout-2
      """
    stdout = """
      Dose: 12.50% of the live crown (10.00 of 80.00)
        stub-1 is dead wood, and adds nothing
        sprout-1 was removed earlier, and adds nothing

                     Earlier  With plan  Allowed   Crown   Share   Limit
      season 2027       0.00      10.00    20.00   80.00  12.50%  25.00%
      run 2025-2027    20.00      30.00    40.00  100.00  30.00%  40.00%

      FITS: the plan is within both limits.

      """
    expect run_command("- s* sprout-1 low {usual}", input: record)
      == CommandResult { exit_code: 0, stdout }
  })
}

const tagged = """
  season 2026
  branch trunk 60
  branch tag* 10 on trunk
  branch tag*b 5 on trunk
  branch tag2 25 on trunk
  """

test "a branch whose name ends in * is cut alone" with scenarios {
  with_tool(() => {
    stdout = """
      Dose: 10.00% of the live crown (10.00 of 100.00)

                     Earlier  With plan  Allowed   Crown   Share   Limit
      season 2026       0.00      10.00    25.00  100.00  10.00%  25.00%
      run 2024-2026     0.00      10.00    40.00  100.00  10.00%  40.00%

      FITS: the plan is within both limits.

      """
    expect run_command("- tag* {options(season: "2026")}", input: tagged)
      == CommandResult { exit_code: 0, stdout }
  })
}

test "only a word's last * makes it a pattern" with scenarios {
  with_tool(() => {
    stdout = """
      Dose: 15.00% of the live crown (15.00 of 100.00)

                     Earlier  With plan  Allowed   Crown   Share   Limit
      season 2026       0.00      15.00    25.00  100.00  15.00%  25.00%
      run 2024-2026     0.00      15.00    40.00  100.00  15.00%  40.00%

      FITS: the plan is within both limits.

      """
    expect run_command("- tag** {options(season: "2026")}", input: tagged)
      == CommandResult { exit_code: 0, stdout }
  })
}

test "patterns get the same answer as the names that the model types for them" (trial: PatternTrial)
    with scenarios {
  (written, typed) = trial.wordings()
  with_tool(() => {
    for given in [usual, "{usual} --spread 3"] {
      expected = if trial.spent_pattern() is some(word) {
        wrong_input("the pattern '{word}' matches nothing still on the tree")
      } else {
        run_command("- {given} {typed.cuts}", input: typed.file)
      }

      expect run_command("- {given} {written.cuts}", input: written.file) == expected
    }
  })
}
