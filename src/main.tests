// These tests run the real main on a simulated machine.
import server/scenarios { CommandResult, run_command, start_command }
import ./model/wording { expected_report, expected_schedule }
import ./samples { forked }
import ./trials/faults { FaultyTrial }
import ./trials/jobs { SpreadTrial }
import ./trials/patterns { PatternTrial }
import ./trials/plans { Trial }

const oak: Str = embed "../examples/oak.txt"
const usual = options()

// The options that every command needs. They are text, so that a test can give a wrong one.
fn options(
  season: Str = "2027",
  season_limit: Str = "25",
  run_limit: Str = "40",
  run_length: Str = "3",
) -> Text {
  "--season {season} --season-limit {season_limit} --run-limit {run_limit} --run-length {run_length}"
}

fn with_tool(scene: fn()) {
  scenarios.run(main, autostart: false, files: [("oak", oak)], scene)
}

fn wrong_input(message: Str) -> CommandResult {
  CommandResult { exit_code: 2, stderr: "dose: {message}\n" }
}

test "a plan that fits exits with 0" with scenarios {
  with_tool(() => {
    result = run_command("oak north stub {usual}")
    expect result.exit_code == 0
      and result.stdout.ends_with("FITS: the plan is within both limits.\n")
    expect run_command("- north stub {usual}", input: oak) == result
  })
}

test "a mild plan that pushes the run over its limit exits with 1" with scenarios {
  with_tool(() => {
    stdout = """
      Dose: 16.67% of the live crown (15.00 of 90.00)

                     Earlier  With plan  Allowed   Crown   Share   Limit
      season 2027       0.00      15.00    22.50   90.00  16.67%  25.00%
      run 2025-2027    28.00      43.00    40.00  100.00  43.00%  40.00%

      Over the limit for run 2025-2027 by 3.00 of foliage (3.00 percentage points).
      REFUSED: the plan doesn't fit the limits.

      """
    expect run_command("oak north sprout {usual}") == CommandResult { exit_code: 1, stdout }
  })
}

test "a limb and its offshoot count once, and may land exactly on a limit" with scenarios {
  with_tool(() => {
    record = """
      season 2027
      branch trunk 75
      branch limb 15 on trunk
      branch tip 10 on limb
      """
    stdout = """
      Dose: 25.00% of the live crown (25.00 of 100.00)

                     Earlier  With plan  Allowed   Crown   Share   Limit
      season 2027       0.00      25.00    25.00  100.00  25.00%  25.00%
      run 2025-2027     0.00      25.00    40.00  100.00  25.00%  40.00%

      FITS: the plan is within both limits.

      """
    expect run_command("- tip limb {usual}", input: record)
      == CommandResult { exit_code: 0, stdout }
  })
}

test "a plan that's a hundredth over a limit is refused" with scenarios {
  with_tool(() => {
    record = """
      season 2027
      branch trunk 749.99
      branch limb 250.01 on trunk
      """
    stdout = """
      Dose: 25.01% of the live crown (250.01 of 1000.00)

                     Earlier  With plan  Allowed    Crown   Share   Limit
      season 2027       0.00     250.01   250.00  1000.00  25.01%  25.00%
      run 2025-2027     0.00     250.01   400.00  1000.00  25.01%  40.00%

      Over the limit for season 2027 by 0.01 of foliage (0.01 percentage points).
      REFUSED: the plan doesn't fit the limits.

      """
    expect run_command("- limb {usual}", input: record) == CommandResult { exit_code: 1, stdout }
  })
}

test "a run is measured against the smallest crown that it was cut on" with scenarios {
  with_tool(() => {
    record = """
      season 2025
      branch trunk 60
      branch a 10 on trunk
      branch b 10 on trunk
      branch c 20 on trunk
      cut a
      season 2026
      foliage trunk 20
      cut b
      season 2027
      foliage trunk 180
      """
    stdout = """
      Dose: 10.00% of the live crown (20.00 of 200.00)

                     Earlier  With plan  Allowed   Crown   Share   Limit
      season 2027       0.00      20.00    50.00  200.00  10.00%  25.00%
      run 2025-2027    20.00      40.00    24.00   60.00  66.67%  40.00%

      Over the limit for run 2025-2027 by 16.00 of foliage (26.67 percentage points).
      REFUSED: the plan doesn't fit the limits.

      """
    expect run_command("- c {usual}", input: record) == CommandResult { exit_code: 1, stdout }
  })
}

test "a plan that takes no live foliage fits, and an old excess is still shown" with scenarios {
  with_tool(() => {
    record = """
      season 2027
      branch trunk 50
      branch old 45 on trunk
      branch snag 5 on trunk
      branch twig 2 on snag
      dead snag
      cut old
      """
    stdout = """
      Dose: 0.00% of the live crown (0.00 of 50.00)
        twig is dead wood, and adds nothing
        old was removed earlier, and adds nothing

                     Earlier  With plan  Allowed  Crown   Share   Limit
      season 2027      45.00      45.00    23.75  95.00  47.37%  25.00%
      run 2025-2027    45.00      45.00    38.00  95.00  47.37%  40.00%

      Over the limit for season 2027 by 21.25 of foliage (22.37 percentage points).
      Over the limit for run 2025-2027 by 7.00 of foliage (7.37 percentage points).
      FITS: the plan takes no live foliage.

      """
    expect run_command("- twig old {usual}", input: record)
      == CommandResult { exit_code: 0, stdout }
  })
}

test "a plan with no cuts shows where the tree stands" with scenarios {
  with_tool(() => {
    record = """
      season 2024
      branch trunk 60
      branch a 20 on trunk
      branch b 20 on trunk
      cut a
      season 2025
      cut b
      """
    stdout = """
      Dose: 0.00% of the live crown (0.00 of 60.00)

                     Earlier  With plan  Allowed  Crown   Share   Limit
      season 2027       0.00       0.00    15.00  60.00   0.00%  25.00%
      run 2025-2027    20.00      20.00    32.00  80.00  25.00%  40.00%

      FITS: the plan takes no live foliage.

      """
    expect run_command("- {usual}", input: record) == CommandResult { exit_code: 0, stdout }
  })
}

test "a name may begin with # or -, and a run starts no earlier than season 0" with scenarios {
  with_tool(() => {
    record = "#Tagged lime\r\nseason 0\r\nbranch trunk 70\r\nbranch #11 20 on trunk\r\n"
      + "branch #12 6 on trunk # by the wall\r\nbranch -low 4 on trunk\r\ncut #11\r\n"
    stdout = """
      Dose: 12.50% of the live crown (10.00 of 80.00)

                Earlier  With plan  Allowed   Crown   Share   Limit
      season 1     0.00      10.00    10.00   80.00  12.50%  12.50%
      run 0-1     20.00      30.00    40.00  100.00  30.00%  40.00%

      FITS: the plan is within both limits.

      """
    given = options(season: "1", season_limit: "12.5", run_length: "5")
    expect run_command("- '#12' {given} -- -low", input: record)
      == CommandResult { exit_code: 0, stdout }
  })
}

test "the whole report and the exit code match a simple model" (trial: Trial) with scenarios {
  request = trial.request()
  (stdout, exit_code) = expected_report(request)
  with_tool(() => {
    expect run_command("- {request.arguments()}", input: request.file())
      == CommandResult { exit_code, stdout }
  })
}

test "wrong input exits with 2, and gives no dose" with scenarios {
  with_tool(() => {
    expect run_command("elm {usual}") == wrong_input("\"elm\": no such file or folder")
    expect run_command("oak west nroth {usual}") == wrong_input("there is no branch named 'nroth'")
    expect run_command("oak west {options(season: "2025")}")
      == wrong_input("season 2025 is before season 2026, which is already recorded")
    expect run_command("- {usual}", input: "season 1\ncut \u{1b}x")
      == wrong_input(`line 2: there is no branch named '\x1bx'`)

    scenarios.write_file("latin", [u8(0xe9)])
    expect run_command("latin {usual}") == wrong_input("the record isn't UTF-8 text")
  })
}

test "a mistake in any record exits with 2, and gives no dose" (trial: FaultyTrial, pick: u8)
    with scenarios {
  records = trial.records()
  faulty = records[Int(pick) % records.size]
  with_tool(() => {
    result = run_command("- 0 {usual}", input: faulty.text)
    expect result.exit_code == 2 and result.stdout == ""
    expect result.stderr.starts_with("dose: line {faulty.wrong_line}: ")
  })
}

test "a misspelled cut in any plan exits with 2, and gives no dose" (trial: Trial) with scenarios {
  request = trial.request()
  with_tool(() => {
    for arguments in ["0x {request.arguments()}", "{request.arguments()} 0x"] {
      expect run_command("- {arguments}", input: request.file())
        == wrong_input("there is no branch named '0x'")
    }
  })
}

test "a limit that's missing or out of range is refused" with scenarios {
  (option, wrong) = each(
    ("--season-limit", options(season_limit: "100.01")),
    ("--run-limit", options(run_limit: "-1")),
    ("--run-length", options(run_length: "0")),
    ("--run-limit", Text("--season 2027 --season-limit 25 --run-length 3")),
  )
  with_tool(() => {
    result = run_command("oak west {wrong}")
    expect result.exit_code == 2 and result.stdout == "" and result.stderr.contains(option)
  })
}

test "an option that's given twice is an error, whichever value comes last" with scenarios {
  option = each("--run-limit", "--run-length", "--season", "--season-limit")
  with_tool(() => {
    value = if option == "--season" { 2030 } else if option == "--run-length" { 1 } else { 90 }
    for arguments in ["{usual} {option} {value}", "{option}={value} {usual}"] {
      expect run_command("oak north sprout {arguments}")
        == wrong_input("{option} was given twice (see --help)")
    }
  })
}

test "an option that's given twice is an error, even with the same value" with scenarios {
  with_tool(() => {
    record = "season 2027\nbranch trunk 80\nbranch limb 20 on trunk\n"
    expect run_command("- limb {usual} --run-limit 40", input: record)
      == wrong_input("--run-limit was given twice (see --help)")
  })
}

test "a schedule with a cut left over exits with 1" with scenarios {
  with_tool(() => {
    stdout = """
      season 2027: 12.00 of 90.00, season share 13.34%, run share 40.00%
        north 12.00
        stub 0.00 (dead wood)
      left over: leader 46.00, over by 26.50 at best (season 2028)
      REFUSED: some cuts are left over.

      """
    expect run_command("oak leader north stub {usual} --spread 5")
      == CommandResult { exit_code: 1, stdout }
  })
}

test "a schedule that places every cut exits with 0, and lists each once" with scenarios {
  with_tool(() => {
    stdout = """
      season 2027: 9.00 of 90.00, season share 10.00%, run share 37.00%
        west 9.00
        stub 0.00 (dead wood)
        east 0.00 (removed earlier)
      season 2028: 23.00 of 81.00, season share 28.40%, run share 39.59%
        south 23.00
      season 2029: no cuts
      season 2030: no cuts
      season 2031: 12.00 of 58.00, season share 20.69%, run share 20.69%
        north 12.00
      FITS: every cut has a season.

      """
    cuts = "south west stub north east west"
    expect run_command("oak {cuts} {options(season_limit: "30")} --spread 5")
      == CommandResult { exit_code: 0, stdout }
  })
}

test "a limb is scheduled after its offshoot" with scenarios {
  with_tool(() => {
    stdout = """
      season 2027: 17.00 of 100.00, season share 17.00%, run share 17.00%
        r1 17.00
      season 2028: 19.00 of 83.00, season share 22.90%, run share 36.00%
        rival 19.00
        r2 0.00
      FITS: every cut has a season.

      """
    expect run_command("- rival r1 r2 {usual} --spread 4", input: forked)
      == CommandResult { exit_code: 0, stdout }
  })
}

test "a schedule with no cuts lists no seasons" with scenarios {
  with_tool(() => {
    stdout = """
      left over: rival 36.00, over by 11.00 at best (season 2027)
      REFUSED: some cuts are left over.

      """
    expect run_command("- rival {usual} --spread 4", input: forked)
      == CommandResult { exit_code: 1, stdout }
  })
}

test "a cut is put off if it would leave no room for a more urgent one" with scenarios {
  with_tool(() => {
    record = "season 2026\nbranch main 50\nbranch old 30\nbranch a 17\nbranch b 2.5\nbranch c 0.5\ncut old\n"
    stdout = """
      season 2027: 0.50 of 70.00, season share 0.72%, run share 30.50%
        c 0.50
      season 2028: no cuts
      season 2029: 17.00 of 69.50, season share 24.47%, run share 25.00%
        a 17.00
      season 2030: 2.50 of 52.50, season share 4.77%, run share 28.06%
        b 2.50
      FITS: every cut has a season.

      """
    expect run_command("- a b c {usual} --spread 6", input: record)
      == CommandResult { exit_code: 0, stdout }
  })
}

test "an offshoot keeps its season, unmarked, if its limb then gets an earlier one" with scenarios {
  with_tool(() => {
    record = "season 2026\nbranch main 50\nbranch old 30\nbranch a 12\nbranch a1 5 on a\n"
      + "branch b 0.5\nbranch b1 2.5 on b\ncut old\n"
    stdout = """
      season 2027: 8.00 of 70.00, season share 11.43%, run share 38.00%
        a1 5.00
        b 3.00
      season 2028: no cuts
      season 2029: 12.00 of 62.00, season share 19.36%, run share 28.58%
        a 12.00
      season 2030: 0.00 of 50.00, season share 0.00%, run share 19.36%
        b1 0.00
      FITS: every cut has a season.

      """
    expect run_command("- a b1 a1 b {usual} --spread 6", input: record)
      == CommandResult { exit_code: 0, stdout }
  })
}

test "dead wood is scheduled in a season that's already over its limits" with scenarios {
  with_tool(() => {
    record =
      "season 2027\nbranch main 40\nbranch old 45\nbranch a 10\nbranch snag 5\ncut old\ndead snag\n"
    stdout = """
      season 2027: 0.00 of 50.00, season share 47.37%, run share 47.37%
        snag 0.00 (dead wood)
      left over: a 10.00, over by 17.00 at best (season 2028)
      REFUSED: some cuts are left over.

      """
    expect run_command("- a snag {usual} --spread 3", input: record)
      == CommandResult { exit_code: 1, stdout }
  })
}

test "the whole schedule and the exit code match a simple model" (trial: SpreadTrial)
    with scenarios {
  job = trial.job()
  (stdout, exit_code) = expected_schedule(job)
  with_tool(() => {
    expect run_command(
      "- {job.request.arguments()} --spread {job.spread}",
      input: job.request.file(),
    ) == CommandResult { exit_code, stdout }
  })
}

test "wrong input exits with 2, and gives no schedule" with scenarios {
  with_tool(() => {
    expect run_command("oak north nroth {usual} --spread 3")
      == wrong_input("there is no branch named 'nroth'")
    expect run_command("oak {usual} --spread 3")
      == wrong_input("there are no cuts to spread: name at least one branch")
    expect run_command("oak north {usual} --spread 3 --spread 3")
      == wrong_input("--spread was given twice (see --help)")
    expect run_command("oak north {options(season: "2025")} --spread 3")
      == wrong_input("season 2025 is before season 2026, which is already recorded")
    expect run_command("oak north {options(season: "9223372036854775807")} --spread 2")
      == wrong_input("the cuts can't be spread past season 9223372036854775807")
  })
}

test "--spread takes a whole number from 1 to 50" with scenarios {
  with_tool(() => {
    for good in [1, 50] {
      expect run_command("oak north {usual} --spread {good}").exit_code == 0
    }

    for bad in ["0", "51", "-1", "2.5", "x", ""] {
      result = run_command("oak north {usual} --spread {bad}")
      expect result.exit_code == 2 and result.stdout == "" and result.stderr.contains("--spread")
    }
  })
}

const sprouting = """
  season 2026
  branch trunk 50
    branch limb 20 on trunk
      branch sprouted 15 on limb
    branch sprout-2 8 on trunk
    branch sprout-10 4 on trunk
    branch sprout-1 2 on trunk
    branch Sprout-9 1 on trunk
    branch sprout-3 5 on trunk
  dead sprout-3

  """

test "a pattern covers the branches whose names begin with it, even dead ones" with scenarios {
  with_tool(() => {
    stdout = """
      Dose: 14.00% of the live crown (14.00 of 100.00)
        sprout-3 is dead wood, and adds nothing

                     Earlier  With plan  Allowed   Crown   Share   Limit
      season 2026       0.00      14.00    25.00  100.00  14.00%  25.00%
      run 2024-2026     0.00      14.00    40.00  100.00  14.00%  40.00%

      FITS: the plan is within both limits.

      """
    expect run_command("- sprout-* {options(season: "2026")}", input: sprouting)
      == CommandResult { exit_code: 0, stdout }
  })
}

test "patterns can be mixed with names and with each other" with scenarios {
  with_tool(() => {
    stdout = """
      Dose: 22.00% of the live crown (22.00 of 100.00)

                     Earlier  With plan  Allowed   Crown   Share   Limit
      season 2026       0.00      22.00    20.00  100.00  22.00%  20.00%
      run 2024-2026     0.00      22.00    40.00  100.00  22.00%  40.00%

      Over the limit for season 2026 by 2.00 of foliage (2.00 percentage points).
      REFUSED: the plan doesn't fit the limits.

      """
    given = options(season: "2026", season_limit: "20")
    expect run_command("- Sp* sprouted sprout-1* {given}", input: sprouting)
      == CommandResult { exit_code: 1, stdout }
  })
}

test "each of a pattern's branches gets a season of its own" with scenarios {
  with_tool(() => {
    stdout = """
      season 2026: 10.00 of 100.00, season share 10.00%, run share 10.00%
        sprout-1 2.00
        sprout-2 8.00
        sprout-3 0.00 (dead wood)
      season 2027: 4.00 of 90.00, season share 4.45%, run share 14.00%
        sprout-10 4.00
      FITS: every cut has a season.

      """
    given = options(season: "2026", season_limit: "10")
    expect run_command("- sprout-1 sprout-* {given} --spread 3", input: sprouting)
      == CommandResult { exit_code: 0, stdout }
  })
}

test "* alone covers all that's left of the tree" with scenarios {
  with_tool(() => {
    record = sprouting + "cut limb\n"
    stdout = """
      Dose: 100.00% of the live crown (65.00 of 65.00)
        sprout-3 is dead wood, and adds nothing

                     Earlier  With plan  Allowed   Crown    Share   Limit
      season 2027       0.00      65.00    16.25   65.00  100.00%  25.00%
      run 2025-2027    35.00     100.00    40.00  100.00  100.00%  40.00%

      Over the limit for season 2027 by 48.75 of foliage (75.00 percentage points).
      Over the limit for run 2025-2027 by 60.00 of foliage (60.00 percentage points).
      REFUSED: the plan doesn't fit the limits.

      """
    expect run_command("- * {usual}", input: record) == CommandResult { exit_code: 1, stdout }
  })
}

const tagged = """
  season 2026
  branch trunk 60
  branch tag* 10 on trunk
  branch tag*b 5 on trunk
  branch tag2 25 on trunk
  """

test "a branch whose name ends in * is cut alone" with scenarios {
  with_tool(() => {
    stdout = """
      Dose: 10.00% of the live crown (10.00 of 100.00)

                     Earlier  With plan  Allowed   Crown   Share   Limit
      season 2026       0.00      10.00    25.00  100.00  10.00%  25.00%
      run 2024-2026     0.00      10.00    40.00  100.00  10.00%  40.00%

      FITS: the plan is within both limits.

      """
    expect run_command("- tag* {options(season: "2026")}", input: tagged)
      == CommandResult { exit_code: 0, stdout }
  })
}

test "only a word's last * makes it a pattern" with scenarios {
  with_tool(() => {
    stdout = """
      Dose: 15.00% of the live crown (15.00 of 100.00)

                     Earlier  With plan  Allowed   Crown   Share   Limit
      season 2026       0.00      15.00    25.00  100.00  15.00%  25.00%
      run 2024-2026     0.00      15.00    40.00  100.00  15.00%  40.00%

      FITS: the plan is within both limits.

      """
    expect run_command("- tag** {options(season: "2026")}", input: tagged)
      == CommandResult { exit_code: 0, stdout }
  })
}

test "last year's pattern counts toward the run, and leaves this year's sprouts" with scenarios {
  with_tool(() => {
    record = sprouting
      + "cut sprout-*\nseason 2027\nbranch sprout-4 9 on trunk\nbranch sprout-5 3 on trunk\n"
    stdout = """
      Dose: 12.25% of the live crown (12.00 of 98.00)

                     Earlier  With plan  Allowed   Crown   Share   Limit
      season 2027       0.00      12.00    24.50   98.00  12.25%  25.00%
      run 2025-2027    14.00      26.00    25.00  100.00  26.00%  25.00%

      Over the limit for run 2025-2027 by 1.00 of foliage (1.00 percentage points).
      REFUSED: the plan doesn't fit the limits.

      """
    expect run_command("- sprout-* {options(run_limit: "25")}", input: record)
      == CommandResult { exit_code: 1, stdout }
  })
}

test "a dead line takes no pattern" with scenarios {
  with_tool(() => {
    expect run_command("- limb {options(season: "2026")}", input: sprouting + "dead sprout-*\n")
      == wrong_input("line 11: there is no branch named 'sprout-*'")
  })
}

test "a pattern that matches no branch exits with 2, and gives no dose" with scenarios {
  spread_option = each("", " --spread 3")
  with_tool(() => {
    expect run_command("- limb sprot-* {usual}{spread_option}", input: sprouting)
      == wrong_input("there is no branch named 'sprot-*'")
  })
}

const resprouted = """
  season 2026
  branch trunk 70
  branch sprout-1 1 on trunk
  cut sprout-*
  season 2027
  branch Sprout-2 30 on trunk
  branch low 10 on trunk

  """

test "a pattern that matches only removed branches exits with 2, and gives no dose" with scenarios {
  rest = each("", "low ", "--spread 3 ", "low --spread 3 ")
  with_tool(() => {
    expect run_command("- Sprout-* {rest}{usual}", input: resprouted).exit_code == 1
    expect run_command("- sprout-* {rest}{usual}", input: resprouted)
      == wrong_input("the pattern 'sprout-*' matches nothing still on the tree")
  })
}

test "a cut line's pattern that matches only removed branches exits with 2" with scenarios {
  with_tool(() => {
    expect run_command("- low {usual}", input: resprouted + "cut sprout-*\n")
      == wrong_input("line 8: the pattern 'sprout-*' matches nothing still on the tree")
  })
}

test "a line's words may overlap, dead wood is a match, and a removed branch may be named"
    with scenarios {
  with_tool(() => {
    record = """
      season 2026
      branch trunk 70
      branch limb 12 on trunk
      branch sprout-1 5 on limb
      branch sprout-2 3 on limb
      branch low 10 on trunk
      branch stub-1 0 on trunk
      dead stub-1
      cut limb sprout-* spr*
      season 2027
      cut sprout-2
      """
    stdout = """
      Dose: 12.50% of the live crown (10.00 of 80.00)
        stub-1 is dead wood, and adds nothing
        sprout-1 was removed earlier, and adds nothing

                     Earlier  With plan  Allowed   Crown   Share   Limit
      season 2027       0.00      10.00    20.00   80.00  12.50%  25.00%
      run 2025-2027    20.00      30.00    40.00  100.00  30.00%  40.00%

      FITS: the plan is within both limits.

      """
    expect run_command("- s* sprout-1 low {usual}", input: record)
      == CommandResult { exit_code: 0, stdout }
  })
}

test "patterns get the same answer as the names that the model types for them" (trial: PatternTrial)
    with scenarios {
  (written, typed) = trial.wordings()
  with_tool(() => {
    for given in [usual, "{usual} --spread 3"] {
      expected = if trial.spent_pattern() is some(word) {
        wrong_input("the pattern '{word}' matches nothing still on the tree")
      } else {
        run_command("- {given} {typed.cuts}", input: typed.file)
      }

      expect run_command("- {given} {written.cuts}", input: written.file) == expected
    }
  })
}

test "an indented branch with no parent exits with 2, and gives no dose" with scenarios {
  with_tool(() => {
    record = "season 2027\nbranch trunk 80\n  branch limb 5 on trunk\n    branch tip 30"
    expect run_command("- limb {usual}", input: "{record} on limb\n").stdout.contains(" 30.44% ")
    expect run_command("- limb {usual}", input: "{record}\n") == wrong_input(
      "line 4: this branch is indented, but has no 'on PARENT': "
        + "name the parent or remove the indentation"
    )
  })
}

test "a branch that's both a repeat and an indented stem is refused as a repeat" with scenarios {
  with_tool(() => {
    record = "season 2027\nbranch trunk 80\n  branch limb 5 on trunk\n  branch limb 15\n"
    expect run_command("- trunk {usual}", input: record)
      == wrong_input("line 4: there is already a branch named 'limb'")
  })
}

test "foliage that may have a point between its thousands exits with 2" with scenarios {
  with_tool(() => {
    expect run_command("- a {usual}", input: "season 2027\nbranch t 900\nbranch a 1.500\n")
      == wrong_input(
        "line 3: '1.500' isn't an amount of foliage: a number from 0 to 1,000,000,000,000, "
          + "with up to 2 decimal places"
      )
  })
}

test "a limit may still end in extra zeros" with scenarios {
  with_tool(() => {
    padded = options(season_limit: "25.000", run_limit: "40.0000")
    expect run_command("oak north {padded}") == run_command("oak north {usual}")
  })
}

test "a name that a pattern only seems to match exits with 2, and gives no dose" with scenarios {
  (family, name, message) = each(
    ("s-", "\u{a0}s-2", "has a white-space character (U+00A0)"),
    ("s-", "\u{200b}s-2", "has an invisible character (U+200B)"),
    ("épi-", "e\u{301}pi-2", "isn't in Unicode's composed form, NFC, at U+0065 U+0301"),
  )
  with_tool(() => {
    record = "season 2027\nbranch t 60\nbranch {family}1 10\nbranch {name} 30\n"
    expect run_command("- {family}* {usual}", input: record)
      == wrong_input("line 4: this branch's name {message}")
  })
}

test "other scripts, comments, exponents and evenly indented stems are allowed" with scenarios {
  with_tool(() => {
    record = """
      season 2027
        branch t 1.125e3   # 1.500\u{a0}m tall
            branch épi-1 1.50 on t
        branch épi-2 373.5
      branch 枝 500
      """
    stdout = """
      Dose: 18.75% of the live crown (375.00 of 2000.00)

                     Earlier  With plan  Allowed    Crown   Share   Limit
      season 2027       0.00     375.00   500.00  2000.00  18.75%  25.00%
      run 2025-2027     0.00     375.00   800.00  2000.00  18.75%  40.00%

      FITS: the plan is within both limits.

      """
    expect run_command("- épi-* {usual}", input: record) == CommandResult { exit_code: 0, stdout }
  })
}

test "a reader that goes away ends the tool with 141" with scenarios {
  with_tool(() => {
    process = start_command("oak {usual}")
    process.close_output()
    expect process.wait_for_exit(1m) == 141
  })
}
