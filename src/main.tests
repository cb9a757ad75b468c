// These tests run the real main on a simulated machine.
import server/scenarios { CommandResult, run_command, start_command }
import ./model { FaultyTrial, Trial }

const oak: Str = embed "../examples/oak.txt"
const usual = "--season 2027 --season-limit 25 --run-limit 40 --run-length 3"

fn with_tool(scene: fn()) {
  scenarios.run(main, autostart: false, files: [("oak", oak)], scene)
}

fn wrong_input(message: Str) -> CommandResult {
  CommandResult { exit_code: 2, stderr: "dose: {message}\n" }
}

test "a plan that fits exits with 0" with scenarios {
  with_tool(() => {
    result = run_command("oak north stub {usual}")
    expect result.exit_code == 0
      and result.stdout.ends_with("FITS: the plan is within both limits.\n")
    expect run_command("- north stub {usual}", input: oak) == result
  })
}

test "a mild plan that pushes the run over its limit exits with 1" with scenarios {
  with_tool(() => {
    stdout = """
      Dose: 16.67% of the live crown (15.00 of 90.00)

                     Earlier  With plan  Allowed   Crown   Share   Limit
      season 2027       0.00      15.00    22.50   90.00  16.67%  25.00%
      run 2025-2027    28.00      43.00    40.00  100.00  43.00%  40.00%

      Over the limit for run 2025-2027 by 3.00 of foliage (3.00 percentage points).
      REFUSED: the plan doesn't fit the limits.

      """
    expect run_command("oak north sprout {usual}") == CommandResult { exit_code: 1, stdout }
  })
}

test "the whole report and the exit code match a simple model" (trial: Trial) with scenarios {
  outcome = trial.outcome()
  with_tool(() => {
    expect run_command("- {outcome.arguments()}", input: outcome.file())
      == CommandResult { exit_code: if outcome.fits() { 0 } else { 1 }, stdout: outcome.report() }
  })
}

test "wrong input exits with 2, and gives no dose" with scenarios {
  with_tool(() => {
    expect run_command("elm {usual}") == wrong_input("\"elm\": no such file or folder")
    expect run_command("oak west nroth {usual}") == wrong_input("there is no branch named 'nroth'")
    expect run_command("oak west {usual.replace("2027", "2025")}")
      == wrong_input("season 2025 is before season 2026, which is already recorded")
    expect run_command("- {usual}", input: "season 1\ncut \u{1b}x")
      == wrong_input(`line 2: there is no branch named '\x1bx'`)

    scenarios.write_file("latin", [u8(0xe9)])
    expect run_command("latin {usual}") == wrong_input("the record isn't UTF-8 text")
  })
}

test "a mistake in any record exits with 2, and gives no dose" (trial: FaultyTrial, pick: u8)
    with scenarios {
  records = trial.records()
  faulty = records[Int(pick) % records.size]
  with_tool(() => {
    result = run_command("- 0 {usual}", input: faulty.text)
    expect result.exit_code == 2 and result.stdout == ""
    expect result.stderr.starts_with("dose: line {faulty.wrong_line}: ")
  })
}

test "a misspelled cut in any plan exits with 2, and gives no dose" (trial: Trial) with scenarios {
  outcome = trial.outcome()
  with_tool(() => {
    for arguments in ["0x {outcome.arguments()}", "{outcome.arguments()} 0x"] {
      expect run_command("- {arguments}", input: outcome.file())
        == wrong_input("there is no branch named '0x'")
    }
  })
}

test "a limit that's missing or out of range is refused" with scenarios {
  with_tool(() => {
    for (good, bad) in [("25", "100.01"), ("40", "-1"), ("h 3", "h 0"), ("--run-limit 40 ", "")] {
      result = run_command("oak west {usual.replace(good, bad)}")
      expect result.exit_code == 2 and result.stdout == ""
    }
  })
}

test "an option that's given twice is an error, whichever value comes last" with scenarios {
  option = each("--run-limit", "--run-length", "--season", "--season-limit")
  with_tool(() => {
    value = if option == "--season" { 2030 } else if option == "--run-length" { 1 } else { 90 }
    for arguments in ["{usual} {option} {value}", "{option}={value} {usual}"] {
      expect run_command("oak north sprout {arguments}")
        == wrong_input("{option} was given twice (see --help)")
    }
  })
}

test "a reader that goes away ends the tool with 141" with scenarios {
  with_tool(() => {
    process = start_command("oak {usual}")
    process.close_output()
    expect process.wait_for_exit(1m) == 141
  })
}
