// What the command prints with --spread.
import server/scenarios { CommandResult, run_command }
import ../main { options, usual, with_tool }
import ../model/wording { expected_schedule }
import ../samples { forked }
import ../trials/jobs { SpreadTrial }

test "a schedule with a cut left over exits with 1" with scenarios {
  with_tool(() => {
    stdout = """
      season 2027: 12.00 of 90.00, season share 13.34%, run share 40.00%
        north 12.00
        stub 0.00 (dead wood)
      left over: leader 46.00, over by 26.50 at best (season 2028)
      REFUSED: some cuts are left over.

      """
    expect run_command("oak leader north stub {usual} --spread 5")
      == CommandResult { exit_code: 1, stdout }
  })
}

test "a schedule that places every cut exits with 0, and lists each once" with scenarios {
  with_tool(() => {
    stdout = """
      season 2027: 9.00 of 90.00, season share 10.00%, run share 37.00%
        west 9.00
        stub 0.00 (dead wood)
        east 0.00 (removed earlier)
      season 2028: 23.00 of 81.00, season share 28.40%, run share 39.59%
        south 23.00
      season 2029: no cuts
      season 2030: no cuts
      season 2031: 12.00 of 58.00, season share 20.69%, run share 20.69%
        north 12.00
      FITS: every cut has a season.

      """
    cuts = "south west stub north east west"
    expect run_command("oak {cuts} {options(season_limit: "30")} --spread 5")
      == CommandResult { exit_code: 0, stdout }
  })
}

test "a limb is scheduled after its offshoot" with scenarios {
  with_tool(() => {
    stdout = """
      season 2027: 17.00 of 100.00, season share 17.00%, run share 17.00%
        r1 17.00
      season 2028: 19.00 of 83.00, season share 22.90%, run share 36.00%
        rival 19.00
        r2 0.00
      FITS: every cut has a season.

      """
    expect run_command("- rival r1 r2 {usual} --spread 4", input: forked)
      == CommandResult { exit_code: 0, stdout }
  })
}

test "a schedule with no cuts lists no seasons" with scenarios {
  with_tool(() => {
    stdout = """
      left over: rival 36.00, over by 11.00 at best (season 2027)
      REFUSED: some cuts are left over.

      """
    expect run_command("- rival {usual} --spread 4", input: forked)
      == CommandResult { exit_code: 1, stdout }
  })
}

test "a cut is put off if it would leave no room for a more urgent one" with scenarios {
  with_tool(() => {
    record = "season 2026\nbranch main 50\nbranch old 30\nbranch a 17\nbranch b 2.5\nbranch c 0.5\ncut old\n"
    stdout = """
      season 2027: 0.50 of 70.00, season share 0.72%, run share 30.50%
        c 0.50
      season 2028: no cuts
      season 2029: 17.00 of 69.50, season share 24.47%, run share 25.00%
        a 17.00
      season 2030: 2.50 of 52.50, season share 4.77%, run share 28.06%
        b 2.50
      FITS: every cut has a season.

      """
    expect run_command("- a b c {usual} --spread 6", input: record)
      == CommandResult { exit_code: 0, stdout }
  })
}

test "an offshoot keeps its season, unmarked, if its limb then gets an earlier one" with scenarios {
  with_tool(() => {
    record = "season 2026\nbranch main 50\nbranch old 30\nbranch a 12\nbranch a1 5 on a\n"
      + "branch b 0.5\nbranch b1 2.5 on b\ncut old\n"
    stdout = """
      season 2027: 8.00 of 70.00, season share 11.43%, run share 38.00%
        a1 5.00
        b 3.00
      season 2028: no cuts
      season 2029: 12.00 of 62.00, season share 19.36%, run share 28.58%
        a 12.00
      season 2030: 0.00 of 50.00, season share 0.00%, run share 19.36%
        b1 0.00
      FITS: every cut has a season.

      """
    expect run_command("- a b1 a1 b {usual} --spread 6", input: record)
      == CommandResult { exit_code: 0, stdout }
  })
}

test "dead wood is scheduled in a season that's already over its limits" with scenarios {
  with_tool(() => {
    record =
      "season 2027\nbranch main 40\nbranch old 45\nbranch a 10\nbranch snag 5\ncut old\ndead snag\n"
    stdout = """
      season 2027: 0.00 of 50.00, season share 47.37%, run share 47.37%
        snag 0.00 (dead wood)
      left over: a 10.00, over by 17.00 at best (season 2028)
      REFUSED: some cuts are left over.

      """
    expect run_command("- a snag {usual} --spread 3", input: record)
      == CommandResult { exit_code: 1, stdout }
  })
}

test "the whole schedule and the exit code match a simple model" (trial: SpreadTrial)
    with scenarios {
  job = trial.job()
  (stdout, exit_code) = expected_schedule(job)
  with_tool(() => {
    expect run_command(
      "- {job.request.arguments()} --spread {job.spread}",
      input: job.request.file(),
    ) == CommandResult { exit_code, stdout }
  })
}
