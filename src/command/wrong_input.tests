// Wrong input exits with 2 and an error, and never gives a dose or a schedule.
import server/scenarios { CommandResult, run_command }
import ../main { options, sprouting, usual, with_tool, wrong_input }
import ../trials/faults { FaultyTrial }
import ../trials/plans { Trial }

const resprouted = """
  season 2026
  branch trunk 70
  branch sprout-1 1 on trunk
  cut sprout-*
  season 2027
  branch Sprout-2 30 on trunk
  branch low 10 on trunk

  """

// Wrong options.

test "a limit that's missing or out of range is refused" with scenarios {
  (option, wrong) = each(
    ("--season-limit", options(season_limit: "100.01")),
    ("--run-limit", options(run_limit: "-1")),
    ("--run-length", options(run_length: "0")),
    ("--run-limit", Text("--season 2027 --season-limit 25 --run-length 3")),
  )
  with_tool(() => {
    result = run_command("oak west {wrong}")
    expect result.exit_code == 2 and result.stdout == "" and result.stderr.contains(option)
  })
}

test "--spread takes a whole number from 1 to 50" with scenarios {
  with_tool(() => {
    for good in [1, 50] {
      expect run_command("oak north {usual} --spread {good}").exit_code == 0
    }

    for bad in ["0", "51", "-1", "2.5", "x", ""] {
      result = run_command("oak north {usual} --spread {bad}")
      expect result.exit_code == 2 and result.stdout == "" and result.stderr.contains("--spread")
    }
  })
}

test "an option that's given twice is an error, whichever value comes last" with scenarios {
  option = each("--run-limit", "--run-length", "--season", "--season-limit")
  with_tool(() => {
    value = if option == "--season" { 2030 } else if option == "--run-length" { 1 } else { 90 }
    for arguments in ["{usual} {option} {value}", "{option}={value} {usual}"] {
      expect run_command("oak north sprout {arguments}")
        == wrong_input("{option} was given twice (see --help)")
    }
  })
}

test "an option that's given twice is an error, even with the same value" with scenarios {
  with_tool(() => {
    record = "season 2027\nbranch trunk 80\nbranch limb 20 on trunk\n"
    expect run_command("- limb {usual} --run-limit 40", input: record)
      == wrong_input("--run-limit was given twice (see --help)")
  })
}

// A wrong plan.

test "an unknown branch or a past season exits with 2, and gives no dose" with scenarios {
  with_tool(() => {
    expect run_command("oak west nroth {usual}") == wrong_input("there is no branch named 'nroth'")
    expect run_command("oak west {options(season: "2025")}")
      == wrong_input("season 2025 is before season 2026, which is already recorded")
  })
}

test "wrong input exits with 2, and gives no schedule" with scenarios {
  with_tool(() => {
    expect run_command("oak north nroth {usual} --spread 3")
      == wrong_input("there is no branch named 'nroth'")
    expect run_command("oak {usual} --spread 3")
      == wrong_input("there are no cuts to spread: name at least one branch")
    expect run_command("oak north {usual} --spread 3 --spread 3")
      == wrong_input("--spread was given twice (see --help)")
    expect run_command("oak north {options(season: "2025")} --spread 3")
      == wrong_input("season 2025 is before season 2026, which is already recorded")
    expect run_command("oak north {options(season: "9223372036854775807")} --spread 2")
      == wrong_input("the cuts can't be spread past season 9223372036854775807")
  })
}

test "a misspelled cut in any plan exits with 2, and gives no dose" (trial: Trial) with scenarios {
  request = trial.request()
  with_tool(() => {
    for arguments in ["0x {request.arguments()}", "{request.arguments()} 0x"] {
      expect run_command("- {arguments}", input: request.file())
        == wrong_input("there is no branch named '0x'")
    }
  })
}

test "a pattern that matches no branch exits with 2, and gives no dose" with scenarios {
  spread_option = each("", " --spread 3")
  with_tool(() => {
    expect run_command("- limb sprot-* {usual}{spread_option}", input: sprouting)
      == wrong_input("there is no branch named 'sprot-*'")
  })
}

test "a pattern that matches only removed branches exits with 2, and gives no dose" with scenarios {
  rest = each("", "low ", "--spread 3 ", "low --spread 3 ")
  with_tool(() => {
    expect run_command("- Sprout-* {rest}{usual}", input: resprouted).exit_code == 1
    expect run_command("- sprout-* {rest}{usual}", input: resprouted)
      == wrong_input("the pattern 'sprout-*' matches nothing still on the tree")
  })
}

// A wrong record.

test "a record that can't be read exits with 2, and gives no dose" with scenarios {
  with_tool(() => {
    expect run_command("elm {usual}") == wrong_input("\"elm\": no such file or folder")
    expect run_command("- {usual}", input: "season 1\ncut \u{1b}x")
      == wrong_input(`line 2: there is no branch named '\x1bx'`)

    scenarios.write_file("latin", [u8(0xe9)])
    expect run_command("latin {usual}") == wrong_input("the record isn't UTF-8 text")
  })
}

test "a mistake in any record exits with 2, and gives no dose" (trial: FaultyTrial, pick: u8)
    with scenarios {
  records = trial.records()
  faulty = records[Int(pick) % records.size]
  with_tool(() => {
    result = run_command("- 0 {usual}", input: faulty.text)
    expect result.exit_code == 2 and result.stdout == ""
    expect result.stderr.starts_with("dose: line {faulty.wrong_line}: ")
  })
}

test "an indented branch with no parent exits with 2, and gives no dose" with scenarios {
  with_tool(() => {
    record = "season 2027\nbranch trunk 80\n  branch limb 5 on trunk\n    branch tip 30"
    expect run_command("- limb {usual}", input: "{record} on limb\n").stdout.contains(" 30.44% ")
    expect run_command("- limb {usual}", input: "{record}\n") == wrong_input(
      "line 4: this branch is indented, but has no 'on PARENT': "
        + "name the parent or remove the indentation"
    )
  })
}

test "a branch that's both a repeat and an indented stem is refused as a repeat" with scenarios {
  with_tool(() => {
    record = "season 2027\nbranch trunk 80\n  branch limb 5 on trunk\n  branch limb 15\n"
    expect run_command("- trunk {usual}", input: record)
      == wrong_input("line 4: there is already a branch named 'limb'")
  })
}

test "foliage that may have a point between its thousands exits with 2" with scenarios {
  with_tool(() => {
    expect run_command("- a {usual}", input: "season 2027\nbranch t 900\nbranch a 1.500\n")
      == wrong_input(
        "line 3: '1.500' isn't an amount of foliage: a number from 0 to 1,000,000,000,000, "
          + "with up to 2 decimal places"
      )
  })
}

test "a name that a pattern only seems to match exits with 2, and gives no dose" with scenarios {
  (family, name, message) = each(
    ("s-", "\u{a0}s-2", "has a white-space character (U+00A0)"),
    ("s-", "\u{200b}s-2", "has an invisible character (U+200B)"),
    ("épi-", "e\u{301}pi-2", "isn't in Unicode's composed form, NFC, at U+0065 U+0301"),
  )
  with_tool(() => {
    record = "season 2027\nbranch t 60\nbranch {family}1 10\nbranch {name} 30\n"
    expect run_command("- {family}* {usual}", input: record)
      == wrong_input("line 4: this branch's name {message}")
  })
}

test "a dead line takes no pattern" with scenarios {
  with_tool(() => {
    expect run_command("- limb {options(season: "2026")}", input: sprouting + "dead sprout-*\n")
      == wrong_input("line 11: there is no branch named 'sprout-*'")
  })
}

test "a cut line's pattern that matches only removed branches exits with 2" with scenarios {
  with_tool(() => {
    expect run_command("- low {usual}", input: resprouted + "cut sprout-*\n")
      == wrong_input("line 8: the pattern 'sprout-*' matches nothing still on the tree")
  })
}
