// The `dose` command, which reads a tree's record and reports on one plan or spreads it over
// several seasons.
import cli
import error
import io
import system
import ./limits { Limit }
import ./record { Limits, Plan, Record, RunLength, Season }
import ./record_file
import ./report { report, report_schedule }
import ./schedule { SeasonCount, spread }
import ./tree { Tree }

// Reports the share of a tree's live crown that cuts would take, and checks it against your limits.
// Exits with 0 if the plan fits, 1 if it's refused, and 2 if the input is wrong.
// With --spread, no growth is assumed, and the plan is refused if a cut is left over.
data Options {
  file: cli.FileOrDash,   // the tree and its past pruning, or - for standard input
  cuts: List<Text>,       // the branches that you propose to cut, by name or as in 'sprout-*'
  season: Season,         // the season of those cuts, such as 2027
  season_limit: Limit,    // the most of the crown to take in one season
  run_limit: Limit,       // the most to take over a run of seasons
  run_length: RunLength,  // the seasons in a run, counting this one
  spread: SeasonCount?,   // give each cut, most urgent first, a season out of N from --season
}

Options is cli.Cli {
  file as "FILE"
  cuts as "BRANCH"
  season_limit as "--season-limit PERCENT"
  run_limit as "--run-limit PERCENT"
  spread as "--spread N"
}

// Returns the report, and whether the plan fits.
fn run(options: Options) -> (Text, Bool) {
  // Both come from one assessment, of the record that was read and the plan that was asked for.
  claim if succeeds and options.spread is none {
    last record_file.read returned loaded
      and last Record.assess(assessed, asked, allowed) returned found
      and identical(assessed, loaded)
      and is_asked_for(options, loaded, asked, allowed)
      and result.0 == report(assessed.tree, asked, allowed, found)
      and result.1 == found.fits()
  }

  // With --spread, they come from one schedule of the same, over the seasons that were asked for.
  claim if succeeds and options.spread is some(wanted) {
    last record_file.read returned loaded
      and last spread(scheduled, asked, allowed, seasons) returned found
      and identical(scheduled, loaded)
      and is_asked_for(options, loaded, asked, allowed)
      and seasons == wanted
      and result.0 == report_schedule(found)
      and result.1 == found.left_over.is_empty()
  }

  // A record that was read is always assessed or scheduled, unless a pattern is refused, and the
  // answer is always reported.
  claim after record_file.read(_) returned _ {
    Tree.expand failed or if options.spread is none { Record.assess called } else { spread called }
  }

  claim succeeds
    == if options.spread is none { Record.assess returned _ } else { spread returned _ }

  input = io.reader_or_stdin(options.file.path())
  text = input.read_all().into_text() else fail error.other("the record isn't UTF-8 text")
  record = record_file.read(text)
  plan = Plan { season: options.season, cuts: record.tree.expand(options.cuts) }
  limits = Limits {
    per_season: options.season_limit,
    per_run: options.run_limit,
    run_length: options.run_length,
  }

  if options.spread is some(count) {
    schedule = spread(record, plan, limits, count)
    return (report_schedule(schedule), schedule.fits())
  }

  assessment = record.assess(plan, limits)
  (report(record.tree, plan, limits, assessment), assessment.fits())
}

spec fn is_asked_for(options: Options, record: Record, plan: Plan, limits: Limits) -> Bool {
  names = record.tree.expand(options.cuts) catch _ { return false }
  plan.season == options.season
    and plan.cuts == names
    and limits.per_season == options.season_limit
    and limits.per_run == options.run_limit
    and limits.run_length == options.run_length
}

fn report_error(exit_code: u8, message: Str) -> u8 {
  io.report(exit_code, "dose: {system.unquoted_line(message)}")
}

fn main() -> u8 {
  // There's no way out that skips the command line, or that skips the plan once that's been read.
  claim cli.read<Options> called
  claim before run(given) {
    last cli.read<Options> returned parsed and identical(given, parsed)
  }

  claim after cli.read<Options>(_) returned _ { run called }

  // The exit code gives a verdict only once the whole report is out.
  claim every run(_) returned outcome {
    result == 3 or (io.printed() == outcome.0.bytes and result == if outcome.1 { 0 } else { 1 })
  }

  claim if result == 3 { io.with_stdout failed }

  // Wrong input gets no dose.
  claim if run failed { result == 2 and io.printed() == [] }

  options = cli.read<Options>("dose", reject_repeats: true) catch e { return cli.report(e) }
  (text, fits) = run(options) catch e { return report_error(2, "{e}") }
  io.with_stdout(add => add(text)) catch e {
    return report_error(3, "the report is incomplete: {e}")
  }

  if fits { 0 } else { 1 }
}
