// One question for the model, and the same question as the library and the command take it.
import ../amounts { Percent }
import ../record { Limits }
import ./history { Model, decimal }
import ./judging { Rules, Verdict }

// A record, a plan and the limits. `names` are as the user gave them, and may repeat.
pub data Request { model: Model, names: List<Text>, season: Int, rules: Rules }

pub fn Request.verdict(self) -> Verdict { @rules.judge(@model, @season, @names) }

pub fn Request.file(self) -> Text { @model.lines.join("\n") + "\n" }

pub fn Request.limits(self) -> Limits {
  Limits {
    per_season: Percent.units(@rules.per_season),
    per_run: Percent.units(@rules.per_run),
    run_length: @rules.run_length,
  }
}

// The command line, after the record's name.
pub fn Request.arguments(self) -> Text {
  @names.map(name => "{name} ").join("")
    + "--season {@season} --run-length {@rules.run_length}"
    + " --season-limit {decimal(@rules.per_season)} --run-limit {decimal(@rules.per_run)}"
}
