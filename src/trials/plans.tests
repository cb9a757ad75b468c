// Generates an ordinary plan for a generated history.
import ../model/judging { Rules }
import ../model/request { Request }
import ./histories { Few, Step, history_of }

type Hundredths = Int where 0 <= it <= 10_000

// A generated number seldom lands next to a plan's share, which is where rounding matters.
type LimitChoice = fixed(Hundredths) | just_enough | just_short

pub data Trial {
  steps: List<Step>,
  picks: List<u8>,
  wait: Few,
  seasons_before: Few,
  per_season: LimitChoice,
  per_run: LimitChoice,
}

pub fn Trial.request(self) -> Request {
  model = history_of(@steps)
  names = @picks.first_items(3).map(pick => model.pick(pick))
  season = model.season + @wait
  unlimited = Rules { per_season: 10_000, per_run: 10_000, run_length: @seasons_before + 1 }
  found = unlimited.judge(model, season, names)
  rules = Rules {
    ..unlimited,
    per_season: @per_season.limit_for(found.season.share()),
    per_run: @per_run.limit_for(found.run.share()),
  }

  Request { model, names, season, rules }
}

fn LimitChoice.limit_for(self, plan_share: Int) -> Int {
  match self {
    :fixed(limit) => limit
    :just_enough => min(plan_share, 10_000)
    :just_short => (plan_share - 1).clamp(0, 10_000)
  }
}
