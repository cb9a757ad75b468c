// Generates a job to spread, for a generated history.
import ../model/judging { Rules }
import ../model/request { Request }
import ../model/spreading { Job }
import ./histories { Few, Step, history_of }

// The limits are drawn from those that leave a schedule something to decide.
pub data SpreadTrial {
  steps: List<Step>,
  picks: [u8; 6],
  unnamed: Few,
  wait: Few,
  seasons_before: Few,
  per_season: u8,
  per_run: u8,
  spread: Spread,
}

type Spread = Int where 1 <= it <= 5

pub fn SpreadTrial.job(self) -> Job {
  model = history_of(@steps)
  rules = Rules {
    per_season: 1000 + Int(@per_season) * 337 % 4000,
    per_run: 2000 + Int(@per_run) * 733 % 6000,
    run_length: @seasons_before + 1,
  }

  names = @picks[@unnamed..].map(pick => model.pick(pick))
  Job { request: Request { model, names, season: model.season + @wait, rules }, spread: @spread }
}
