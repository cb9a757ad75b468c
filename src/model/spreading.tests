// How the model spreads a job. For each try, it follows the whole schedule from the start.
import ./history { Model, PastCut }
import ./judging { Verdict }
import ./request { Request }

// A request to spread the cuts over this many seasons.
pub data Job { request: Request, spread: Int }

// The season of each cut that has one.
pub type Placed = Map<Text, Int>

pub fn Job.place_all(self) -> Placed {
  var placed: Placed = Map()
  while @next_placement(placed) is some((name, season)) { placed[name] = season }
  placed
}

fn Job.next_placement(self, placed: Placed) -> (Text, Int)? {
  for name in @cuts_in(placed, none) {
    for season in @seasons() {
      if @excess_with(placed, name, season) == 0 { return (name, season) }
    }
  }

  none
}

// The largest excess in the whole schedule, if this cut is added to this season.
pub fn Job.excess_with(self, placed: Placed, name: Str, tried: Int) -> Int {
  var schedule = copy placed, model = copy @request.model, largest = 0
  schedule[name] = tried
  for season in @seasons() {
    found = @prune(edit model, season, @cuts_in(schedule, season))
    if found.taken > 0 {
      largest = max(largest, max(found.season.excess, found.run.excess))
    }
  }

  largest
}

// Judges these cuts as an ordinary plan for this season, and then records them.
pub fn Job.prune(self, edit model: Model, season: Int, cuts: [Text]) -> Verdict {
  found = @request.rules.judge(model, season, cuts)
  removed = model.cut(cuts)
  if removed > 0 {
    model.past.push(PastCut { season, crown_before: found.crown, removed })
  }

  found
}

pub fn Job.seasons(self) -> List<Int> { List.filled_by(@spread, at => @request.season + at) }

// With no season, it returns the cuts that still wait.
pub fn Job.cuts_in(self, placed: Placed, season: Int?) -> List<Text> {
  var cuts = List<Text>()
  for name in @request.names {
    if placed.get(name) == season { cuts.push_unique(name) }
  }

  cuts
}
