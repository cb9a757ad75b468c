// Chooses a season for each cut of a job. Seasons are counted from the job's first, which is 0.
import ./amounts { Amount, Foliage }
import ./forecast { Forecast }
import ./tree { Remains, Tree }

// A cut with no season is still waiting. `position` is its branch's, in the tree.
pub data Cut { name: Text, position: Size, season: Size? }

// The earliest season in which adding a cut would leave the smallest excess, which is 0 if it fits.
pub data Try { name: Text, season: Size, excess: Amount }

type Found = room(at: Size, season: Size) | no_room(List<Try>)

// A schedule that's being built. Its cuts are in the order that they were named.
pub type Draft {
  pub readonly tree: read Tree,
  pub readonly forecast: Forecast,
  pub readonly cuts: List<Cut>,
}
  claim every cut in @cuts { @tree.has_branch(cut.name) }
  claim every cut in @cuts {
    if cut.season is some(season) { season < @forecast.season_count() }
  }

// Begins with every cut waiting. A name that's given twice counts only at its first place.
pub fn Draft.new(tree: Tree, forecast: Forecast, names: [Text]) -> Draft {
  proved require names.all(name => tree.has_branch(name))
  claim succeeds and every name: Text {
    result.times_named(name) == if names.has(name) { 1 } else { 0 }
  }

  cuts =
    Set.of(names).keys().map(name => Cut { name, position: tree.position_of(name), season: none })
  Draft { tree, forecast, cuts }
}

// Places cuts until there's no room for any that still waits, and returns the best try for each of
// those. Each search starts from the top, as placing an offshoot can make room for its limb.
pub fn Draft.fill(edit self) -> List<Try> {
  claim @has_no_room(result)
  claim every name: Text { @times_named(name) == (old self).times_named(name) }

  loop {
    match @search() {
      :room(at, season) => @cuts[at].season = season
      :no_room(tries) => return tries
    }
  }
}

pub fn Draft.names_in(self, season: Size) -> List<Text> {
  claim every name in result { @tree.has_branch(name) }
  claim every name: Text {
    result.count(listed => listed == name) == times_in(@cuts, name, season)
  }

  @cuts.filter(cut => cut.season == season).map(cut => cut.name)
}

// The number of seasons up to the last that has a cut.
pub fn Draft.seasons_used(self) -> Size {
  claim result <= @forecast.season_count()
  claim every cut in @cuts {
    if cut.season is some(season) { season < result }
  }

  if @cuts.filter_map(cut => cut.season).max() is some(last) { last + 1 } else { 0 }
}

// Looks for the first waiting cut that a season has room for, and the earliest such season.
fn Draft.search(self) -> Found {
  claim match result {
    :room(at, season) =>
      at < @cuts.size and @cuts[at].season is none and season < @forecast.season_count()
    :no_room(tries) => @has_no_room(tries)
  }

  stages = @stages()
  lost = stages.map(stage => stage.taken)
  var tries = List<Try>()
  for at, cut in @cuts {
    if cut.season is not none { continue }
    best = @best_try(cut.name, lost, stages.map(stage => stage.taken + stage.on_limbs[at]))
    if best.excess == 0 { return :room(at, best.season) }
    tries.push(best)
  }

  :no_room(tries)
}

// Tries adding a cut to each season. `lost` is the foliage that has gone at each stage of the
// draft, and `lost_with_cut` is the same if this cut has gone too.
fn Draft.best_try(self, name: Str, lost: [Foliage], lost_with_cut: [Foliage]) -> Try {
  claim result.name == name and result.excess >= 0 and result.season < @forecast.season_count()

  var best_season: Size? = none, least: Amount = 0
  for season in 0..@forecast.season_count() {
    // Most seasons are ruled out by their own excess, without a look at the others.
    own_excess = @forecast.excess_in(season, lost, lost_with_cut[season + 1])
    if best_season is not none and own_excess >= least { continue }

    // Once the cut is made, what has gone doesn't depend on which season it was made in.
    excess = @forecast.largest_excess(lost[..season + 1] + lost_with_cut[season + 1..])
    if best_season is none or excess < least {
      best_season = season
      least = excess
    }
  }

  Try { name, season: best_season else panic("a job has at least one season"), excess: least }
}

// What has gone, and what each cut's limb still carries, before each season and after the last.
fn Draft.stages(self) -> List<Remains> {
  limbs = @cuts.map(cut => cut.position)
  var made = List<Size>(), stages: List<Remains> = [@tree.remains_after([], limbs)]
  for season in 0..@forecast.season_count() {
    added = @cuts.filter_map(cut => if cut.season == season { cut.position } else { none })
    made.extend(added)
    stages.push(if added.is_empty() { stages[season] } else { @tree.remains_after(made, limbs) })
  }

  stages
}

// Whether there's one try for each waiting cut, and each of them is over a limit.
pub spec fn Draft.has_no_room(self, tries: [Try]) -> Bool {
  (every best in tries { @is_miss(best) }) and every name: Text {
    tries.count(best => best.name == name) == times_in(@cuts, name, none)
  }
}

spec fn Draft.is_miss(self, best: Try) -> Bool {
  @tree.has_branch(best.name) and best.excess > 0 and best.season < @forecast.season_count()
}

pub spec fn Draft.times_named(self, name: Str) -> Int { @cuts.count(cut => cut.name == name) }

pub spec fn times_in(cuts: [Cut], name: Str, season: Size?) -> Int {
  cuts.count(cut => cut.name == name and cut.season == season)
}

pub spec fn times_before(cuts: [Cut], name: Str, end: Int) -> Int {
  cuts.count(cut => cut.name == name and cut.season is some(season) and season < end)
}
