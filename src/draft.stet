// Chooses a season for each cut of a job. Seasons are counted from the job's first, which is 0.
import ./amounts { Amount, Foliage }
import ./forecast { Forecast }
import ./tree { Remains, Tree }

// A cut with no season is still waiting. `position` is its branch's, in the tree.
pub data Cut { name: Text, position: Size, season: Size? }

// The earliest season in which adding a cut would leave the smallest excess, which is 0 if it fits.
pub data Try { name: Text, season: Size, excess: Amount }

// A season for a cut, which is given by its place among the draft's cuts.
data Placement { cut: Size, season: Size }

type Found = room(Placement) | no_room(List<Try>)

// A schedule that's being built. Its cuts are in the order that they were named.
pub type Draft {
  pub readonly tree: read Tree,
  pub readonly forecast: Forecast,
  pub readonly cuts: List<Cut>,
}
  claim every cut in @cuts { @tree.has_branch(cut.name) }
  claim every cut in @cuts {
    if cut.season is some(season) { season < @forecast.season_count() }
  }

// Begins with every cut waiting. A name that's given twice counts only at its first place.
pub fn Draft.new(tree: Tree, forecast: Forecast, names: [Text]) -> Draft {
  proved require names.all(name => tree.has_branch(name))
  claim succeeds and every name: Text {
    result.times_named(name) == if names.has(name) { 1 } else { 0 }
  }

  cuts =
    Set.of(names).keys().map(name => Cut { name, position: tree.position_of(name), season: none })
  Draft { tree, forecast, cuts }
}

// Places cuts until there's no room for any that still waits, and returns the best try for each of
// those. Each search starts from the top, as placing an offshoot can make room for its limb.
pub fn Draft.fill(edit self) -> List<Try> {
  claim @has_no_room(result)
  claim every name: Text { @times_named(name) == (old self).times_named(name) }

  loop {
    match @search() {
      :room(found) => @cuts[found.cut].season = found.season
      :no_room(tries) => return tries
    }
  }
}

pub fn Draft.names_in(self, season: Size) -> List<Text> {
  claim every name in result { @tree.has_branch(name) }
  claim every name: Text {
    result.count(listed => listed == name) == times_in(@cuts, name, season)
  }

  @cuts.filter(cut => cut.season == season).map(cut => cut.name)
}

// The number of seasons up to the last that has a cut.
pub fn Draft.seasons_used(self) -> Size {
  claim result <= @forecast.season_count()
  claim every cut in @cuts {
    if cut.season is some(season) { season < result }
  }

  if @cuts.filter_map(cut => cut.season).max() is some(last) { last + 1 } else { 0 }
}

// Looks for the first waiting cut that a season has room for, and the earliest such season.
fn Draft.search(self) -> Found {
  claim match result {
    :room(found) => found.cut < @cuts.size
      and @cuts[found.cut].season is none
      and found.season < @forecast.season_count()
    :no_room(tries) => @has_no_room(tries)
  }

  losses = @losses()
  var tries = List<Try>()
  for at, cut in @cuts {
    if cut.season is not none { continue }
    best = @best_try(at, losses)
    if best.excess == 0 { return :room(Placement { cut: at, season: best.season }) }
    tries.push(best)
  }

  :no_room(tries)
}

// Tries adding a waiting cut to each season.
fn Draft.best_try(self, cut: Size, losses: Losses) -> Try {
  claim result.name == @cuts[cut].name
    and result.excess >= 0
    and result.season < @forecast.season_count()

  var best = Try {
    name: @cuts[cut].name,
    season: 0,
    excess: @forecast.largest_excess(other => losses.before(other, Placement { cut, season: 0 })),
  }

  for season in 1..@forecast.season_count() {
    added = Placement { cut, season }

    // Most seasons are ruled out by their own excess, without a look at the others.
    if @forecast.excess_in(season, other => losses.before(other, added)) >= best.excess { continue }

    excess = @forecast.largest_excess(other => losses.before(other, added))
    if excess < best.excess { best = Try { ..best, season, excess } }
  }

  best
}

// What a draft's cuts take as the seasons pass. It's measured once for a whole search, so that no
// try has to walk the tree. There's a stage before each season, and one after the last. Each has
// what's gone by then, and what the limb of each of the draft's cuts still carries.
type Losses { stages: List<Remains> }

fn Draft.losses(self) -> Losses {
  limbs = @cuts.map(cut => cut.position)
  var made = List<Size>(), stages: List<Remains> = [@tree.remains_after([], limbs)]
  for season in 0..@forecast.season_count() {
    added = @cuts.filter_map(cut => if cut.season == season { cut.position } else { none })
    made.extend(added)
    stages.push(if added.is_empty() { stages[season] } else { @tree.remains_after(made, limbs) })
  }

  Losses { stages }
}

// All the live foliage that would be gone before this season, if one more cut were added. Once
// it's made, that includes whatever its limb would still have carried.
fn Losses.before(self, season: Size, added: Placement) -> Foliage {
  stage = @stages[season]
  if added.season < season { stage.taken + stage.on_limbs[added.cut] } else { stage.taken }
}

// Whether there's one try for each waiting cut, and each of them is over a limit.
pub spec fn Draft.has_no_room(self, tries: [Try]) -> Bool {
  (every best in tries { @is_miss(best) }) and every name: Text {
    tries.count(best => best.name == name) == times_in(@cuts, name, none)
  }
}

spec fn Draft.is_miss(self, best: Try) -> Bool {
  @tree.has_branch(best.name) and best.excess > 0 and best.season < @forecast.season_count()
}

pub spec fn Draft.times_named(self, name: Str) -> Int { @cuts.count(cut => cut.name == name) }

pub spec fn times_in(cuts: [Cut], name: Str, season: Size?) -> Int {
  cuts.count(cut => cut.name == name and cut.season == season)
}
