// Chooses a season for each cut of a job. Seasons are counted from the job's first, which is 0.
import ./amounts { Amount, Foliage }
import ./forecast { Forecast }
import ./tree { Tree }

// A cut with no season is still waiting.
pub data Cut { name: Text, season: Size? }

// A schedule that's being built. Its cuts are in the order that they were named.
pub type Draft { tree: read Tree, forecast: Forecast, pub readonly cuts: List<Cut> }

// Begins with every cut waiting. A name that's given twice counts only at its first place.
pub fn Draft.new(tree: Tree, forecast: Forecast, names: [Text]) -> Draft {
  Draft { tree, forecast, cuts: Set.of(names).keys().map(name => Cut { name, season: none }) }
}

// Places cuts until there's no room for any that still waits. Each search starts from the top, as
// placing an offshoot can make room for a limb that was named before it.
pub fn Draft.fill(edit self) {
  while @first_with_room() is some((at, season)) { @cuts[at].season = season }
}

// The cuts in this season, or with none, those that still wait.
pub fn Draft.names_in(self, season: Size?) -> List<Text> {
  @cuts.filter(cut => cut.season == season).map(cut => cut.name)
}

// The number of seasons up to the last that has a cut.
pub fn Draft.seasons_used(self) -> Size {
  if @cuts.filter_map(cut => cut.season).max() is some(last) { last + 1 } else { 0 }
}

// The earliest season in which adding this cut would leave the smallest excess, and that excess.
pub fn Draft.best_try(self, name: Str) -> (Size, Amount) {
  excesses = @excesses(name, @losses([]))
  season = excesses.find_min_by(excess => excess) else panic("a job has at least one season")
  (season, excesses[season])
}

// The position of the first waiting cut that a season has room for, and the earliest such season.
fn Draft.first_with_room(self) -> (Size, Size)? {
  lost = @losses([])
  for at, cut in @cuts {
    if cut.season is none and @excesses(cut.name, lost).find(0) is some(season) {
      return (at, season)
    }
  }

  none
}

// For each season, the largest excess that the draft would have if this cut were added there.
fn Draft.excesses(self, name: Str, lost: [Foliage]) -> List<Amount> {
  // Once the cut is made, what has gone doesn't depend on which season it was made in.
  lost_with_cut = @losses([name])
  List.filled_by(
    @forecast.season_count(),
    season => @forecast.largest_excess(lost[..season + 1] + lost_with_cut[season + 1..]),
  )
}

// The foliage that has gone before each season, and after the last, if `extra` has gone too.
fn Draft.losses(self, extra: [Text]) -> List<Foliage> {
  List.filled_by(
    @forecast.season_count() + 1,
    season => @tree.foliage_taken_by(@names_before(season) + extra),
  )
}

fn Draft.names_before(self, end: Int) -> List<Text> {
  @cuts.filter(cut => cut.season is some(season) and season < end).map(cut => cut.name)
}
