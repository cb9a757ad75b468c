// A Record follows one tree through the seasons, as it grows, dies back and is pruned, and `assess`
// says whether a plan fits the user's limits.
import ./amounts { Foliage, Percent, is_rounded_up_share, max_foliage, share_of }
import ./limits {
  Limit, LimitCheck, Pruning, check_limit, is_right, is_within_limit, spares_every_crown,
}
import ./tree { Tree, TreeError }

// Consecutive seasons have consecutive numbers, as years do.
pub type Season = Int where it >= 0

// The number of seasons in a run, counting the plan's own.
pub type RunLength = Int where it >= 1

pub data Limits { per_season: Limit, per_run: Limit, run_length: RunLength }
pub data Plan { season: Season, cuts: List<Text> }

pub data Assessment {
  crown: Foliage,  // the live crown before the plan's cuts
  taken: Foliage,  // the live foliage that they would take
  dose: Percent,   // that as a share of the crown, rounded up
  season: LimitCheck,
  run: LimitCheck,
}

// A plan that takes no live foliage fits even a tree that's already over a limit, since dead wood
// may have to come down for safety.
pub fn Assessment.fits(self) -> Bool { @taken == 0 or not (@season.is_over() or @run.is_over()) }

pub data SeasonIsPast { season: Season, latest: Season }

SeasonIsPast is Shown {
  fn text(self) -> Text {
    "season {@season} is before season {@latest}, which is already recorded"
  }
}

type Entry { season: Season, pruning: Pruning }

pub type Record { pub readonly tree: Tree, pub readonly season: Season, history: List<Entry> }
  // The history is in order, and none of it is in the future.
  claim every at in 1..@history.size { @history[at - 1].season <= @history[at].season }
  claim every entry in @history { entry.season <= @season }
  // Only `cut` touches the history, so regrowth can't write off a cut.
  claim every pub method except [cut] { @history == old @history }
  // Only `begin_season` moves time on, so nothing else can push a cut out of a run.
  claim every pub method except [begin_season] { @season == old @season }
  // A change that's refused leaves no trace.
  claim every pub method { succeeds or identical(self, old self) }

// Starts the record of a tree that has no branches yet.
pub fn Record.new(season: Season) -> Record {
  claim result.season == season and result.tree.has_no_branches() and result.history.is_empty()

  Record { tree: Tree.new(), season, history: [] }
}

// What's recorded from now on happens in this season. Seasons with nothing to record can be
// skipped.
pub fn Record.begin_season(edit self, season: Season) fails SeasonIsPast {
  claim succeeds == (season >= old @season)
  claim if succeeds { @season == season and identical(@tree, old @tree) }

  @refuse_past(season)
  @season = season
}

// Adds a live branch, which may be new growth. With no parent, it's a stem from the ground.
pub fn Record.add_branch(edit self, name: Str, foliage: Foliage, parent: Str? = none)
    fails TreeError {
  claim succeeds == (old @tree).can_add_branch(name, foliage, parent)
  claim if succeeds { @tree.follows_new_branch(old @tree, name, foliage, parent) }

  @tree.add_branch(name, foliage, parent)
}

// Replaces the estimate of the foliage that a live branch carries directly, as after regrowth.
pub fn Record.set_foliage(edit self, name: Str, foliage: Foliage) fails TreeError {
  claim succeeds == (old @tree).can_set_foliage(name, foliage)
  claim if succeeds { @tree.follows_new_estimate(old @tree, name, foliage) }

  @tree.set_foliage(name, foliage)
}

// Marks a branch, and all that grows from it, as dead wood.
pub fn Record.mark_dead(edit self, name: Str) fails TreeError {
  claim succeeds == (old @tree).can_mark_dead(name)
  claim if succeeds { @tree.follows_death(old @tree, name) }

  @tree.mark_dead(name)
}

// Records cuts that were really made, whether or not they were within any limit.
pub fn Record.cut(edit self, cuts: [Text]) fails TreeError {
  claim succeeds == cuts.all(name => (old @tree).has_branch(name))
  claim if succeeds { @tree.follows_cut(old @tree, cuts) }
  claim if succeeds {
    @tree.live_crown == old @tree.live_crown - (old @tree).foliage_of_limbs(cuts)
  }

  // The history gains exactly what the crown loses.
  claim if @tree.live_crown == old @tree.live_crown {
    @history == old @history
  } else {
    @history.size == (old @history).size + 1
      and @history[..@history.size - 1] == old @history
      and @history.last() is some(entry)
      and entry.season == @season
      and entry.pruning.crown_before == old @tree.live_crown
      and entry.pruning.removed == old @tree.live_crown - @tree.live_crown
  }

  crown_before = @tree.live_crown
  removed = @tree.cut(cuts)
  if removed > 0 {
    @history.push(Entry { season: @season, pruning: Pruning { crown_before, removed } })
  }
}

// Works out a plan's dose and checks it against the limits. The tree is taken to be as it was last
// recorded, even if the plan is for a later season.
pub fn Record.assess(self, plan: Plan, limits: Limits) -> Assessment
    fails SeasonIsPast | TreeError {
  spec season_cuts = @prunings_in_run(plan.season, 1)
  spec run_cuts = @prunings_in_run(plan.season, limits.run_length)

  claim succeeds
    == (plan.season >= @season
      and plan.cuts.all(name => @tree.has_branch(name))
      and @tree.live_crown + season_cuts.sum(pruning => pruning.removed) <= max_foliage
      and @tree.live_crown + run_cuts.sum(pruning => pruning.removed) <= max_foliage)
  claim if plan.season >= @season and plan.cuts.all(name => @tree.has_branch(name)) {
    succeeds or fails TreeError.too_much_foliage
  }

  claim if succeeds {
    result.crown == @tree.live_crown
      and result.taken == @tree.foliage_of_limbs(plan.cuts)
      and is_rounded_up_share(result.dose, result.taken.units, result.crown.units)
      and is_right(result.season, season_cuts, result.crown, result.taken, limits.per_season)
      and is_right(result.run, run_cuts, result.crown, result.taken, limits.per_run)
  }

  claim if succeeds {
    result.fits()
      == (result.taken == 0
        or (meets(result.season, limits.per_season) and meets(result.run, limits.per_run)))
  }

  // Whatever the history, a plan that fits takes no more of today's crown than either limit.
  claim if succeeds and result.fits() { result.dose <= min(limits.per_season, limits.per_run) }

  // Past pruning never shows a plan as milder than it is by itself.
  claim if succeeds { result.dose <= min(result.season.share, result.run.share) }

  // Neither regrowth nor an older cut excuses a heavy one in the same season or run.
  claim if succeeds and result.fits() and result.taken > 0 {
    spares_every_crown(season_cuts, result.taken, limits.per_season)
      and spares_every_crown(run_cuts, result.taken, limits.per_run)
  }

  // A refusal always has an excess to show, and rounding never shows that as 0.
  claim if succeeds and not result.fits() { has_excess(result.season) or has_excess(result.run) }

  @refuse_past(plan.season)
  crown = @tree.live_crown
  taken = @tree.foliage_taken_by(plan.cuts)
  this_season = @prunings_since(plan.season)
  this_run = @prunings_since(first_season_of_run(plan.season, limits.run_length))
  prove this_season == season_cuts and this_run == run_cuts

  Assessment {
    crown,
    taken,
    dose: share_of(taken, crown),
    season: check_limit(this_season, crown, taken, limits.per_season),
    run: check_limit(this_run, crown, taken, limits.per_run),
  }
}

pub fn first_season_of_run(last: Season, length: RunLength) -> Season {
  max(last - (length - 1), 0)
}

fn Record.prunings_since(self, first: Season) -> List<Pruning> {
  @history.filter(entry => entry.season >= first).map(entry => entry.pruning)
}

// The prunings of the `length` seasons that end with `last`.
spec fn Record.prunings_in_run(self, last: Int, length: Int) -> List<Pruning> {
  @history.filter(entry => last - length < entry.season <= last).map(entry => entry.pruning)
}

spec fn meets(check: LimitCheck, limit: Limit) -> Bool {
  is_within_limit(check.total.units, check.baseline.units, limit)
}

spec fn has_excess(check: LimitCheck) -> Bool { check.excess > 0 and check.excess_share() > 0 }

fn Record.refuse_past(self, season: Season) {
  if season < @season { fail SeasonIsPast { season, latest: @season } }
}
