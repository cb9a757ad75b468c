// Spreads a job over several seasons, and works out what each would take. No growth is assumed.
import ./amounts { Amount, Foliage }
import ./draft { Cut, Draft, Try, times_in }
import ./forecast { Forecast }
import ./record { Assessment, Limits, Plan, Record, Season }
import ./tree { Condition, Tree, TreeError }

pub type SeasonCount = Int where 1 <= it <= 50

pub data Schedule {
  seasons: List<ScheduledSeason>,  // from the plan's season to the last that has a cut
  left_over: List<LeftOver>,       // in the order that they were named
}

pub data ScheduledSeason {
  season: Season,
  cuts: List<ScheduledCut>,  // in the order that they were named
  assessment: Assessment,    // of those cuts as an ordinary plan, after the earlier seasons' cuts
}

pub data ScheduledCut {
  name: Text,
  adds: Foliage,         // the live foliage that it takes, and that no cut listed before it does
  condition: Condition,  // as the record has it, before any of the schedule
}

// A cut that no season has room for.
pub data LeftOver {
  name: Text,
  foliage: Foliage,     // what its limb still carries after the whole schedule
  excess: Amount,       // the least that adding it to a season would put the schedule over a limit
  best_season: Season,  // the earliest season that gives that excess
}

pub fn Schedule.fits(self) -> Bool { @left_over.is_empty() }

pub type SpreadError = no_cuts | too_late

SpreadError is Shown {
  fn text(self) -> Text {
    match self {
      :no_cuts => "there are no cuts to spread: name at least one branch"
      :too_late => "the cuts can't be spread past season {Int.max_value()}"
    }
  }
}

// Gives each of the plan's cuts a season, out of `count` that start with the plan's own.
pub fn spread(record: Record, plan: Plan, limits: Limits, count: SeasonCount) -> Schedule {
  claim if plan.season >= record.season
      and plan.season + count - 1 <= Int.max_value()
      and not plan.cuts.is_empty()
      and plan.cuts.all(name => record.tree.has_branch(name)) {
    succeeds or fails TreeError.too_much_foliage
  } else {
    fails
  }

  // Each cut that's named appears exactly once, and no other does.
  claim if succeeds {
    every name: Text {
      result.times_listed(name) == if plan.cuts.has(name) { 1 } else { 0 }
    }
  }

  claim if succeeds {
    result.seasons.size <= count and are_safe(result.seasons, plan.season, limits)
  }

  claim if succeeds {
    every cut in result.left_over {
      cut.excess > 0 and plan.season <= cut.best_season < plan.season + count
    }
  }

  _ = record.assess(plan, limits)  // What's wrong input for a plan is wrong here too.
  if plan.cuts.is_empty() { fail SpreadError.no_cuts }
  if plan.season > Int.max_value() - (count - 1) { fail SpreadError.too_late }

  var draft = Draft.new(record.tree, Forecast.new(record, plan.season, count, limits), plan.cuts)
  tries = draft.fill()

  // The figures come from following the draft on a copy of the record, as the user will.
  var pruned = copy record
  seasons = follow_draft(edit pruned, draft, plan.season, limits)
  Schedule { seasons, left_over: list_left_over(tries, plan.season, pruned.tree) }
}

// Makes the draft's cuts on the record, a season at a time, starting with `first`.
fn follow_draft(
  edit pruned: Record,
  draft: Draft,
  first: Season,
  limits: Limits,
) -> List<ScheduledSeason> {
  proved require first >= pruned.season and pruned.tree.has_branches_of(draft.tree)
  claim succeeds or fails TreeError.too_much_foliage
  claim pruned.tree.has_branches_of(draft.tree)
  claim if succeeds {
    result.size <= draft.forecast.season_count() and are_safe(result, first, limits)
  }

  claim if succeeds {
    every name: Text {
      times_scheduled(result, name) + times_in(draft.cuts, name, none) == draft.times_named(name)
    }
  }

  var seasons = List<ScheduledSeason>()
  for at in 0..draft.seasons_used() {
    invariant seasons.size == at and are_safe(seasons, first, limits)
    invariant pruned.season <= first + at and pruned.tree.has_branches_of(draft.tree)
    invariant every name: Text {
      times_scheduled(seasons, name) == times_before(draft.cuts, name, at)
    }

    plan = Plan { season: first + at, cuts: draft.names_in(at) }
    listed = follow(edit pruned, plan, limits, draft.tree)
    prove every name: Text {
      listed.cuts.count(cut => cut.name == name) == times_in(draft.cuts, name, at)
    }

    seasons.push(listed)
  }

  seasons
}

// Assesses one season's cuts as an ordinary plan, and then records them as made. `recorded` is the
// tree before any of the schedule.
fn follow(edit pruned: Record, plan: Plan, limits: Limits, recorded: Tree) -> ScheduledSeason {
  proved require plan.season >= pruned.season and pruned.tree.has_branches_of(recorded)
  proved require plan.cuts.all(name => recorded.has_branch(name))
  claim succeeds or fails TreeError.too_much_foliage
  claim pruned.tree.has_branches_of(recorded)
  claim if succeeds {
    result.season == plan.season
      and result.cuts.map(cut => cut.name) == plan.cuts
      and result.assessment == (old pruned).assess(plan, limits)
      and is_safe(result, limits)
      and pruned.season == plan.season
      and pruned.tree.follows_cut(old pruned.tree, plan.cuts)
  }

  assessment = pruned.assess(plan, limits)
  if not assessment.fits() { panic("the forecast found room in a season that has none") }

  cuts = List.filled_by(plan.cuts.size, at => {
    name = plan.cuts[at]
    taken_before = pruned.tree.foliage_taken_by(plan.cuts[..at])
    adds = pruned.tree.foliage_taken_by(plan.cuts[..at + 1]) - taken_before
    ScheduledCut { name, adds, condition: recorded.condition_of(name) }
  })

  pruned.begin_season(plan.season)
  pruned.cut(plan.cuts)
  ScheduledSeason { season: plan.season, cuts, assessment }
}

// `pruned` is the tree after the whole schedule.
fn list_left_over(tries: [Try], first: Season, pruned: Tree) -> List<LeftOver> {
  proved require tries.all(best => pruned.has_branch(best.name))
  claim succeeds and result.size == tries.size and every at, best in tries {
    result[at].excess == best.excess and result[at].best_season == first + best.season
  }

  claim succeeds and every name: Text {
    result.count(cut => cut.name == name) == tries.count(best => best.name == name)
  }

  tries.map(best => LeftOver {
    name: best.name,
    foliage: pruned.foliage_taken_by([best.name]),
    excess: best.excess,
    best_season: first + best.season,
  })
}

// Whether the seasons run on from `first`, and each is safe.
spec fn are_safe(seasons: [ScheduledSeason], first: Season, limits: Limits) -> Bool {
  every at, listed in seasons { listed.season == first + at and is_safe(listed, limits) }
}

// Whether a season's cuts fit, and take no more of the crown before them than either limit.
spec fn is_safe(listed: ScheduledSeason, limits: Limits) -> Bool {
  listed.assessment.fits() and listed.assessment.dose <= min(limits.per_season, limits.per_run)
}

spec fn Schedule.times_listed(self, name: Str) -> Int {
  times_scheduled(@seasons, name) + @left_over.count(cut => cut.name == name)
}

spec fn times_scheduled(seasons: [ScheduledSeason], name: Str) -> Int {
  seasons.sum(listed => listed.cuts.count(cut => cut.name == name))
}

// How many of a draft's cuts have this name, and a season before `end`.
spec fn times_before(cuts: [Cut], name: Str, end: Int) -> Int {
  cuts.count(cut => cut.name == name and cut.season is some(season) and season < end)
}
