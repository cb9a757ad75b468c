// Spreads a job over several seasons, and works out what each would take. No growth is assumed.
import ./amounts { Amount, Foliage }
import ./draft { Draft }
import ./forecast { Forecast }
import ./record { Assessment, Limits, Plan, Record, Season }
import ./tree { Condition }

pub type SeasonCount = Int where 1 <= it <= 50

pub data Schedule {
  seasons: List<ScheduledSeason>,  // from the plan's season to the last that has a cut
  left_over: List<LeftOver>,       // in the order that they were named
}

pub data ScheduledSeason {
  season: Season,
  cuts: List<ScheduledCut>,  // in the order that they were named
  assessment: Assessment,    // of those cuts as an ordinary plan, after the earlier seasons' cuts
}

pub data ScheduledCut {
  name: Text,
  adds: Foliage,         // the live foliage that it takes, and that no cut listed before it does
  condition: Condition,  // as the record has it, before any of the schedule
}

// A cut that no season has room for.
pub data LeftOver {
  name: Text,
  foliage: Foliage,     // what its limb still carries after the whole schedule
  excess: Amount,       // the least that adding it to a season would put the schedule over a limit
  best_season: Season,  // the earliest season that gives that excess
}

pub fn Schedule.fits(self) -> Bool { @left_over.is_empty() }

pub type SpreadError = no_cuts | too_late

SpreadError is Shown {
  fn text(self) -> Text {
    match self {
      :no_cuts => "there are no cuts to spread: name at least one branch"
      :too_late => "the cuts can't be spread past season {Int.max_value()}"
    }
  }
}

// Gives each of the plan's cuts a season, out of `count` that start with the plan's own.
pub fn spread(record: Record, plan: Plan, limits: Limits, count: SeasonCount) -> Schedule {
  _ = record.assess(plan, limits)  // What's wrong input for a plan is wrong here too.
  if plan.cuts.is_empty() { fail SpreadError.no_cuts }
  if plan.season > Int.max_value() - (count - 1) { fail SpreadError.too_late }

  var draft = Draft.new(record.tree, Forecast.new(record, plan.season, count, limits), plan.cuts)
  draft.fill()

  // The figures come from following the draft on a copy of the record, as the user will.
  var pruned = copy record, seasons = List<ScheduledSeason>()
  for at in 0..draft.seasons_used() {
    season_plan = Plan { season: plan.season + at, cuts: draft.names_in(at) }
    assessment = pruned.assess(season_plan, limits)
    if not assessment.fits() { panic("the forecast found room in a season that has none") }

    pruned.begin_season(season_plan.season)
    var cuts = List<ScheduledCut>()
    for name in season_plan.cuts {
      crown_before = pruned.tree.live_crown
      pruned.cut([name])
      adds = crown_before - pruned.tree.live_crown
      cuts.push(ScheduledCut { name, adds, condition: record.tree.condition_of(name) })
    }

    seasons.push(ScheduledSeason { season: season_plan.season, cuts, assessment })
  }

  left_over = draft.names_in(none).map(name => {
    (best, excess) = draft.best_try(name)
    foliage = pruned.tree.foliage_taken_by([name])
    LeftOver { name, foliage, excess, best_season: plan.season + best }
  })

  Schedule { seasons, left_over }
}
