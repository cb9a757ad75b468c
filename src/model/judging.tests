// How the model judges an ordinary plan.
import ./history { Model }

// The user's limits, in hundredths of a percent.
pub data Rules { per_season: Int, per_run: Int, run_length: Int }

// The numbers for one season, or one run of seasons.
pub data Figures { earlier: Int, total: Int, baseline: Int, limit: Int, excess: Int }

pub fn Figures.share(self) -> Int { share(@total, @baseline) }

// What should come of an ordinary plan.
pub data Verdict { crown: Int, taken: Int, season: Figures, run: Figures }

pub fn Verdict.fits(self) -> Bool { @taken == 0 or (@season.excess == 0 and @run.excess == 0) }

// The seasons of the run that ends with `last`, latest first.
pub fn Rules.run(self, last: Int) -> List<Int> {
  List.filled_by(@run_length, back => last - back).filter(past => past >= 0)
}

pub fn Rules.judge(self, model: Model, season: Int, cuts: [Text]) -> Verdict {
  var pruned = copy model
  taken = pruned.cut(cuts)
  Verdict {
    crown: model.crown(),
    taken,
    season: model.figures([season], taken, @per_season),
    run: model.figures(@run(season), taken, @per_run),
  }
}

fn Model.figures(self, seasons: [Int], taken: Int, limit: Int) -> Figures {
  recent = @past.filter(cut => seasons.has(cut.season))
  earlier = recent.sum(cut => cut.removed)
  total = earlier + taken
  uncut_crowns = List.filled_by(
    recent.size,
    at => recent[at].crown_before + recent[..at].sum(cut => cut.removed),
  )
  baseline = min(uncut_crowns.min() else @crown(), @crown() + earlier)

  // The excess is how much foliage would have to be given back.
  var excess = 0
  while (total - excess) * 10_000 > limit * baseline { excess += 1 }
  Figures { earlier, total, baseline, limit, excess }
}

// In hundredths of a percent, rounded up.
pub fn share(part: Int, crown: Int) -> Int {
  if part == 0 { 0 } else { (part * 10_000 + crown - 1) / crown }
}
