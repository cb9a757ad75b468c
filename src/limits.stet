// Checks proposed cuts, together with the earlier cuts in a run of seasons, against one limit.
// A single season is checked in the same way, as a run of one.
import ./amounts { Amount, Foliage, Percent, is_rounded_up_share, max_foliage, share_of }
import ./tree { TreeError }

pub type Limit = Percent where 0 <= it <= 100

// Cuts that were made together, and took some live foliage.
pub data Pruning { crown_before: Foliage, removed: Foliage } where 0 < removed <= crown_before

pub data LimitCheck {
  limit: Limit,
  earlier: Foliage,   // what the earlier cuts in the run took
  total: Foliage,     // that, and what the plan would take
  baseline: Foliage,  // the crown that the total is measured against
  share: Percent,     // the total as a share of the baseline, rounded up
  allowed: Foliage,   // the largest total that's within the limit
  excess: Foliage,    // how far the total is over that, or 0
}

pub fn LimitCheck.is_over(self) -> Bool { @excess > 0 }

// The excess in percentage points.
pub fn LimitCheck.excess_share(self) -> Percent {
  claim result == if @share > @limit { @share - @limit } else { 0 }

  max(@share - @limit, 0)
}

// `recent` holds the run's earlier prunings, oldest first, and `crown` is the live crown today.
pub fn check_limit(
  recent: [Pruning],
  crown: Foliage,
  proposed: Foliage,
  limit: Limit,
) -> LimitCheck {
  require proposed <= crown
  claim fails == (crown + recent.sum(pruning => pruning.removed) > max_foliage)
  claim if succeeds { is_right(result, recent, crown, proposed, limit) }

  // Past pruning never gets a plan through that is over the limit by itself.
  claim if succeeds and not result.is_over() { is_within_limit(proposed.units, crown.units, limit) }

  // Nor does it make the plan's share look smaller than it is by itself.
  claim if succeeds { proposed.units * 10_000 <= result.share.units * crown.units }

  // Neither regrowth nor an older cut excuses a heavy one.
  claim if succeeds and not result.is_over() { spares_every_crown(recent, proposed, limit) }

  // The baseline is the smallest that the crown has been, at any of the cuts or today, with the
  // cuts before then put back. So regrowth can't dilute an earlier cut, and foliage that has died
  // can't dilute a later one.
  var earlier: Foliage = 0, smallest_crown: Foliage = max_foliage
  for at, pruning in recent {
    invariant earlier == recent[..at].sum(done => done.removed) and crown + earlier <= max_foliage

    smallest_crown = min(smallest_crown, pruning.crown_before + earlier)
    if crown + earlier + pruning.removed > max_foliage { fail TreeError.too_much_foliage }
    earlier += pruning.removed
  }

  baseline = min(smallest_crown, crown + earlier)
  total = earlier + proposed
  allowed = largest_total(baseline, limit)
  share = share_of(total, baseline)
  LimitCheck { limit, earlier, total, baseline, share, allowed, excess: max(total - allowed, 0) }
}

// The most that a limit allows to be taken from this crown.
pub fn largest_total(baseline: Foliage, limit: Limit) -> Foliage {
  // Totals are whole hundredths, so rounding this down doesn't change which of them are within it.
  Amount.units(baseline.units * limit.units / 10_000)
}

// Compares a share with a limit exactly. Both amounts are in hundredths.
pub spec fn is_within_limit(taken: Int, crown: Int, limit: Limit) -> Bool {
  taken * 10_000 <= limit.units * crown
}

// Whether all that's taken from any of these cuts onward, with the plan, is within the limit for
// the crown that stood before that cut.
pub spec fn spares_every_crown(recent: [Pruning], proposed: Foliage, limit: Limit) -> Bool {
  every at, pruning in recent {
    taken_since = recent[at..].sum(later => later.removed) + proposed
    is_within_limit(taken_since.units, pruning.crown_before.units, limit)
  }
}

// The smallest crown that any of these cuts was made on, with the cuts before it put back.
spec fn smallest_uncut_crown(recent: [Pruning]) -> Amount {
  claim every at, pruning in recent {
    result <= pruning.crown_before + recent[..at].sum(other => other.removed)
  }

  last = recent.last() else return max_foliage
  before = recent[..recent.size - 1]
  min(smallest_uncut_crown(before), last.crown_before + before.sum(other => other.removed))
}

// What every number in a check means.
pub spec fn is_right(
  check: LimitCheck,
  recent: [Pruning],
  crown: Foliage,
  proposed: Foliage,
  limit: Limit,
) -> Bool {
  earlier = recent.sum(pruning => pruning.removed)
  total = check.total.units
  baseline = check.baseline.units

  check.limit == limit
    and check.earlier == earlier
    and check.total == earlier + proposed
    and check.baseline == min(smallest_uncut_crown(recent), crown + earlier)
    and is_rounded_up_share(check.share, total, baseline)
    and is_within_limit(check.allowed.units, baseline, limit)
    and not is_within_limit(check.allowed.units + 1, baseline, limit)
    and check.excess == max(check.total - check.allowed, 0)
    and (check.excess == 0) == is_within_limit(total, baseline, limit)
    and (check.excess == 0) == (check.share <= limit)
}
