// The quantities that the library works in. They are exact decimals, so a plan that lands on a
// limit is never pushed to either side of it by floating-point error.

// An amount of foliage, in any one unit that the user likes, such as square meters of leaf.
pub type Amount = Decimal(2)

// No tree comes near this. It keeps an amount times a percentage inside 64 bits.
pub const max_foliage: Amount = 1_000_000_000_000

pub type Foliage = Amount where 0 <= it <= max_foliage

pub type Percent = Decimal(2)

// 100%, counted in a Percent's units.
const whole = 10_000

// Returns `part` as a percentage of `crown`. It's rounded up, so that a share that is over a limit
// never reads as equal to it. No foliage is 0% of any crown, even a bare one.
pub fn share_of(part: Foliage, crown: Foliage) -> Percent {
  require part == 0 or crown > 0
  claim is_rounded_up_share(result, part.units, crown.units)

  if part == 0 { return 0 }
  Percent.units((part.units * whole).ceil_div(crown.units))
}

pub spec fn is_rounded_up_share(share: Percent, part: Int, crown: Int) -> Bool {
  if part == 0 { return share == 0 }
  (share.units - 1) * crown < part * 10_000 <= share.units * crown
}

expect share_of(25, 100) == 25
expect share_of(1, 3) == 33.34
expect share_of(0.01, max_foliage) == 0.01
expect share_of(max_foliage, 0.01) == 10_000_000_000_000_000
expect share_of(0, 0) == 0
