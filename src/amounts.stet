// The quantities that the library works in. They are exact decimals, so a plan that lands on a
// limit is never pushed to either side of it by floating-point error.

// An amount of foliage, in any one unit that the user likes, such as square meters of leaf.
pub type Amount = Decimal(2)

// No tree comes near this. It keeps an amount times a percentage inside 64 bits.
pub const max_foliage: Amount = 1_000_000_000_000

pub type Foliage = Amount where 0 <= it <= max_foliage
