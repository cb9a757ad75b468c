// Limits and a tree that the tests of several modules share.
import ./record { Limits }

pub const usual_limits = Limits { per_season: 25, per_run: 40, run_length: 3 }

// A crown of 100 in 2026, of which 36 is on the limb named rival.
pub const forked = """
  season 2026
  branch trunk 0
  branch main 64 on trunk
  branch rival 4 on trunk
  branch r1 17 on rival
  branch r2 15 on rival
  """
