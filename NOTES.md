# Notes

## Open questions about the spec
- **Should a plan that takes no live foliage be refused when past pruning is already over a limit?**
  The spec refuses a plan that "pushes" the total over. Clearing dead wood pushes nothing, so that
  plan fits, and the report still shows the excess. Any live cut is refused.
- **Can a live shoot grow from dead wood?** We take it that it can't. When a branch dies, so does
  all that grows from it, and a new branch on dead wood is an error. A bare limb that still carries
  live shoots is a live branch with 0 foliage.
- **Should regrowth be able to make up for dieback within a run?** Today it can, but only if nothing
  live was cut in between, so a plan that was refused after dieback may fit after regrowth. Once a
  cut is made on the smaller crown, regrowth doesn't help until that cut has left the run.
- **Should a plan with no cuts be an error?** Today it fits, and the report shows where the tree
  stands. But a script that loses its branch names, as a shell does with an unquoted `#12`, also
  gets exit code 0.
- **Should a plan long after the record's last season be questioned?** Today any later season is
  taken as meant, so `--season 20277` for 2027 counts no past cuts, and a refused plan may fit.

## Rules that must always hold
1. Cutting a branch costs all the live foliage on it and on everything that grows from it, and no
   other foliage.
2. Foliage is counted once. Cutting a limb and one of its offshoots costs the same as the limb alone.
3. Dead wood, and branches that were removed earlier, add nothing to the dose or to the crown.
   Nothing grows on either, and neither comes back to life.
4. A plan that takes live foliage fits exactly when, with the earlier cuts, it is within both the
   limit for the season and the limit for the run of seasons. Rounding never changes the verdict.
5. A refused plan shows how far over the limit it is.
6. Past pruning never makes a plan look milder than it is by itself, and neither regrowth nor an
   older cut excuses a cut that is still in the run.
7. A mistake in the input, such as a misspelled branch, is an error, and never a smaller dose.

## Other rules that a user would notice
- Limits have no defaults, and run from 0 to 100%, with up to two decimal places.
- An option that is given twice is an error, even with the same value.
- A point in a number is always the decimal point. `1.500` is 1.5, and `1.5e3` is 1500.
- Seasons are whole numbers from 0 and never go backward, in the record or from it to the plan. A
  season with nothing recorded still counts toward a run's length.
- Past cuts are taken as fact, even if they broke a limit.
- Proposing a dead or removed branch is allowed, and the report says that it adds nothing. Giving
  one foliage or an offshoot is an error, and so is marking a removed branch dead.
- A name is case-sensitive, and is never reused, even after its branch is removed. A parent has to
  be listed before its offshoots.
- A partial cut is modeled by listing the part that would go as an offshoot. A lower `foliage`
  estimate shrinks the crown, and doesn't count as pruning.
- The live crown, with a run's earlier cuts put back, can be at most 1,000,000,000,000 units.
