# Notes

## Open questions about the spec
None.

## Rules that must always hold
1. Cuts cost all the live foliage on the named branches and on everything that grows from them, and
   no other foliage. It's counted once, so a limb and one of its offshoots cost the same as the limb
   alone.
2. Dead wood, and branches that were removed earlier, add nothing to the dose or to the crown.
   Nothing lives or grows on either, and neither comes back to life. So when a branch dies, all that
   grows from it dies too. A bare limb that still carries live shoots is a live branch with 0 foliage.
3. A plan that takes live foliage fits exactly when, with the earlier cuts, it is within both the
   limit for the season and the limit for the run of seasons. Rounding never changes the verdict. A
   plan that takes none, such as an ordinary plan with no cuts, fits even if past pruning is already
   over a limit. Its report still shows where the tree stands, and any excess.
4. A refused plan shows how far over the limit it is.
5. Past pruning never makes a plan look milder than it is by itself, and neither regrowth nor an
   older cut excuses a cut that is still in the run. Regrowth makes up for dieback within a run only
   if nothing live was cut in between. Once a cut is made on the smaller crown, regrowth doesn't help
   until that cut has left the run.
6. A mistake in the input, such as a misspelled branch, is an error, and never a smaller dose. So a
   pattern has to stand for at least one branch that's still on the tree, alive or dead. One that
   matches no branch listed so far, even `*` on a tree with no branches, gets the same error as an
   unknown name. A `cut` line's patterns are judged on the tree as it stood before that line.
7. A plan's season is taken as meant, however long after the record's last season it is.
8. If a schedule is followed, and each season's cuts are added to the record as they're made, every
   season's cuts fit as an ordinary plan. No growth is assumed.
9. Each cut that's named appears in a schedule exactly once, and no other cut does. A cut is left
   over only if no season has room for it.
10. Naming more cuts at the end never moves or displaces a cut that had a season.
11. A pattern's branches cost the same as if each name had been typed.
12. A word that's exactly the name of a branch listed so far, even a removed one, is never a pattern.
    It means that branch alone.

## Other rules that a user would notice
- Limits have no defaults, and run from 0 to 100%, with up to two decimal places.
- An option that is given twice is an error, even with the same value.
- A number may have an exponent, so foliage of `1.125e3` is 1125. A limit, unlike foliage, may end in
  extra zeros, so `25.000` is 25%.
- Seasons are whole numbers from 0 and never go backward, in the record or from it to the plan. A
  season with nothing recorded still counts toward a run's length.
- Past cuts are taken as fact, even if they broke a limit.
- Giving foliage or an offshoot to a dead or removed branch is an error, and so is marking a removed
  branch dead.
- A name is case-sensitive, and is never reused, even after its branch is removed. A parent has to
  be listed before its offshoots.
- A form feed or a stray carriage return before a line's first word doesn't count as indentation.
- A dead branch that two of a plan's words cover is mentioned twice, as if it had been typed twice.
- A partial cut is modeled by listing the part that would go as an offshoot.
- The live crown, with a run's earlier cuts put back, can be at most 1,000,000,000,000 units.
- `--spread` needs at least one cut, and so does the library's `spread`. Its last season has to be one
  that `--season` would accept, so at most 9,223,372,036,854,775,807.
- A schedule marks a cut as dead wood or removed earlier only if the record has it so. One that goes
  with a limb listed above it shows 0.00 and no mark, even if it's alone in a later season.
