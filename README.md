# dose

A library and a small command that work out a pruning plan's *dose*: the share of a tree's live
crown that the cuts would take. They check it against your limits for one season and for a run of
seasons, and can spread a job that's too big over several seasons.

Build it with `stet build -o tmp/dose`. Then name the tree's record, the branches that you propose
to cut, and your limits:

    $ tmp/dose examples/oak.txt north sprout --season 2027 --season-limit 25 --run-limit 40 --run-length 3
    Dose: 16.67% of the live crown (15.00 of 90.00)

                   Earlier  With plan  Allowed   Crown   Share   Limit
    season 2027       0.00      15.00    22.50   90.00  16.67%  25.00%
    run 2025-2027    28.00      43.00    40.00  100.00  43.00%  40.00%

    Over the limit for run 2025-2027 by 3.00 of foliage (3.00 percentage points).
    REFUSED: the plan doesn't fit the limits.

It exits with 0 if the plan fits, 1 if it's refused, 2 if the input is wrong, and 3 if the report
couldn't be written. It never changes the record: once you've made the cuts, add them yourself.

Quote a name that begins with `#`, as in `'#12'`, or your shell may drop it, and the rest of the
line, before the command sees them. Put a name that begins with `-` last, after `--`.

## The record
A text file tells the tree's story in order, one event to a line, as
[examples/oak.txt](examples/oak.txt) does. Begin with a season, and the tree as it stood before the
earliest pruning that you want counted.

| Line | Meaning |
|-|-|
| `season 2026` | What follows happened in this season. Consecutive seasons have consecutive numbers. |
| `branch NAME FOLIAGE on PARENT` | A live branch, and the foliage that it carries directly. Without `on PARENT`, it's a stem from the ground. |
| `foliage NAME FOLIAGE` | A new estimate for a branch. Record regrowth with this, or with new branches. |
| `dead NAME` | This branch is dead, and so is all that grows from it. |
| `cut NAME...` | These were removed, with all that grows from them. A name may be a pattern. |

Foliage is in any one unit that you like, with up to two decimal places. A figure that ends in a point
and three or more digits is an error, even if they're zeros, since `1.500` may mean 1,500. Write `1500`
or `1.50`.

A name is one word, in any script. A pattern could miss one that isn't what it looks like, so a
`branch` line is an error if its new name has a white-space, control or invisible (default-ignorable)
character, or isn't in Unicode's composed form, NFC. The error says which, and gives the characters'
codes. Zero-width joiners and variation selectors count as invisible, even inside an emoji. Comments
aren't held to this rule.

A `#` begins a comment if it starts the line or stands alone. Lines end with LF or CR LF. Any other
line break in the middle of one, such as a lone carriage return, is an error.

A `branch` line with no `on PARENT` is an error if it's indented further than the record's first
`branch` line. Each leading space or tab counts as one. Otherwise indentation is ignored, so it never
chooses a parent.

## Naming a family of branches
A word that ends in `*` is a pattern. It stands for the branches whose names begin with all that
comes before that last `*`, in the order that the record lists them. So `sprout-*` covers `sprout-1`,
`sprout-2` and so on, and `*` alone is the whole tree. Case matters, and a `*` anywhere else is an
ordinary character.

**Quote a pattern on the command line,** or your shell may swap it for the names of files. Here,
`'s*'` stands for `south sprout stub`, and the report reads as if you had typed those:

    $ tmp/dose examples/oak.txt 's*' --season 2027 --season-limit 30 --run-limit 60 --run-length 3
    Dose: 25.56% of the live crown (23.00 of 90.00)
      stub is dead wood, and adds nothing

                   Earlier  With plan  Allowed   Crown   Share   Limit
    season 2027       0.00      23.00    27.00   90.00  25.56%  30.00%
    run 2025-2027    28.00      51.00    60.00  100.00  51.00%  60.00%

    FITS: the plan is within both limits.

- Patterns can be mixed with names and with each other. With `--spread`, each of a pattern's branches
  is a cut of its own.
- In the record, only `cut` lines take patterns. Write `cut sprout-*`, with no quotes. It covers only
  the branches listed above that line.
- A pattern covers dead wood, and skips branches that were removed earlier, as `south-low` was.
- A pattern that matches nothing still on the tree is an error, though you may name a removed branch
  outright. A `cut` line's patterns are judged on the tree as it stood before that line, so its words
  may overlap.
- A word that's exactly the name of a branch listed so far means that branch alone. If there's one
  named `tag*`, write `tag**` for all those that begin with `tag*`.

## How a plan is judged
The dose is measured against the live crown as it was last recorded.

Each limit applies to a total: the plan, and the earlier cuts in the same season or run. A run ends
with the plan's season. The total is measured against the smallest of these crowns:

- the live crown just before each of those earlier cuts that took live foliage, with the ones before
  it put back, so that regrowth doesn't dilute a cut
- today's live crown with all those earlier cuts put back, so that foliage which has since died
  doesn't dilute new ones

A total that lands exactly on a limit is within it. The comparison is exact, and the percentages
that you see are rounded up. A plan that takes no live foliage always fits.

## Spreading a job over several seasons
Add `--spread N` to give each cut a season, out of N that start with `--season`. N is from 1 to 50.
Name the cuts most urgent first. A name that's given twice counts only at its first place.

    $ tmp/dose examples/oak.txt leader north stub --season 2027 --season-limit 25 --run-limit 40 --run-length 3 --spread 5
    season 2027: 12.00 of 90.00, season share 13.34%, run share 40.00%
      north 12.00
      stub 0.00 (dead wood)
    left over: leader 46.00, over by 26.50 at best (season 2028)
    REFUSED: some cuts are left over.

It exits with 0 if every cut has a season, and 1 if some are left over.

**No growth is assumed.** Each season is judged as an ordinary plan, on the tree as it was last
recorded, less the schedule's earlier cuts. If you record growth or dieback, work it out again.

The first-named waiting cut that some season has room for goes in the earliest such season, and this
repeats until no cut can be added. There's room if every season of the schedule still fits. A placed
cut never moves. So a limb that's too big at first may get a season once an offshoot that you also
named has one.

A season's line has the live foliage taken, the live crown before it, and the two shares from its
ordinary report. Each cut shows the live foliage that it adds to all those listed above it. A
left-over cut shows what its limb still carries after the whole schedule. Adding it to any season
would put the schedule over a limit, and "over by" is the largest excess for the season where that's
smallest.

On 2,000 branches over 20 seasons, a hundred cuts take a few seconds at most, and all 2,000 take under
ten. The time grows with the number of cuts times the number of branches, so `'*'` on 10,000 branches
can take ten seconds or more.

## The library
Add it to your Stet project with `stet add DIR arbor/dose`, where DIR is this folder and `arbor` is
any scope that you like. [dose.stet](dose.stet) lists what it offers. It uses no files.

```stet
import arbor/dose { Limits, Plan, Record }

test "a second year's pruning" {
  var oak = Record.new(2026)
  oak.add_branch("trunk", 60)
  oak.add_branch("north", 25, "trunk")
  oak.add_branch("south", 15, "trunk")
  oak.cut(["north"])

  limits = Limits { per_season: 25, per_run: 35, run_length: 3 }
  assessment = oak.assess(Plan { season: 2027, cuts: ["south"] }, limits)
  expect assessment.dose == 20 and not assessment.fits() and assessment.run.excess == 5
}
```

`dose.read_record` makes a Record from text, and `dose.report` words an assessment.
`dose.spread(record, plan, limits, n)` returns a Schedule as data, with its `seasons` and the cuts
that are `left_over`, and `dose.report_schedule` words it.

`dose.read_record` has the same rules as the command, and takes patterns. A Plan and a Record's methods
take only names, which may be any text.
`dose.expand(record, ["sprout-*", "north"])` turns words into those names. It keeps a word that
matches no branch, so that `assess`, `spread` or `cut` then fails with `unknown_branch`. It fails
with `spent_pattern` if a pattern matches only removed branches.

## What's proved, and what's tested
The proofs are about the answers that you get. They don't rule out a crash or a long wait. Arithmetic
and indexes that aren't proved safe are checked as the program runs, and stop it if they go wrong.

Proved of a Record and its tree:

- A plan costs exactly the foliage on the named branches and on all that grows from them. Adding a
  cut never lowers the cost, and adding one inside a limb that's already going doesn't raise it.
- A cut leaves its limbs removed. A death leaves its limb dead, apart from what was already removed.
  A new branch or a new estimate is stored as given. None of these touches another branch.
- Dead wood and removed branches carry no foliage, have no live offshoots and never come back to life.
- A change is refused exactly when it names an unknown branch, reuses a name, grows something on dead
  or removed wood, marks a removed branch dead, makes the crown too large to count, or goes back to
  an earlier season. A refused change leaves the Record as it was.
- Only `begin_season` changes the season, and it changes nothing else.
- A recorded cut adds to the history exactly what the crown lost, and nothing else changes the history.
- The dose, the totals, the excess foliage and the verdict follow "How a plan is judged".
- Whatever the history, a plan that fits takes no more of today's crown than either limit, and the
  share for its season or its run is never below its dose.
- Regrowth never excuses an earlier cut in the run. If a plan takes live foliage and fits, then that
  cut, the later ones and the plan are together within the run's limit, measured against the crown
  just before that cut. The same goes for the season and its limit.
- A refused plan has an excess above 0, both in foliage and in percentage points.
- A plan gets no verdict exactly when it names an unknown branch, its season is past, or the foliage
  is too much to count.

Proved of the patterns among the proposed cuts, and of `dose.expand`:

- Each pattern is replaced by exactly the names that "Naming a family of branches" describes, in the
  record's order. So they cost the same as if they had been typed.
- A list of words that are all names of branches stays as it is.
- A word that matches no branch is never dropped, so it's an error. No other word gives an unknown
  name.
- Each pattern stands for at least one branch that's still on the tree, or there's an error. `expand`
  itself fails exactly when a pattern matches only removed branches.

Patterns in the record's `cut` lines are looked up a quicker way, which is only tested.

Proved of a schedule:

- Each cut that's named appears exactly once, in a season or as left over, and no other cut does.
- Its seasons run on from the plan's own, and there are at most N.
- A left-over cut shows an "over by" above 0, and one of the N seasons. That they're the right figure
  and the right season is only tested.
- There's no schedule if no cut is named, a branch is unknown, the season is past, or the last season
  is too late to count. The only other failure is foliage that's too much to count.

Checked on every call: each season's cuts are assessed as an ordinary plan, and then recorded on a
copy of the record. If one season didn't fit, the call would panic and give no schedule.

Only tested: that each cut gets the season described above, that a cut is left over only if no
season has room for it, that naming more cuts at the end moves none, and the figures beside each
season and each cut.

Proved of the command, once its options have been read:

- It assesses the record that it read, with your season and limits, and the cuts that your names and
  patterns stand for. With `--spread N`, it spreads those cuts over N seasons instead.
- An ordinary report ends with the excess over each limit that's broken, and then the verdict. A
  schedule's ends with FITS if no cut is left over, and otherwise with REFUSED.
- It prints that report and exits with 0 for FITS or 1 for REFUSED, unless the write fails.
- If the record couldn't be read, a pattern is refused, or the plan gets no verdict or schedule, it
  prints no report and exits with 2.

Only tested: reading the record and the command line, the report's first lines and its table, a
schedule's lines before the verdict, the wording of errors, and that `dose.expand`, `dose.spread` and
the two report functions hand your arguments unchanged to the proved code. So it's tested, and not
proved, that an invalid line in the record is an error and never a smaller dose. The tests use a
separate model, which has a reader of its own:

- On generated histories, the command's whole report or schedule, and its exit code, have to match
  the model's.
- A record and a plan with patterns have to get the same answer as with the model's names typed out.
- A wrong line that's put anywhere in such a history has to be refused, by its number.
- So does a parent that's left off any indented offshoot.
- A damaged record has to be refused at the same line as by the model, or give the same tree and
  past cuts. The same goes for odd indentation, spellings of a figure and characters in a name.

Scripts run the built command on trees of a million branches, on long records and large jobs
against a time limit, and on a full disk. Another adds the library to a new project, and runs the
library's example above.

A slip that leaves a valid record can't be caught. That includes a wrong number, another branch's
name, a pattern that covers more or fewer branches than you meant, a missing line, a file that's cut
short, an event that's typed inside a comment, a forgotten parent on an unindented line, and
look-alike letters from different alphabets, such as a Cyrillic `а` for a Latin `a`. Nor can a
`--season` that's too late, which leaves past cuts out of the run.
