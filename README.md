# dose

Before you prune a tree, you want to know the *dose*: the share of its live crown, or living foliage,
that your cuts would take. This library and small command work that out from your own record of the
tree. They check it against your limits for one season and for a run of seasons, and can spread a job
that's too big over several seasons.

## A first example
Build the command with `stet build -o tmp/dose`. It reads a *record*, which is a text file of a tree's
branches, the foliage on each, and what has been cut so far. This one comes with the project:

    $ cat examples/oak.txt
    # The oak by the gate. Foliage is in square meters of leaf.
    season 2025
    branch trunk 0
      branch leader 40 on trunk
      branch north 12 on trunk
        branch north-tip 6 on north
      branch south 20 on trunk
        branch south-low 14 on south
      branch east 8 on trunk
    cut south-low east   # clearance over the road

    season 2026
    foliage leader 46   # regrowth
    branch sprout 3 on south
    branch west 9 on trunk
    branch stub 0 on trunk
    dead stub
    cut north-tip

Say that in 2027 you want to cut the branches `north` and `sprout`. You allow yourself 25% of the
crown in one season, and 40% over a run of three. Give the command the record, the cuts and the limits:

    $ tmp/dose examples/oak.txt north sprout --season 2027 --season-limit 25 --run-limit 40 --run-length 3
    Dose: 16.67% of the live crown (15.00 of 90.00)

                   Earlier  With plan  Allowed   Crown   Share   Limit
    season 2027       0.00      15.00    22.50   90.00  16.67%  25.00%
    run 2025-2027    28.00      43.00    40.00  100.00  43.00%  40.00%

    Over the limit for run 2025-2027 by 3.00 of foliage (3.00 percentage points).
    REFUSED: the plan doesn't fit the limits.

The two cuts take 15 of the 90 that the tree carries today. That's mild by itself, but 28 went in 2025
and 2026, so the plan is refused. The table has a row for each limit, and these columns:

| Column | Meaning |
|-|-|
| Earlier | The live foliage that the record's cuts have already taken in that season or run. |
| With plan | That, and what your plan would take. This total is what the limit applies to. |
| Allowed | The largest total that's within the limit. |
| Crown | The live crown that the total is measured against. |
| Share | The total as a percentage of that crown, rounded up. |
| Limit | The limit that you gave. |

Crown differs between the rows because each total is measured against the crown before its own cuts.
Nothing has been cut in 2027, so the season's is today's 90. The run's is the 100 that stood before the
cuts of 2025. [How a plan is judged](#how-a-plan-is-judged) has the whole rule.

You may propose a dead or removed branch, and the report then says that it adds nothing.

The command exits with 0 if the plan fits, 1 if it's refused, 2 if the input is wrong, and 3 if the
report couldn't be written. It never changes the record, so once you've made the cuts, add them yourself.

## Warnings
A misspelled branch or a malformed line is an error. But a slip that leaves valid input can't be
caught, and may let too much pruning through.

- **The shell can change your cuts.** Quote a name that begins with `#`, as in `'#12'`, or your shell
  may drop it and the rest of the line. Quote a pattern such as `'s*'`, or it may be swapped for the
  names of files. An ordinary report doesn't list the live branches that it counted, so only its total
  would show the slip. Put a name that begins with `-` last, after `--`.
- **A `--season` that's too late forgets past pruning.** A slip such as `20277` leaves every earlier cut
  out of the run.
- **A forgotten N after `--spread` can swallow a numbered branch.** If your branches are named `3` and
  `7`, then `--spread 3 7` spreads only branch 7, over three seasons, and may still say that every cut
  has a season.
- **Two trees in one record are judged as one.** The second is taken for another stem, and its foliage
  makes the first one's dose look smaller. Keep a record for each tree.
- **A `cut` line that names a removed branch passes silently.** If you copy an old line and forget to
  change the name, the new cut isn't counted.
- **Only a `cut` line counts as pruning.** A lower `foliage` estimate just shrinks the crown.
- **The record is taken at its word.** Nothing can catch a wrong number, another branch's name, a
  pattern that covers more or fewer branches than you meant, a missing line, a file that's cut short, an
  event that's typed inside a comment, a forgotten parent on an unindented line, or look-alike letters
  from different alphabets, such as a Cyrillic `а` for a Latin `a`.

One surprise errs on the safe side. **A run's share can pass 100%,** since a tree that grows fast is held
to the crown that it had at the run's earlier cuts. If you coppice a crown of 50 one year, and its
regrowth of 60 the next, the run's share is 220%, which no limit allows.

## The record
A record tells the tree's story in order, one event to a line. Begin with a season, and the tree as it
stood before the earliest pruning that you want counted.

| Line | Meaning |
|-|-|
| `season 2026` | What follows happened in this season. Consecutive seasons have consecutive numbers. |
| `branch NAME FOLIAGE on PARENT` | A live branch, and the foliage that it carries directly. Without `on PARENT`, it's a stem from the ground. |
| `foliage NAME FOLIAGE` | A new estimate for a branch. Record regrowth with this, or with new branches. |
| `dead NAME` | This branch is dead, and so is all that grows from it. |
| `cut NAME...` | These were removed, with all that grows from them. A name may be a pattern. |

Foliage is in any one unit that you like, with up to two decimal places. A figure that ends in a point
and three or more digits is an error, even if they're zeros, since `1.500` may mean 1,500. Write `1500`
or `1.50`.

A name is one word, in any script. A pattern could miss one that isn't what it looks like, so a
`branch` line is an error if its new name has a white-space, control or invisible (default-ignorable)
character, or isn't in Unicode's composed form, NFC. The error says which, and gives the characters'
codes. Zero-width joiners and variation selectors count as invisible, even inside an emoji. Comments
aren't held to this rule.

A `#` begins a comment if it starts the line or stands alone. Lines end with LF or CR LF. Any other
line break in the middle of one, such as a lone carriage return, is an error.

A `branch` line with no `on PARENT` is an error if it's indented further than the record's first
`branch` line. Each leading space or tab counts as one. Otherwise indentation is ignored, so it never
chooses a parent.

## Naming a family of branches
A word that ends in `*` is a pattern. It stands for the branches whose names begin with all that
comes before that last `*`, in the order that the record lists them. So `sprout-*` covers `sprout-1`,
`sprout-2` and so on, and `*` alone is the whole tree. Case matters, and a `*` anywhere else is an
ordinary character.

Quote a pattern on the command line. Here, `'s*'` stands for `south sprout stub`, and the report reads
as if you had typed those:

    $ tmp/dose examples/oak.txt 's*' --season 2027 --season-limit 30 --run-limit 60 --run-length 3
    Dose: 25.56% of the live crown (23.00 of 90.00)
      stub is dead wood, and adds nothing

                   Earlier  With plan  Allowed   Crown   Share   Limit
    season 2027       0.00      23.00    27.00   90.00  25.56%  30.00%
    run 2025-2027    28.00      51.00    60.00  100.00  51.00%  60.00%

    FITS: the plan is within both limits.

- Patterns can be mixed with names and with each other. With `--spread`, each of a pattern's branches
  is a cut of its own.
- In the record, only `cut` lines take patterns. Write `cut sprout-*`, with no quotes. It covers only
  the branches listed above that line.
- A pattern covers dead wood, and skips branches that were removed earlier, as `south-low` was.
- A pattern that matches nothing still on the tree is an error, though you may name a removed branch
  outright. A `cut` line's patterns are judged on the tree as it stood before that line, so its words
  may overlap.
- A word that's exactly the name of a branch listed so far means that branch alone. If there's one
  named `tag*`, write `tag**` for all those that begin with `tag*`.

## How a plan is judged
The dose is measured against the live crown as it was last recorded.

Each limit applies to a total: the plan, and the earlier cuts in the same season or run. A run ends
with the plan's season. The total is measured against the smallest of these crowns:

- the live crown just before each of those earlier cuts that took live foliage, with the ones before
  it put back, so that regrowth doesn't dilute a cut
- today's live crown with all those earlier cuts put back, so that foliage which has since died
  doesn't dilute new ones

A total that lands exactly on a limit is within it. The comparison is exact, and the percentages
that you see are rounded up. A plan that takes no live foliage always fits.

## Spreading a job over several seasons
Add `--spread N` to give each cut a season, out of N that start with `--season`. N is from 1 to 50.
Name the cuts most urgent first. A name that's given twice counts only at its first place.

    $ tmp/dose examples/oak.txt leader north stub --season 2027 --season-limit 25 --run-limit 40 --run-length 3 --spread 5
    season 2027: 12.00 of 90.00, season share 13.34%, run share 40.00%
      north 12.00
      stub 0.00 (dead wood)
    left over: leader 46.00, over by 26.50 at best (season 2028)
    REFUSED: some cuts are left over.

It exits with 0 if every cut has a season, and 1 if some are left over.

**No growth is assumed.** Each season is judged as an ordinary plan, on the tree as it was last
recorded, less the schedule's earlier cuts. If you record growth or dieback, work it out again.

The first-named waiting cut that some season has room for goes in the earliest such season, and this
repeats until no cut can be added. There's room if every season of the schedule still fits. A placed
cut never moves. So a limb that's too big at first may get a season once an offshoot that you also
named has one.

A season's line has the live foliage taken, the live crown before it, and the two shares from its
ordinary report. Each cut shows the live foliage that it adds to all those listed above it. A
left-over cut shows what its limb still carries after the whole schedule. Adding it to any season
would put the schedule over a limit, and "over by" is the largest excess for the season where that's
smallest.

On 2,000 branches over 20 seasons, a hundred cuts take a few seconds at most, and all 2,000 take under
ten. The time grows with the number of cuts times the number of branches, so `'*'` on 10,000 branches
can take ten seconds or more.

## The library
Add it to your Stet project with `stet add DIR arbor/dose`, where DIR is this folder and `arbor` is
any scope that you like. [dose.stet](dose.stet) lists what it offers. It uses no files.

```stet
import arbor/dose { Limits, Plan, Record }

test "a second year's pruning" {
  var maple = Record.new(2026)
  maple.add_branch("trunk", 60)
  maple.add_branch("north", 25, "trunk")
  maple.add_branch("south", 15, "trunk")
  maple.cut(["north"])

  limits = Limits { per_season: 25, per_run: 35, run_length: 3 }
  assessment = maple.assess(Plan { season: 2027, cuts: ["south"] }, limits)
  expect assessment.dose == 20 and not assessment.fits() and assessment.run.excess == 5
}
```

`dose.read_record` makes a Record from text, and `dose.report` words an assessment.
`dose.spread(record, plan, limits, n)` returns a Schedule as data, with its `seasons` and the cuts
that are `left_over`, and `dose.report_schedule` words it.

`dose.read_record` has the same rules as the command, and takes patterns. A Plan and a Record's methods
take only names, which may be any text.
`dose.expand(record, ["sprout-*", "north"])` turns words into those names. It keeps a word that
matches no branch, so that `assess`, `spread` or `cut` then fails with `unknown_branch`. It fails
with `spent_pattern` if a pattern matches only removed branches.

## What's proved, and what's tested
A proof covers every input, but only the answers that you get. It doesn't rule out a crash or a long
wait. `stet prove --list-claims` gives each claim in full. These things are proved:

- A plan costs exactly the live foliage on the named branches and on all that grows from them, counted
  once. Dead wood and removed branches add nothing, and never come back to life.
- Each of a Record's methods makes just the change that was asked for, or refuses and changes nothing.
  A cut adds to the history exactly what the crown lost, and nothing else changes the history.
- The dose, the totals, the excess and the verdict follow "How a plan is judged". A plan that fits takes
  no more of today's crown than either limit, regrowth never excuses an earlier cut in the run, and a
  refused plan has an excess above 0. A plan gets no verdict exactly when it names an unknown branch,
  its season is past, or the foliage is too much to count.
- A pattern among the proposed cuts stands for exactly the branches described above. One that matches
  nothing still on the tree is an error, and a misspelled name is never dropped.
- A schedule lists each named cut exactly once, and no other, in at most N seasons or as left over.
  There's always a schedule, unless the plan is wrong or the foliage is too much to count.
- Once it has read its options, the command judges the record that it read, with your cuts and limits.
  The verdict that it prints and its exit code follow from that, unless the write fails. If the record
  or a pattern is refused, or the plan gets no verdict or schedule, it prints no report and exits with 2.

That each season of a schedule fits as an ordinary plan is checked on every call. If one didn't, the
call would panic and give no schedule.

These things are only tested:

- Reading the command line and the record is tested, and that includes the patterns in `cut` lines. So
  it isn't proved that an invalid line is an error and never a smaller dose.
- The season that each cut gets is tested, as are all of a schedule's figures. So are the rules that a
  cut is left over only if no season has room for it, and that naming more cuts at the end moves none.
- The wording of errors is tested, as are a report's first lines and table, and a schedule's lines
  before its verdict. So are the functions in dose.stet, which only pass on their arguments.

Besides examples, the tests compare the program with a separate slow model, on generated histories and
damaged records. Scripts run the built command on trees of a million branches, against time limits and
on a full disk. `stet prove` checks the proofs, and `stet test --scripts` runs all the tests.
