# Reviews

## 2027-01-06, at 3aadb3d
**No bug found.**

Tried:
- 20,000 generated records and plans, against a model written for this review. They mixed patterns,
  names with `*`, `#` and non-ASCII letters, ties, dieback, regrowth, limits of 0 and 100%, and
  `--spread`. Every report, schedule and exit code matched, word for word.
- Odd numbers, spaces, line breaks and comments, patterns on lines that take none, bad and repeated
  options, and the largest season and run length.
- A record that was empty, cut short, given twice, or reached through a link or a pipe, and the
  command piped into itself.
- The library from another project, with odd names, tied cuts and a refused cut.
- Large jobs on 2,000 branches over 20 seasons: 100 cuts took 0.14 s, and 1,000 sprouts took 1.1 s.

### For the owner to decide
README.md or NOTES.md names each of these gaps, so none counts as a bug. Each was seen, and could
hurt a user. The worst is first. A `/` separates a record's lines. Unless others are given, the
options are `--season 2027 --season-limit 25 --run-limit 40 --run-length 3`.

1. **A pattern that matches only removed branches is dropped without a word.** Take
   `season 2026 / branch trunk 70 / branch sprout-1 1 on trunk / cut sprout-* / season 2027 /
   branch Sprout-2 30 on trunk / branch low 10 on trunk`. The plan `'Sprout-*' low` is REFUSED at
   36.37%. Mistyped as `'sprout-*' low`, it FITS at 9.10%, and with `--spread 3` it's told that
   "every cut has a season". The same slip in a `cut` line loses a past cut, and gets `low` through.
   A removed branch that's named outright gets a line in the report. Should such a pattern get one,
   or be an error? This is the open question in NOTES.md.
2. **A mistyped season forgets all past pruning.** On examples/oak.txt, `north sprout` is REFUSED,
   but FITS with `--season 20277` (rule 12).
3. **The shell can shrink a plan.** Take `season 2027 / branch t 40 / branch s1 10 / branch s2 20 /
   branch #12 30`, with the options before the cuts. `'s*'` is REFUSED at 30%, but unquoted, beside a
   file named s1, it FITS at 10%. So does an unquoted `s1 #12`, which should be 40%. An ordinary
   report doesn't list the live branches that it counted, so only the total shows the slip.
4. **A record can lose a cut and still be valid.** On examples/oak.txt with `--run-limit 35`, `west`
   is REFUSED. It FITS if the file's last line is lost, or is inside a comment. If just the last five
   bytes are lost, `cut north-tip` is read as `cut north`.
5. **Pruning that's recorded as a lower estimate isn't counted.** After `season 2027 / branch t 60 /
   branch a 30 / branch b 10 / cut a`, the plan `b` is over by 15. With `foliage a 0` in place of the
   cut, it FITS.
6. **`1.500` is 1.5, even if it was meant as 1,500.** With `season 2027 / branch t 900 /
   branch a 1.500`, the plan `a` FITS at 0.17%, where 1,500 would be 62.5%. `1.005` and `1,000` are
   errors.
7. **Spreading thousands of cuts can take minutes, and prints nothing meanwhile.** Take 2,000
   branches of foliage 1, where branch i grows on branch (i - 1) / 3, counting from 0. `'*' --spread 5`
   took 60 s, and `'*' --spread 20` with limits of 10 and 20 took 128 s. That's twenty times as many
   cuts as NOTES.md promises to be quick for, but one word now asks for it.
8. **A tiny cut during dieback holds back the rest of the run.** After `season 2026 / branch t 89 /
   branch x 1 / branch b 10 / foliage t 1 / cut x / season 2027 / foliage t 89`, the plan `b` is over
   by 51.67 percentage points, though the crown has grown back. Without `cut x` it FITS. This is
   rule 10, and errs on the safe side.

## 2027-01-06, second review, at 742b042
**No bug found.**

Tried, where the first review didn't look:
- 600 long records, some of over 4,000 branches, with overlapping patterns in their `cut` lines. The
  names had long shared beginnings, control characters and the edges of Unicode. Each got the same
  report as with its names typed out, from this build and from the last one without patterns (f423ca5).
- 400 schedules over 20 to 50 seasons, with foliage and seasons up to near their largest. I followed
  each as ordinary plans, and every season fit, with the same totals and shares. Naming more cuts moved
  none. One left-over cut from each refused job was tried in every season, and its "over by" and
  season were right.
- 8,000 spellings of a number, as foliage and as a limit, with exponents, long runs of zeros and values
  just past 32, 64 and 128 bits. Each was read exactly, or rightly refused.
- Closed and unwritable streams, a slow pipe, UTF-16, a file name that isn't UTF-8, a report added to
  its own record, branches named like options or files, and 100,000 words on the command line.
- From another project, a record that was read and then carried on by its methods. It gave the same
  answers as the whole text. A caller can't change its tree or season directly.
- Awkward jobs of 100 cuts on 2,000 branches took at most 0.33 s over 20 seasons, and 0.7 s over 50.

### For the owner to decide
The eight gaps above still stand, and these go on from them, with the same notation and options. Each
was seen. None counts as a bug, since each follows a rule in README.md or NOTES.md, or is a slip that
leaves valid input. The worst is first.

9. **A pattern can miss a name that looks as if it matches.** Take `season 2027 / branch t 60 /
   branch épi-1 10 / branch épi-2 30`. The plan `'épi-*'` is REFUSED at 40%. It FITS at 10% if the
   second `é` is stored as `e` and a combining accent, which looks the same. So does `'s-*'`, with the
   names `s-1` and `s-2`, if a no-break space follows the space before `s-2`, as pasted text may have.
   Typing `s-1 s-2` is then an error, but the pattern gives no sign, and `cut s-*` loses a past cut.
   Rereading the record won't show either slip. Should such names be refused, or match as they look?
10. **Cutting a removed branch again in the record is passed over without a word.** After
    `season 2024 / branch t 60 / branch a1 1 / branch b 10 / cut a1 / season 2027 / branch a2 30 /
    cut a2`, the plan `b` is over by 15. If the last line is copied from 2024 as `cut a1`, it FITS.
    A plan that names `a1` gets a remark, and `dead a1` is an error.
11. **Two trees in one record are judged as one.** With `season 2027 / branch oak 60 /
    branch low 40 on oak`, the plan `low` is REFUSED at 40%. Add a second tree's record,
    `season 2027 / branch ash 100`, and it FITS at 20%, as the ash is taken for another stem.
12. **With numbered branches, a forgotten N swallows the most urgent cut.** Take `season 2027 /
    branch t 60 / branch 3 30 / branch 7 10`. `--spread 5 3 7` leaves branch 3 over, but
    `--spread 3 7` schedules only branch 7, and says that "every cut has a season".
13. **A fast-growing tree is held to its old size.** After `season 2025 / branch t 9 / branch a 1 /
    cut a / season 2027 / foliage t 36 / branch b 4`, the plan `b` is REFUSED with a run share of 50%,
    though each cut takes 10% of its own year's crown. A share can also pass 100%: coppicing 50 one year
    and 60 the next shows 220%, which no limit allows. This is "How a plan is judged", and errs on the
    safe side.
