// What the model expects the command to print, word for word.
import ./history { decimal }
import ./judging { Figures, share }
import ./request { Request }
import ./spreading { Job }

// All that the command should print for an ordinary plan, and its exit code.
pub fn expected_report(request: Request) -> (Text, u8) {
  found = request.verdict()
  var text = "Dose: {decimal(share(found.taken, found.crown))}% of the live crown"
    + " ({decimal(found.taken)} of {decimal(found.crown)})\n"
  for name in request.names {
    wood = request.model.wood_named(name)
    if wood.is_gone {
      text.add("  {name} was removed earlier, and adds nothing\n")
    } else if wood.is_dead {
      text.add("  {name} is dead wood, and adds nothing\n")
    }
  }

  run = request.rules.run(request.season)
  periods: List<(Text, Figures)> = [
    ("season {request.season}", found.season),
    ("run {run[run.size - 1]}-{request.season}", found.run),
  ]
  headings: List<Text> = ["", "Earlier", "With plan", "Allowed", "Crown", "Share", "Limit"]
  rows = periods.map(((period, figures)) => row_for(period, figures))
  text.add("\n{in_columns([headings] + rows)}\n")
  for (period, figures) in periods {
    if figures.excess == 0 { continue }
    points = figures.share() - figures.limit
    expect points > 0
    text.add("Over the limit for {period} by {decimal(figures.excess)} of foliage")
    text.add(" ({decimal(points)} percentage points).\n")
  }

  if found.taken == 0 { return (text + "FITS: the plan takes no live foliage.\n", 0) }
  if found.fits() { return (text + "FITS: the plan is within both limits.\n", 0) }
  (text + "REFUSED: the plan doesn't fit the limits.\n", 1)
}

fn row_for(period: Str, figures: Figures) -> List<Text> {
  [
    period,
    decimal(figures.earlier),
    decimal(figures.total),
    decimal(figures.limit * figures.baseline / 10_000),
    decimal(figures.baseline),
    "{decimal(figures.share())}%",
    "{decimal(figures.limit)}%",
  ]
}

fn in_columns(rows: [List<Text>]) -> Text {
  var text = ""
  for row in rows {
    for column, cell in row {
      width = rows.map(other => other[column].size).max() else 0
      text.add(if column == 0 { cell.pad_end(width) } else { cell.pad_start(width + 2) })
    }

    text.add("\n")
  }

  text
}

// All that the command should print for a job, and its exit code.
pub fn expected_schedule(job: Job) -> (Text, u8) {
  placed = job.place_all()
  recorded = job.request.model
  var text = "", model = copy recorded, listed = copy recorded
  for season in job.seasons() {
    if not placed.any((_, other) => other >= season) { break }
    cuts = job.cuts_in(placed, season)
    found = job.prune(edit model, season, cuts)
    if cuts.is_empty() {
      text.add("season {season}: no cuts\n")
      continue
    }

    text.add("season {season}: {decimal(found.taken)} of {decimal(found.crown)}")
    text.add(", season share {decimal(found.season.share())}%")
    text.add(", run share {decimal(found.run.share())}%\n")
    for name in cuts {
      wood = recorded.wood_named(name)
      text.add("  {name} {decimal(listed.cut([name]))}")
      if wood.is_gone { text.add(" (removed earlier)") }
      if wood.is_dead and not wood.is_gone { text.add(" (dead wood)") }
      text.add("\n")
    }
  }

  left_over = job.cuts_in(placed, none)
  for name in left_over {
    var pruned = copy model
    tries = job.seasons().map(tried => (job.excess_with(placed, name, tried), tried))
    (excess, season) = tries.sorted()[0]
    text.add("left over: {name} {decimal(pruned.cut([name]))}")
    text.add(", over by {decimal(excess)} at best (season {season})\n")
  }

  if left_over.is_empty() { return (text + "FITS: every cut has a season.\n", 0) }
  (text + "REFUSED: some cuts are left over.\n", 1)
}
