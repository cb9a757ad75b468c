import ./record_file
import ./samples { forked, usual_limits }

// Returns each cut's season, out of six, or - if it still waits.
fn seasons_for(text: Str, names: [Text]) -> Text {
  record = record_file.read(text)
  var draft = Draft.new(record.tree, Forecast.new(record, 2027, 6, usual_limits), names)
  _ = draft.fill()
  draft.cuts
    .map(cut => if cut.season is some(season) { "{cut.name} {season}" } else { "{cut.name} -" })
    .join(", ")
}

test "the cut that's named first gets the earliest season" {
  expect seasons_for(forked, ["r1", "r2"]) == "r1 0, r2 1"
  expect seasons_for(forked, ["r2", "r1"]) == "r2 0, r1 1"
}

test "a name that's given twice counts at its first place" {
  expect seasons_for(forked, ["r2", "r1", "r2"]) == "r2 0, r1 1"
}

test "a limb that's too big gets a season once an offshoot has one" {
  expect seasons_for(forked, ["rival"]) == "rival -"
  expect seasons_for(forked, ["rival", "r1", "r2"]) == "rival 1, r1 0, r2 1"
}

test "a cut doesn't take an early season if that would put a later one over" {
  text =
    "season 2026\nbranch main 50\nbranch old 30\nbranch a 17\nbranch b 2.5\nbranch c 0.5\ncut old"
  expect seasons_for(text, ["a", "b", "c"]) == "a 2, b 3, c 0"
}
