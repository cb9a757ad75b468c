// Works out how much of a tree's live crown proposed cuts would remove, and checks that against
// limits for one season and for a run of seasons. Start with a Record.

pub module

import ./src/amounts
import ./src/limits
import ./src/record
import ./src/record_file
import ./src/report as wording
import ./src/schedule as scheduling
import ./src/tree

pub type Record = record.Record
pub type Plan = record.Plan
pub type Limits = record.Limits
pub type Assessment = record.Assessment
pub type LimitCheck = limits.LimitCheck
pub type Schedule = scheduling.Schedule
pub type ScheduledSeason = scheduling.ScheduledSeason
pub type ScheduledCut = scheduling.ScheduledCut
pub type LeftOver = scheduling.LeftOver
pub type Tree = tree.Tree
pub type Condition = tree.Condition

pub type Amount = amounts.Amount
pub type Foliage = amounts.Foliage
pub type Percent = amounts.Percent
pub type Limit = limits.Limit
pub type Season = record.Season
pub type RunLength = record.RunLength
pub type SeasonCount = scheduling.SeasonCount

pub type TreeError = tree.TreeError
pub type SeasonIsPast = record.SeasonIsPast
pub type SpreadError = scheduling.SpreadError
pub type ReadError = record_file.ReadError

// Reads a Record from text in the format that README.md describes.
pub fn read_record(text: Str) -> Record fails ReadError { record_file.read(text) }

// Turns a user's words into the names for a plan or a cut. A pattern such as `sprout-*` gives way
// to the branches that it covers. A word that matches no branch is kept, for `assess` to fail on.
// A pattern that matches only removed branches fails with `spent_pattern`.
pub fn expand(record: Record, words: [Text]) -> List<Text> fails TreeError {
  record.tree.expand(words)
}

// Words an assessment as the command does. It has to be the one for this plan, on this tree and
// under these limits.
pub fn report(tree: Tree, plan: Plan, limits: Limits, assessment: Assessment) -> Text
    fails TreeError {
  wording.report(tree, plan, limits, assessment)
}

// Gives each of the plan's cuts a season, out of `count` that start with the plan's own. Name the
// most urgent first. No growth is assumed.
pub fn spread(record: Record, plan: Plan, limits: Limits, count: SeasonCount) -> Schedule
    fails SpreadError | SeasonIsPast | TreeError {
  scheduling.spread(record, plan, limits, count)
}

// Words a schedule as the command does.
pub fn report_schedule(schedule: Schedule) -> Text { wording.report_schedule(schedule) }
