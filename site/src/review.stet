// The state of looking back over a finished round.
import ./report { Report }
import ./round { Round }

// This is none while a round is being played.
pub var report: Report? = none

// A node of the report's tree.
pub var selected = 0

pub fn open(round: Round) {
  finished = Report(round)
  @selected = finished.deepest()
  @report = finished
}

pub fn close() { @report = none }

pub fn select(node: Int) { @selected = node }
