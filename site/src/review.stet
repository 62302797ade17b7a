// The state of looking back over a finished round.
import ./report { Report }
import ./round { Round }

const unfolding_seconds = 0.9

pub table Mode | label: Str {
  family       | "Family tree"
  floor        | "On the floor"
}

// This is none while a round is being played.
pub var report: Report? = none

pub var mode = Mode.family

// These are nodes of the report's tree.
pub var selected = 0
pub var hovered: Int? = none

// How far the tree has moved from the floor toward its rows, from 0 to 1.
pub var unfolded = 0.0

pub fn open(round: Round) {
  finished = Report(round)
  @selected = finished.deepest()
  @hovered = none
  @mode = :family
  @unfolded = 0.0
  @report = finished
}

pub fn close() { @report = none }

pub fn select(node: Int) { @selected = node }

pub fn hover(node: Int?) { @hovered = node }

pub fn show(chosen: Mode) { @mode = chosen }

pub fn pass(seconds: F64) {
  is_sudden = Window.matches_media("(prefers-reduced-motion: reduce)")
  step = if is_sudden { 1.0 } else { seconds / unfolding_seconds }
  @unfolded = (@unfolded + (if @mode == :family { step } else { -step })).clamp(0.0, 1.0)
}
