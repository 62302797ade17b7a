// The state of looking back over a finished round.
import ./replay { Replay }
import ./report { Report }
import ./round { Round }
import ./sound

const unfolding_seconds = 0.9

// This matches the layout in layout.css in which a review is only all in sight from the page's top.
const upright_phone = "(width < 40rem) and (orientation: portrait)"

pub table Mode | label: Str {
  family       | "Family tree"
  floor        | "On the floor"
  replay       | "Slow replay"
}

// This is none while a round is being played.
pub var report: Report? = none

// How many reviews have been opened. One can follow another with no play in between.
pub var openings = 0

pub var mode = Mode.family

// These are nodes of the report's tree.
pub var selected = 0
pub var hovered: Int? = none

// How many times a node has been picked. It changes even if that node was already selected.
pub var picks = 0

pub var replay = Replay(Round([]))

// How far the tree has moved from the floor toward its rows, from 0 to 1.
pub var unfolded = 0.0

pub fn open(round: Round) {
  finished = Report(round)
  @selected = finished.deepest()
  @hovered = none
  @mode = :family
  @unfolded = 0.0
  @replay = Replay(round)
  @report = finished
  @openings += 1
  if Window.matches_media(upright_phone) { Window.scroll("html", 0, 0) }
}

pub fn close() { @report = none }

// A selection doesn't show in the replay, so making one there goes back to the tree.
pub fn select(node: Int) {
  @selected = node
  @picks += 1
  if @mode == :replay { show(:floor) }
}

pub fn hover(node: Int?) { @hovered = node }

pub fn show(chosen: Mode) {
  @mode = chosen
  if chosen == :replay { @replay.play() } else { @replay.stop() }
}

pub fn toggle_replay() {
  if @replay.is_playing { @replay.stop() } else { @replay.play() }
}

pub fn seek(step: Int) { @replay.seek(step) }

pub fn pass(seconds: F64) {
  if @replay.is_playing { pass_in_replay(seconds) }
  is_sudden = Window.matches_media("(prefers-reduced-motion: reduce)")
  step = if is_sudden { 1.0 } else { seconds / unfolding_seconds }
  @unfolded = (@unfolded + (if @mode == :family { step } else { -step })).clamp(0.0, 1.0)
}

fn pass_in_replay(seconds: F64) {
  shown = @report else return
  from = @replay.time()
  @replay.pass(seconds)
  to = @replay.time()
  sound.play(shown.round.bursts.filter(burst => from <= F64(burst.tick) < to))
}
