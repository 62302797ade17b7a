// The clock of a round, which turns the screen's frames into ticks. It counts whole microseconds,
// since floats round in a way that depends on the frame rate.
import ./drift { ticks_a_second }
import ./round { Round }

const micros_a_tick = 1_000_000 / ticks_a_second
const hurry_speed = 4

// A hidden tab gets no frames, so a longer gap than this counts as a short one.
const longest_frame = 250ms

// The browser gives each frame's time in milliseconds. It's those that are rounded, and not the gap
// between them, so that the roundings don't add up.
pub fn frame_between(earlier: F64, later: F64) -> Duration {
  ((micros_of(later) - micros_of(earlier)) * 1us).clamp(0s, longest_frame)
}

fn micros_of(milliseconds: F64) -> Int {
  (milliseconds * 1000.0).round().to_int() else panic("a frame's time is always finite")
}

pub type Pace {
  pub readonly is_paused: Bool = false,
  is_hurrying: Bool = false,
  // The microseconds that have passed since the round's last whole tick.
  spare: Int = 0,
}
  claim 0 <= @spare < micros_a_tick

pub fn Pace.new() -> Pace { Pace {} }

pub fn Pace.is_hurried(self) -> Bool { @is_hurrying and not @is_paused }

// How much of the next tick has passed, from 0 to 1.
pub fn Pace.part_of_tick(self) -> F64 { F64(@spare) / F64(micros_a_tick) }

// Moves the round on by one frame.
pub fn Pace.run(edit self, edit round: Round, frame: Duration) {
  require frame >= 0s

  // No time is lost or gained.
  claim time_of(self, round) == time_of(old self, old round) + frame.micros() * speed_of(old self)
  claim @is_paused == old @is_paused and @is_hurrying == old @is_hurrying

  // The round goes through every tick, one at a time, and nothing else happens to it.
  claim round == ticked(old round, round.now - old round.now)

  if @is_paused { return }
  due = @spare + frame.micros() * (if @is_hurrying { hurry_speed } else { 1 })
  for done in 0..due / micros_a_tick {
    invariant round.now == old round.now + done and round == ticked(old round, done)

    round.advance()
  }

  @spare = due % micros_a_tick
}

// The hall's own time, in microseconds. There are 50 ticks to a second.
spec fn time_of(pace: Pace, round: Round) -> Int { round.now * 20_000 + pace.spare }

spec fn speed_of(pace: Pace) -> Int {
  if pace.is_paused { 0 } else if pace.is_hurrying { 4 } else { 1 }
}

spec fn ticked(round: Round, ticks: Int) -> Round {
  if ticks <= 0 { round } else { one_tick_on(ticked(round, ticks - 1)) }
}

fn one_tick_on(take round: Round) -> Round {
  var next = round
  next.advance()
  next
}

pub fn Pace.toggle_pause(edit self) {
  claim self == Pace { ..old self, is_paused: not old @is_paused }

  @is_paused = not @is_paused
}

// This also ends a pause.
pub fn Pace.toggle_hurry(edit self) {
  claim speed_of(self) == (if speed_of(old self) == 4 { 1 } else { 4 }) and @spare == old @spare

  @is_hurrying = not @is_hurried()
  @is_paused = false
}

pub fn Pace.resume(edit self) {
  claim speed_of(self) == 1 and @spare == old @spare

  @is_paused = false
  @is_hurrying = false
}

// Pauses on the round's very tick, with no part of the next. This also ends a hurry.
pub fn Pace.halt(edit self) {
  claim speed_of(self) == 0 and @spare == 0 and not @is_hurrying

  self = Pace { is_paused: true }
}
