// A finished round played again, with the waits between its chains cut out.
import ./drift { ticks_a_second }
import ./round { Round }

// This many ticks are kept before each knock and after each chain.
const margin = 20
const slow_motion = 0.5

pub type Replay {
  // The ticks that are shown, in order, and how far through them the replay is.
  ticks: List<Int>,
  position: F64 = 0.0,
  pub readonly is_playing: Bool = false,
}

pub fn Replay.new(round: Round) -> Replay {
  var ticks = List<Int>(), next = 0
  for burst in round.bursts {
    end = burst.last_tick() + margin
    for tick in max(next, burst.tick - margin)..end { ticks.push(tick) }
    next = max(next, end)
  }

  Replay { ticks }
}

pub fn Replay.step(self) -> Int { @position.floor().to_int_clamped(0, @last_step()) }

pub fn Replay.last_step(self) -> Int { max(@ticks.size - 1, 0) }

// The round's tick at this point of the replay, and its time, which may be between ticks.
pub fn Replay.tick(self) -> Int { @ticks[@step()] }

pub fn Replay.time(self) -> F64 { F64(@tick()) + (@position - F64(@step())) }

// At the end, this goes back to the start.
pub fn Replay.play(edit self) {
  if @step() == @last_step() { @position = 0.0 }
  @is_playing = true
}

pub fn Replay.stop(edit self) { @is_playing = false }

pub fn Replay.seek(edit self, step: Int) {
  @position = F64(step.clamp(0, @last_step()))
  @is_playing = false
}

pub fn Replay.pass(edit self, seconds: F64) {
  if not @is_playing { return }
  @position += seconds * F64(ticks_a_second) * slow_motion
  if @step() == @last_step() { @seek(@last_step()) }
}
