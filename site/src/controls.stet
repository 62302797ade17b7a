// The buttons under the hall, and the keys that do the same.
import icons { Icon }
import widgets/shortcuts { Command }
import ./game
import ./review

pub type Action = pause | hurry | start_over | take_back

pub const commands: List<Command<Action>> = [
  Command { id: :pause, label: "Pause, or go on", keys: "p" },
  Command { id: :hurry, label: "Hurry, or slow down", keys: "h" },
  Command { id: :start_over, label: "Start over", keys: "r" },
  Command { id: :take_back, label: "Take back a knock", keys: "z" },
]

var listener = shortcuts.Listener()

// The keys are off in a review, where typing a scrap's name finds it in the list.
pub fn press(event: KeyEvent) {
  if review.report is not none { return }
  if @listener.press(event, commands) is some(action) and not event.repeat { run(action) }
}

fn run(chosen: Action) {
  match chosen {
    :pause => game.toggle_pause()
    :hurry => game.toggle_hurry()
    :start_over => game.start(game.hall)
    :take_back => game.take_back()
  }

  // Space should knock the broom next, and not press the same button again.
  Window.focus("hall")
}

pub view Controls() {
  <div class="bar">
    <button aria-pressed={game.is_paused} on.click={run(:pause)}>
      <Icon name={icons.pause}/>"Pause"
    </button>
    <button aria-pressed={game.is_hurried} on.click={run(:hurry)}>
      <Icon name={icons.fast_forward}/>"Hurry"
    </button>
    <button on.click={run(:start_over)}><Icon name={icons.rotate_ccw}/>"Start over"</button>
    <button disabled={game.round.knocks_used() == 0} on.click={run(:take_back)}>
      <Icon name={icons.undo_2}/>"Take back"
    </button>
  </div>
}
