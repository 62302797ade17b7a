// The buttons under the hall, and the keys that do the same.
import icons { Icon }
import widgets/shortcuts { Command }
import ./game
import ./review

// A button that's held begins to repeat after the first of these, and then repeats at the second.
const repeat_delay = 400ms
const repeat_gap = 50ms

pub type Action = pause | hurry | start_over | take_back | earlier | later

pub const commands: List<Command<Action>> = [
  Command { id: :pause, label: "Pause, or go on", keys: "p" },
  Command { id: :hurry, label: "Hurry, or slow down", keys: "h" },
  Command { id: :start_over, label: "Start over", keys: "r" },
  Command { id: :take_back, label: "Take back a knock", keys: "z" },
  Command { id: :earlier, label: "Earlier", keys: "," },
  Command { id: :later, label: "Later", keys: "." },
]

var listener = shortcuts.Listener()

// The keys are off in a review, where typing a scrap's name finds it in the list.
pub fn press(event: KeyEvent) {
  if review.report is not none { return }
  chosen = @listener.press(event, commands) else return
  if not event.repeat or chosen is :earlier | :later { run(chosen) }
}

fn run(chosen: Action) {
  match chosen {
    :pause => game.toggle_pause()
    :hurry => game.toggle_hurry()
    :start_over => game.start(game.hall)
    :take_back => game.take_back()
    :earlier => game.wind_earlier()
    :later => game.wind_later()
  }

  // Space should knock the broom next, and not press the same button again.
  Window.focus("hall")
}

pub view Controls() {
  <div class="bar">
    <div class="group">
      <button aria-pressed={game.is_paused} on.click={run(:pause)}>
        <Icon name={icons.pause}/>"Pause"
      </button>
      <button aria-pressed={game.is_hurried} on.click={run(:hurry)}>
        <Icon name={icons.fast_forward}/>"Hurry"
      </button>
      <button on.click={run(:start_over)}><Icon name={icons.rotate_ccw}/>"Start over"</button>
    </div>
    <div class="group">
      <button disabled={game.round.knocks_used() == 0} on.click={run(:take_back)}>
        <Icon name={icons.undo_2}/>"Take back"
      </button>
      <Repeater step={:earlier} is_enabled={game.can_wind_earlier}>
        <Icon name={icons.step_back}/>"Earlier"
      </Repeater>
      <Repeater step={:later} is_enabled={game.can_wind_later}>
        <Icon name={icons.step_forward}/>"Later"
      </Repeater>
    </div>
  </div>
}

// A button that takes a step when it's clicked, and step after step while it's held.
view Repeater(step: Action, is_enabled: Bool, children: view()) {
  var is_held = false
  var has_repeated = false

  task repeat {
    run while @is_held and is_enabled

    await sleep(repeat_delay)
    loop {
      @has_repeated = true
      run(step)
      await sleep(repeat_gap)
    }
  }

  // The pointer may be let go anywhere, and a button that has become disabled isn't told.
  task release {
    loop {
      await Window.wait_for(["pointerup", "pointercancel", "blur"])
      @is_held = false
    }
  }

  <button
    class="repeater"
    disabled={not is_enabled}
    on.pointerdown={
      @is_held = is_enabled and event.button == 0
      @has_repeated = false
    }
    on.click={
      // The click that ends a hold isn't one more step. A key's click has no count.
      if not @has_repeated or event.click_count == 0 { run(step) }
    }
  >
    children()
  </button>
}
