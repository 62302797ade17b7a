// The controls under the hall while a round is being reviewed.
import icons { Icon }
import widgets/tabs
import ./game
import ./progress { outcome_of }
import ./review { Mode }
import ./sound
import ./words

pub view ReviewBar() {
  <div class="bar">
    <tabs.Tabs
      id="modes"
      aria-label="Ways to look back"
      items={Mode.all}
      selected={review.mode}
      on.select={
        sound.wake()
        review.show(value)
      }
    >
      view label(mode) { {mode.label} }
    </tabs.Tabs>
    <tabs.Panel id="modes" class="mode">
      if review.mode == :replay {
        <Player/>
      } else {
        <p class="muted">
          if review.mode == :floor and not game.round.is_clear() {
            <span class="leftovers">{words.leftovers(outcome_of(game.round).left)}</span> " "
          }
          "Pick a scrap to trace it to the broom."
        </p>
      }
    </tabs.Panel>
  </div>
}

view Player() {
  live is_playing = review.replay.is_playing

  <div class="player">
    <button
      class="icon"
      aria-label={if @is_playing { "Pause" } else { "Play" }}
      on.click={
        sound.wake()
        review.toggle_replay()
      }
    >
      <Icon name={if @is_playing { icons.pause } else { icons.play }}/>
    </button>
    <input
      type="range"
      aria-label="Moment"
      min="0"
      max={review.replay.last_step()}
      value={review.replay.step()}
      on.input={review.seek(value)}
    />
  </div>
}
