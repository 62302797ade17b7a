// The top of the page, and the dialogs that open from it.
import icons { Icon }
import ./help { Help }
import ./picker { Picker }
import ./sound

type Dialog = halls | help

var open: Dialog? = none
pub live has_dialog = @open is not none

pub view Masthead() {
  <header>
    <h1>"Sweeping Up the Spells"</h1>
    <button class="ghost" on.click={@open = :halls}><Icon name={icons.door_open}/>"Halls"</button>
    <button
      class="ghost icon"
      aria-label="Sound"
      data-tip="Sound"
      aria-pressed={sound.is_on}
      on.click={sound.toggle()}
    >
      <Icon name={if sound.is_on { icons.volume_2 } else { icons.volume_x }}/>
    </button>
    <button
      class="ghost icon"
      aria-label="How to play"
      data-tip="How to play"
      on.click={@open = :help}
    >
      <Icon name={icons.circle_question_mark}/>
    </button>
  </header>
  if @open == :halls { <Picker on.close={@open = none}/> }
  if @open == :help { <Help on.close={@open = none}/> }
}
