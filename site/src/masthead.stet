// The top of the page, and the dialogs that open from it.
import icons { Icon }
import ./picker { Picker }

type Dialog = halls

var open: Dialog? = none
pub live has_dialog = @open is not none

pub view Masthead() {
  <header>
    <h1>"Sweeping Up the Spells"</h1>
    <button class="ghost" on.click={@open = :halls}><Icon name={icons.door_open}/>"Halls"</button>
  </header>
  if @open == :halls { <Picker on.close={@open = none}/> }
}
