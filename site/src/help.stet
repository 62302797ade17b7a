// The dialog that gives the rules and the keys.
import icons { Icon }
import widgets/dialog
import widgets/shortcuts
import ./controls

pub view Help(on.close) {
  <dialog.Dialog class="help" aria-label="How to play" on.close={on.close()}>
    <header>
      <h2>"How to play"</h2>
      <button class="ghost icon" aria-label="Close" on.click={on.close()}>
        <Icon name={icons.x}/>
      </button>
    </header>
    <ul>
      <li>"Clear the hall in three knocks. Each knock that you don’t need earns an extra star."</li>
      <li>
        "Click the floor to knock. On a touch screen, slide to aim and lift to knock. With a keyboard, use the arrows and Space."
      </li>
      <li>
        "Take your time. The dots show where each scrap is going, and a white circle marks those that a knock would reach."
      </li>
      <li>
        "A scrap bursts once. Its burst is shaped by the quirks that it caught, in order, from the first ring to touch it. Its own quirk only changes the bursts that follow."
      </li>
      <li>
        "If two rings arrive together, the older one wins. Doubling stops at eight rings, and two inside-outs cancel."
      </li>
    </ul>
    <h3>"Second tries"</h3>
    <ul>
      <li>
        "They’re free, and only the knocks that stand count. Take back (Z) undoes the latest knock and its chain, and pauses just before it fell. A cross marks the place, and Space repeats the knock."
      </li>
      <li>
        "While the broom could knock, Earlier (comma) and Later (period) pause the hall and move it a tenth of a second. Hold one to keep going. Earlier stops where the last chain faded."
      </li>
      <li>
        "Once a round is over, Retry goes back to any of its knocks in the same way. A friend’s round that you retry is borrowed, and earns nothing. Look back, in Halls, opens the round that earned your best result."
      </li>
    </ul>
    <shortcuts.Sheet commands={controls.commands}/>
  </dialog.Dialog>
}
