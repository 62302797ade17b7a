// The panel that explains the quirks, and lets a player try them together.
import ./look { look_of }
import ./preview { Badge, Preview }
import ./shape { Quirk }
import ./words

const longest_recipe = 6

pub view Legend() {
  var tried = List<Quirk>()

  <section class="panel legend">
    <h2>"Quirks are catching"</h2>
    <p class="muted">
      "A bursting scrap passes its quirk to those it touches, after all the quirks that it caught. Order matters: pick a few to see."
    </p>
    <div class="quirks">
      for quirk in Quirk.all {
        <button
          class="plain"
          aria-label="Try {look_of(quirk).name}"
          disabled={@tried.size >= longest_recipe}
          on.click={@tried.push(quirk)}
        >
          <Badge quirk={quirk}/>
          <strong>{words.capitalized(look_of(quirk).name)}</strong>
          <small>{words.effect_of(quirk)}</small>
        </button>
      }
    </div>
    <Preview quirks={@tried}><span>{words.recipe(@tried)}</span></Preview>
    <button class="ghost small" disabled={@tried.is_empty()} on.click={@tried.clear()}>
      "Back to plain"
    </button>
  </section>
}
