// The controls under the hall while a round is being reviewed.
import widgets/tabs
import ./review { Mode }

pub view ReviewBar() {
  <div class="bar">
    <tabs.Tabs
      id="modes"
      aria-label="Ways to look back"
      items={Mode.all}
      selected={review.mode}
      on.select={review.show(value)}
    >
      view label(mode) { {mode.label} }
    </tabs.Tabs>
    <tabs.Panel id="modes" class="mode">
      <p class="muted">"Pick a scrap to trace it back to the broom."</p>
    </tabs.Panel>
  </div>
}
