import ./controls { Controls }
import ./legend { Legend }
import ./score { Score }
import ./stage { Stage }

view Page() {
  <div class="app" on.keydown={controls.press(event)}>
    <header><h1>"Sweeping Up the Spells"</h1></header>
    <main>
      <Score/>
      <div class="middle"><Stage/><Controls/></div>
      <Legend/>
    </main>
  </div>
}
