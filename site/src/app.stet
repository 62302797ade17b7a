import ./score { Score }
import ./stage { Stage }

view Page() {
  <div class="app">
    <header><h1>"Sweeping Up the Spells"</h1></header>
    <main>
      <Score/>
      <div class="middle"><Stage/></div>
    </main>
  </div>
}
