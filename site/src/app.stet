import ./stage { Stage }

view Page() {
  <div class="app dark">
    <header><h1>"Sweeping Up the Spells"</h1></header>
    <main>
      <div class="middle"><Stage/></div>
    </main>
  </div>
}
