import widgets/tooltips
import ./views/summary { Summary }

view Page() {
  <div class="app">
    <main>
      <h1>"Uptime History Ruler"</h1>
      <Summary/>
    </main>
    <tooltips.Tooltips/>
  </div>
}
