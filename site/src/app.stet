import ./state/player
import ./views/ledger { Ledger, Summary }
import ./views/map { MapView }
import ./views/transport { Transport }

view Page() {
  <div class="app dark">
    <header class="masthead"><h1>"The Map Cracks Into Hexagons"</h1></header>
    <main class="stage">
      <MapView/>
      <p class="caption">{player.stage.caption}</p>
      <Transport/>
    </main>
    <aside class="panel">
      <Ledger/>
      <Summary/>
    </aside>
  </div>
}
