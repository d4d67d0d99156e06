import ./views/map { MapView }

view Page() {
  <div class="app dark">
    <header class="masthead"><h1>"The Map Cracks Into Hexagons"</h1></header>
    <main class="stage"><MapView/></main>
  </div>
}
