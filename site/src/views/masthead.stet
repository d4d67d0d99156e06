// The bar along the top of the page.
import icons { Icon }
import /site/src/state/atlas

pub view Masthead() {
  <header class="masthead">
    <h1>"The Map Cracks Into Hexagons"</h1>
    <button
      class="ghost icon"
      aria-label="Undo"
      data-tip="Undo"
      disabled={not atlas.can_undo}
      on.click={atlas.undo_change()}
    >
      <Icon name={icons.undo_2}/>
    </button>
    <button
      class="ghost icon"
      aria-label="Redo"
      data-tip="Redo"
      disabled={not atlas.can_redo}
      on.click={atlas.redo_change()}
    >
      <Icon name={icons.redo_2}/>
    </button>
  </header>
}
