// The bar along the top of the page.
import icons { Icon }
import uploads
import widgets/menus
import /site/src/state/history
import /site/src/state/library
import /site/src/state/player
import ./help { Help }

pub view Masthead() {
  var shows_help = false

  <header class="masthead">
    <hgroup>
      <h1>"The Map Cracks Into Hexagons"</h1>
      <p>"Paint a world, and see it by its people."</p>
    </hgroup>
    <button
      class="ghost icon"
      aria-label="Undo"
      data-tip="Undo"
      disabled={not history.can_undo}
      on.click={history.undo_change()}
    >
      <Icon name={icons.undo_2}/>
    </button>
    <button
      class="ghost icon"
      aria-label="Redo"
      data-tip="Redo"
      disabled={not history.can_redo}
      on.click={history.redo_change()}
    >
      <Icon name={icons.redo_2}/>
    </button>
    <uploads.FileButton
      class="ghost icon"
      aria-label="Open a saved world"
      data-tip="Open a saved world"
      accept=".json"
      multiple={false}
      on.files={for file in value { library.open_world(file) }}
    >
      <Icon name={icons.folder_open}/>
    </uploads.FileButton>
    <WorldMenu/>
    <button
      class="ghost icon"
      aria-label="How it works"
      data-tip="How it works"
      on.click={@shows_help = true}
    >
      <Icon name={icons.circle_question_mark}/>
    </button>
  </header>
  if @shows_help { <Help on.close={@shows_help = false}/> }
}

view WorldMenu() {
  <menus.Menu>
    view label() { <Icon name={icons.globe}/>"World" }
    <menus.MenuItem on.click={library.start_blank()}>"Blank sea"</menus.MenuItem>
    <menus.MenuItem on.click={library.start_random()}>"Random world"</menus.MenuItem>
    <menus.MenuItem on.click={library.start_sample()}>"Sample world"</menus.MenuItem>
    <hr/>
    <menus.MenuItem on.click={library.save_world()}>"Save to a file"</menus.MenuItem>
    <menus.MenuItem disabled={not player.is_settled} on.click={library.save_picture()}>
      "Download the hexagons as SVG"
    </menus.MenuItem>
  </menus.Menu>
}
