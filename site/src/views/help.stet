// A few lines on how to use the page.
import widgets/dialog

pub view Help(on.close) {
  <dialog.Dialog aria-label="How it works" on.close={on.close()}>
    <h2>"How it works"</h2>
    <ol>
      <li>
        <b>"Paint."</b> " Pick a province in the table, drag on the map, and give it some people."
      </li>
      <li>
        <b>"Cool."</b>
        " The map cracks into equal hexagons, and provinces trade them until each has its share. They keep their neighbors where they can, and their larger islands."
      </li>
      <li>
        <b>"Raise."</b>
        " A second figure sets the height. If that's an amount per person, such as harvest, a province's bulk shows its total, unless it's been lifted to the least."
      </li>
      <li>
        <b>"Trade."</b>
        " Move hexagons yourself. No trade can break a province's land apart or join its pieces, and any province that's off its target says by how much."
      </li>
      <li><b>"Melt."</b> " Drag the slider back to see where it all came from."</li>
    </ol>
    <p class="muted">
      "From the keyboard, Tab to the map. The arrows move a cursor, and Space uses the tool there."
    </p>
    <p class="muted">
      "Your world is kept in this browser. Painting, or changing a population, the total or the least, cools it afresh. If that gives another board, your own trades are dropped, and Undo brings them back."
    </p>
    <footer><button class="primary" on.click={on.close()}>"Got it"</button></footer>
  </dialog.Dialog>
}
