// The table of provinces, and what it adds up to.
import browser
import page
import extra/data_table
import /site/src/drawing/words {
  explain_lowered_least, list_lifted, list_losses, name_of, people_per_hexagon, signed,
}
import /site/src/rules/borders { Comparison }
import /site/src/rules/ledger { Standing }
import /site/src/rules/pieces { Owner }
import /site/src/state/atlas
import /site/src/state/player
import /site/src/state/selection

pub view Ledger() {
  live columns = [
    data_table.column("province.name", "Province"),
    data_table.column("province.people", "People"),
    data_table.column("province.figure", "Height"),
    data_table.column("target", "Target"),
    data_table.column("hexagons", "Has"),
    data_table.column("difference", "Off by"),
  ]
  live table = data_table.table(player.standings, row => "{row.province.id}", @columns)
  live selected_id = selection.province?.id
  live selected_place = @table.page.find_where(row => row.record.province.id == @selected_id)

  var is_opening = true

  task show_selection {
    restart on selection.picks, @selected_id

    // Nothing has been picked when the page opens.
    if replace(edit @is_opening, false) { return }

    // If the map is cooling or melting, that may yet change the rows' order.
    loop {
      await next_draw()
      scroll_to_selected_row()
      place = @selected_place
      await until @selected_place != place or not player.is_playing
      if @selected_place == place { return }
    }
  }

  <data_table.Table
    table={@table}
    label="Provinces"
    empty="There are no provinces yet."
    cards={false}
    class="ledger"
  >
    view cell(row, field) { <Cell row={row} field={field}/> }
  </data_table.Table>
}

// Window.scroll_into_view would scroll the panel and the page too.
fn scroll_to_selected_row() {
  row = page.rect(".ledger tr:has([aria-current])") else return
  ledger = document.element("div.ledger")
  frame = ledger.get_bounding_client_rect()

  // The heading stays put, and covers the rows that pass under it.
  heading = document.element(".ledger thead th").get_bounding_client_rect()
  (above, below) = (heading.bottom - row.y, row.y + row.height - frame.bottom)
  if above > 0.0 {
    ledger.scroll_by(top: -above.ceil())
  } else if below > 0.0 {
    ledger.scroll_by(top: below.ceil())
  }
}

view Cell(row: Standing, field: Str) {
  match field {
    "province.name" => {
      <button
        class="plain row-link"
        aria-current={if selection.province?.id == row.province.id { "true" } else { none }}
        on.click={selection.select(row.province.id)}
      >
        <span class="swatch" style.background-color="{row.province.color}"></span>
        {name_of(row.province)}
      </button>
    }
    "province.people" => <span class="people">{row.province.people.with_commas()}</span>
    "province.figure" => <span class="figure">{row.province.figure.without_exponent()}</span>
    "target" => "{row.target}"
    "hexagons" => if row.hexagons is some(count) { "{count}" } else { "–" }
    else => if row.difference is some(difference) {
      <span class.above={difference > 0} class.below={difference < 0}>{signed(difference)}</span>
    } else {
      "–"
    }
  }
}

pub view Summary() {
  live people: Int = atlas.lifting.people.sum()
  live targets = player.standings.sum(row => row.target)

  <ul class="summary">
    if atlas.can_cool {
      <li>
        "The targets add up to " <b>{@targets.with_commas()}</b>
        if atlas.lifting.lifts_anyone() { ". In the provinces that aren't lifted," } else { ", so" }
        " a hexagon stands for about "
        <b>{people_per_hexagon(@people, atlas.lifting.hexagons)}</b>
        " of the {@people.with_commas()} people."
      </li>
      if atlas.lifting.least < atlas.world.least {
        <li>{explain_lowered_least(atlas.world.least, atlas.lifting.least)}</li>
      }
      if list_lifted(atlas.world.provinces, atlas.lifting) is some(lifted) { <li>{lifted}</li> }
    }
    if player.neighbors is some(neighbors) {
      <li><Balance/></li>
      <li><Neighbors comparison={neighbors}/></li>
    }
    if atlas.can_cool
        and list_losses(atlas.world.provinces, atlas.division.left_out) is some(losses) {
      <li>{losses}</li>
    }
  </ul>
}

view Balance() {
  live placed = player.standings.sum(row => row.hexagons else 0)
  live off_target = player.standings.count(row => row.difference != 0)

  "The map has " <b>{@placed.with_commas()}</b> " hexagons, and "
  match @off_target {
    0 => "every province is on target."
    1 => { <b>"1"</b> " province is off target." }
    else => { <b>"{@off_target}"</b> " provinces are off target." }
  }
}

view Neighbors(comparison: Comparison<Owner>) {
  live painted = comparison.kept.size + comparison.lost.size

  if @painted == 0 {
    "No provinces were painted as neighbors."
  } else {
    "Borders kept: " <b>"{comparison.kept.size} of {@painted}"</b> "."
  }
  if not comparison.lost.is_empty() { " Parted: {name_pairs(comparison.lost)}." }
  if not comparison.gained.is_empty() { " Newly met: {name_pairs(comparison.gained)}." }
}

fn name_pairs(pairs: [(Owner, Owner)]) -> Text {
  pairs
    .filter_map(((a, b)) => {
      "{name_of(try atlas.world.province(a))} and {name_of(try atlas.world.province(b))}"
    })
    .join("; ")
}
