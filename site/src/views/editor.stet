// The fields for the selected province, and those for the whole world.
import icons { Icon }
import /site/src/drawing/lettering { longest_figure_name, longest_name }
import /site/src/drawing/words { explain_dues, figure_name, name_of, percent }
import /site/src/rules/pieces { max_provinces, sea }
import /site/src/rules/world {
  Figure, Least, People, Province, Total, fewest_hexagons, most_hexagons,
}
import /site/src/state/atlas
import /site/src/state/hand
import ./number_fields { DecimalField, Slider, WholeField }

pub view ProvinceEditor(province: Province) {
  <section class="editor" aria-label="Selected province">
    <div class="title">
      <input
        type="color"
        aria-label="Color"
        value={province.color}
        on.change={atlas.change_province(province.id, (edit it) => it.color = value)}
      />
      <input
        id="province-name"
        class="name"
        aria-label="Name"
        maxlength={longest_name}
        autocomplete="off"
        value={province.name}
        on.change={atlas.change_province(province.id, (edit it) => it.name = value)}
      />
      <button
        class="ghost icon"
        aria-label="Remove {name_of(province)}"
        data-tip="Remove this province"
        on.click={atlas.change((edit it) => it.remove_province(province.id))}
      >
        <Icon name={icons.trash_2}/>
      </button>
    </div>
    <div class="pair">
      <WholeField
        id="people"
        number={province.people}
        fit={People.of}
        range={world.people_range}
        on.save={atlas.change_province(province.id, (edit it) => it.people = value)}
      >
        "Population"
      </WholeField>
      <DecimalField
        id="figure"
        number={province.figure}
        fit={Figure.of}
        range={world.figure_range}
        on.save={atlas.change_province(province.id, (edit it) => it.figure = value)}
      >
        <span class="clipped">{figure_name(atlas.world)}</span>
      </DecimalField>
    </div>
    <p class="remark">{remark(province)}</p>
  </section>
}

// There's always a remark, so that the table below doesn't jump as someone goes to click it.
fn remark(province: Province) -> Text {
  cells = atlas.world.painting.cells
  if not cells.has(province.id) { return "It isn't painted yet, so it gets no hexagons." }
  if atlas.can_cool and atlas.targets[province.id] == 0 {
    return "It has too few people to be due a hexagon, but it will keep one."
  }

  dues = atlas.division.dues[province.id]
  if dues.size > 1 { return explain_dues(dues) }
  if atlas.division.left_out[province.id] > 0 {
    return "It's painted in pieces. Its hexagons gather on the roomiest one."
  }

  people = percent(province.people, atlas.census.sum())
  land = percent(cells.count(owner => owner == province.id), cells.count(owner => owner != sea))
  "It has {people} of the people, on {land} of the painted land."
}

pub view AddProvince() {
  live is_full = atlas.world.provinces.size == max_provinces

  fn add() {
    atlas.add_province()
    hand.start_painting()
    Window.focus("province-name")
  }

  <button class="add" disabled={@is_full} on.click={add()}>
    if @is_full {
      "A world has room for {max_provinces} provinces"
    } else {
      <Icon name={icons.plus}/> "Add a province"
    }
  </button>
}

const total_slider = Slider {
  label: "More or fewer hexagons",
  from: fewest_hexagons,
  to: most_hexagons,
  step: 10,
}

pub view WorldSettings() {
  <section class="pair settings" aria-label="The whole world">
    <WholeField
      id="hexagons"
      class="total"
      number={atlas.world.total}
      fit={Total.of}
      range={world.total_range}
      slider={total_slider}
      on.save={atlas.set_total(value)}
    >
      "Hexagons in all"
    </WholeField>
    <label>
      "Height shows"
      <input
        id="figure-name"
        maxlength={longest_figure_name}
        value={atlas.world.figure_name}
        on.change={atlas.change((edit it) => it.figure_name = value)}
      />
    </label>
    <WholeField
      id="least"
      class="least"
      number={atlas.world.least}
      fit={Least.of}
      range={world.least_range}
      on.save={atlas.set_least(value)}
    >
      "Least per province"
    </WholeField>
  </section>
}
