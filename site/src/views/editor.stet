// The fields for the selected province, and those for the whole world.
import icons { Icon }
import /site/src/drawing/words { figure_name, name_of }
import /site/src/rules/world { Province, fewest_hexagons, most_hexagons }
import /site/src/state/atlas

pub view ProvinceEditor(province: Province) {
  <section class="editor" aria-label="Selected province">
    <div class="title">
      <input
        type="color"
        aria-label="Color"
        value={province.color}
        on.change={atlas.change_province(province.id, (edit it) => it.color = value)}
      />
      <input
        id="province-name"
        class="name"
        aria-label="Name"
        maxlength="24"
        autocomplete="off"
        value={province.name}
        on.change={atlas.change_province(province.id, (edit it) => it.name = value)}
      />
      <button
        class="ghost icon"
        aria-label="Remove {name_of(province)}"
        data-tip="Remove this province"
        on.click={atlas.change((edit it) => it.remove_province(province.id))}
      >
        <Icon name={icons.trash_2}/>
      </button>
    </div>
    <div class="pair">
      <label>
        "Population"
        <input
          inputmode="numeric"
          value={province.people}
          on.change={atlas.change_province(province.id, (edit it) => it.people = value)}
        />
      </label>
      <label>
        <span class="clipped">{figure_name(atlas.world)}</span>
        <input
          inputmode="decimal"
          value={province.figure}
          on.change={atlas.change_province(province.id, (edit it) => it.figure = value)}
        />
      </label>
    </div>
  </section>
}

pub view WorldSettings() {
  <section class="pair settings" aria-label="The whole world">
    <div class="total">
      <label>
        "Hexagons in all"
        <input inputmode="numeric" value={atlas.world.total} on.change={atlas.set_total(value)}/>
      </label>
      <input
        type="range"
        aria-label="More or fewer hexagons"
        min={fewest_hexagons}
        max={most_hexagons}
        step="10"
        value={atlas.world.total}
        on.change={atlas.set_total(value)}
      />
    </div>
    <label>
      "Height shows"
      <input
        maxlength="32"
        value={atlas.world.figure_name}
        on.change={atlas.change((edit it) => it.figure_name = value)}
      />
    </label>
  </section>
}
