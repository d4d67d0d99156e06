// The fields for the selected province, and those for the whole world.
import browser
import icons { Icon }
import /site/src/drawing/lettering { longest_figure_name, longest_name }
import /site/src/drawing/words { explain_dues, figure_name, name_of, percent }
import /site/src/rules/pieces { max_provinces, sea }
import /site/src/rules/world { Figure, People, Province, fewest_hexagons, most_hexagons }
import /site/src/state/atlas
import /site/src/state/hand

// Each number has a form of its own, since only a form shows a sentence for a bad entry. A reset
// has the field follow the world again, as it must for Undo. A bad entry is never sent or reset, so
// a new key clears it when another world is swapped in.
pub view ProvinceEditor(province: Province) {
  fn set_people(people: People) {
    atlas.change_province(province.id, (edit it) => it.people = people)
  }

  fn set_figure(figure: Figure) {
    atlas.change_province(province.id, (edit it) => it.figure = figure)
  }

  <section class="editor" aria-label="Selected province">
    <div class="title">
      <input
        type="color"
        aria-label="Color"
        value={province.color}
        on.change={atlas.change_province(province.id, (edit it) => it.color = value)}
      />
      <input
        id="province-name"
        class="name"
        aria-label="Name"
        maxlength={longest_name}
        autocomplete="off"
        value={province.name}
        on.change={atlas.change_province(province.id, (edit it) => it.name = value)}
      />
      <button
        class="ghost icon"
        aria-label="Remove {name_of(province)}"
        data-tip="Remove this province"
        on.click={atlas.change((edit it) => it.remove_province(province.id))}
      >
        <Icon name={icons.trash_2}/>
      </button>
    </div>
    <div class="pair">
      <form
        on.submit={
          set_people(form)
          form.reset()
        }
      >
        <NumberField
          key={atlas.swaps}
          id="people"
          name="people"
          inputmode="numeric"
          range={world.people_range}
          value={province.people}
          on.input={note_readable(value)}
          on.change={set_people(value)}
          on.blur={form.submit()}
        >
          "Population"
        </NumberField>
      </form>
      <form
        on.submit={
          set_figure(form)
          form.reset()
        }
      >
        <NumberField
          key={atlas.swaps}
          id="figure"
          name="figure"
          inputmode="decimal"
          range={world.figure_range}
          takes_thousands={true}
          value={province.figure}
          on.input={note_readable(value)}
          on.change={set_figure(value)}
          on.blur={form.submit()}
        >
          <span class="clipped">{figure_name(atlas.world)}</span>
        </NumberField>
      </form>
    </div>
    <p class="remark">{remark(province)}</p>
  </section>
}

// Its form shows `range` for any text that doesn't read as the field's type. Only a tag that's
// given a `value` knows that type, and its handlers skip such text. So the caller's on.input has to
// call `note_readable`, and the label, which hears every input just afterward, sees whether it did.
view NumberField(range: Str, takes_thousands: Bool = false, children: view(), ...input) {
  var is_refused = false

  // What to write in place of an entry that the field can't read for its comma.
  var plain: Text? = none

  fn check_entry(field: HTMLInputElement) {
    is_readable = replace(edit @was_readable, false)
    @plain = if takes_thousands and not is_readable { without_comma(field.value) } else { none }
    @is_refused = not is_readable and @plain is none
  }

  // The label hears a change on its way in, before the field reads its text.
  fn respell_changes(label: HTMLElement) {
    label.on_change(change => field_of(change).value = @plain.take() else return, capture: true)
  }

  <label
    on.mount={respell_changes(element)}
    on.input={check_entry(field_of(browser.event_of(event.handle)))}
  >
    children()
    <input
      autocomplete="off"
      form-problem={if @is_refused { range } else { none }}
      on.reset={(@is_refused, @plain) = (false, none)}
      ...
    />
  </label>
}

fn field_of(event: browser.Event?) -> HTMLInputElement {
  event?.target?.as<HTMLInputElement>() else panic("only a field has entries")
}

// A field that takes decimals won't read 25,000, which could be 25 in another language. It does
// read 1,000,000 and 1,500.5.
fn without_comma(entry: Str) -> Text? {
  is_english = navigator.language.cut('-').0 == "en"
  is_thousands = RegExp(`^\s*\+?[1-9][0-9]{0,2},[0-9]{3}\s*$`).test(entry)
  if is_english and is_thousands { entry.replace(",", "") } else { none }
}

var was_readable = false

fn note_readable<T>(_number: T) { @was_readable = true }

// There's always a remark, so that the table below doesn't jump as someone goes to click it.
fn remark(province: Province) -> Text {
  cells = atlas.world.painting.cells
  if not cells.has(province.id) { return "It isn't painted yet, so it gets no hexagons." }
  if atlas.can_cool and atlas.targets[province.id] == 0 {
    return "It has too few people to be due a hexagon, but it will keep one."
  }

  dues = atlas.division.dues[province.id]
  if dues.size > 1 { return explain_dues(dues) }
  if atlas.division.left_out[province.id] > 0 {
    return "It's painted in pieces. Its hexagons gather on the roomiest one."
  }

  people = percent(province.people, atlas.census.sum())
  land = percent(cells.count(owner => owner == province.id), cells.count(owner => owner != sea))
  "It has {people} of the people, on {land} of the painted land."
}

pub view AddProvince() {
  live is_full = atlas.world.provinces.size == max_provinces

  fn add() {
    atlas.add_province()
    hand.start_painting()
    Window.focus("province-name")
  }

  <button class="add" disabled={@is_full} on.click={add()}>
    if @is_full {
      "A world has room for {max_provinces} provinces"
    } else {
      <Icon name={icons.plus}/> "Add a province"
    }
  </button>
}

pub view WorldSettings() {
  <section class="pair settings" aria-label="The whole world">
    <form
      class="total"
      on.submit={
        atlas.set_total(form)
        form.reset()
      }
    >
      <NumberField
        key={atlas.swaps}
        id="hexagons"
        name="hexagons"
        inputmode="numeric"
        range={world.total_range}
        value={atlas.world.total}
        on.input={note_readable(value)}
        on.change={atlas.set_total(value)}
        on.blur={form.submit()}
      >
        "Hexagons in all"
      </NumberField>
      <input
        type="range"
        aria-label="More or fewer hexagons"
        min={fewest_hexagons}
        max={most_hexagons}
        step="10"
        value={atlas.world.total}
        on.change={
          atlas.set_total(value)
          form.reset()
        }
      />
    </form>
    <label>
      "Height shows"
      <input
        id="figure-name"
        maxlength={longest_figure_name}
        value={atlas.world.figure_name}
        on.change={atlas.change((edit it) => it.figure_name = value)}
      />
    </label>
    <form
      class="least"
      on.submit={
        atlas.set_least(form)
        form.reset()
      }
    >
      <NumberField
        key={atlas.swaps}
        id="least"
        name="least"
        inputmode="numeric"
        range={world.least_range}
        value={atlas.world.least}
        on.input={note_readable(value)}
        on.change={atlas.set_least(value)}
        on.blur={form.submit()}
      >
        "Least per province"
      </NumberField>
    </form>
  </section>
}
