// Labeled fields for numbers. An entry that fits is saved, and any other stays in its field, above
// a sentence that gives the range.
//
// `fit` is the number's own `of`, such as `Total.of`. `range` is the sentence, and the children are
// the label. There are two views, since a field can't read its text as a generic type. Each has a
// form of its own, since only a form shows a sentence for a bad entry.
import browser
import /site/src/state/history

// Another way to set a whole number, which is drawn beside its field.
pub data Slider { label: Text, from: Int, to: Int, step: Int }

pub view WholeField<T: Copy + Owned>(
  id: Literal,
  number: Int,
  fit: fn(Int) -> T?,
  range: Str,
  slider: Slider? = none,
  children: view(),
  on.save: T,
  ...form,
) {
  var fits = false

  fn save(entry: Int) { on.save(fit(entry) else return) }

  <form
    on.submit={
      // allow(unchecked-edit): The reset has the field follow the world again, as it must for Undo.
      save(form)
      form.reset()
    }
    ...
  >
    <Entry
      key={history.swaps}
      id={id}
      name="entry"
      inputmode="numeric"
      range={range}
      fits={edit @fits}
      value={number}
      on.input={@fits = fit(value) is not none}
      on.change={save(value)}
      on.blur={form.submit()}
    >
      children()
    </Entry>
    if slider is some(beside) {
      <input
        type="range"
        aria-label={beside.label}
        min={beside.from}
        max={beside.to}
        step={beside.step}
        value={number}
        on.change={
          save(value)
          form.reset()
        }
      />
    }
  </form>
}

pub view DecimalField<T: Copy + Owned>(
  id: Literal,
  number: F64,
  fit: fn(F64) -> T?,
  range: Str,
  children: view(),
  on.save: T,
) {
  var fits = false

  fn save(entry: F64) { on.save(fit(entry) else return) }

  <form
    on.submit={
      // allow(unchecked-edit): The reset has the field follow the world again, as it must for Undo.
      save(form)
      form.reset()
    }
  >
    <Entry
      key={history.swaps}
      id={id}
      name="entry"
      inputmode="decimal"
      range={range}
      fits={edit @fits}
      respell={without_comma}
      value={number}
      on.input={@fits = fit(value) is not none}
      on.change={save(value)}
      on.blur={form.submit()}
    >
      children()
    </Entry>
  </form>
}

// A field that takes decimals won't read 25,000, which could be 25 in another language. It does
// read 1,000,000 and 1,500.5.
fn without_comma(entry: Str) -> Text? {
  is_english = navigator.language.cut('-').0 == "en"
  is_thousands = RegExp(`^\s*\+?[1-9][0-9]{0,2},[0-9]{3}\s*$`).test(entry)
  if is_english and is_thousands { entry.replace(",", "") } else { none }
}

// A field's handlers skip text that it can't read. So its on.input sets `fits`, and the label,
// which hears every input just afterward, refuses the entry unless that was done. `respell` may
// rescue it.
//
// A bad entry is never sent or reset, so a new key clears it when another world is swapped in.
view Entry(
  range: Str,
  edit fits: Bool,
  respell: later nonblocking fn(Str) -> Text? = no_respelling,
  children: view(),
  ...input,
) {
  var is_refused = false
  var respelled: Text? = none

  fn judge(entry: Str) {
    did_fit = replace(edit @fits, false)
    @respelled = if did_fit { none } else { respell(entry) }
    @is_refused = not did_fit and @respelled is none
  }

  // The label hears a change on its way in, before the field reads its text.
  fn respell_changes(label: HTMLElement) {
    label.on_change(change => field_of(change).value = @respelled.take() else return, capture: true)
  }

  <label
    on.mount={respell_changes(element)}
    on.input={judge(field_of(browser.event_of(event.handle)).value)}
  >
    children()
    <input
      autocomplete="off"
      form-problem={if @is_refused { range } else { none }}
      on.reset={(@is_refused, @respelled) = (false, none)}
      ...
    />
  </label>
}

fn no_respelling(_entry: Str) -> Text? { none }

fn field_of(event: browser.Event?) -> HTMLInputElement {
  event?.target?.as<HTMLInputElement>() else panic("only a field has entries")
}
