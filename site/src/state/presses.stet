// The browser gives a click to whatever is under the pointer as it's lifted. Here it goes to the
// control that was pressed, whatever has moved or appeared since.
import browser
import ./typing

const controls = "button:enabled, label, input:enabled:not(label *), .map"

// `area` is where the control was at the time.
type Press { control: Element?, area: DOMRect, is_mouse: Bool }

var press: Press? = none

task watch_presses {
  window.on_pointerdown(event => begin(event), capture: true)
  window.on_pointercancel(_ => @press = none, capture: true)
  window.on_mousedown(event => steer_focus(event), capture: true)
  window.on_mouseup(event => click_if_moved(event), capture: true)
  window.on_click(event => finish(event), capture: true)
  await until false
}

fn control_at(event: Event) -> Element? { try (try event.target_element).closest(controls) }

// Whether the pointer is still on the control that it pressed, or still on none.
fn Press.is_on_target(self, event: Event) -> Bool { @control == control_at(event) }

// Leaving a field saves its entry, which may move a button. So the focus waits for the click.
fn Press.holds_entry(self) -> Bool {
  @control?.matches("button") == true and typing.is_under_way()
}

fn Press.take_focus(self) {
  if @control is some(control) { control.focus(focus_visible: false, prevent_scroll: true) }
}

fn begin(event: browser.PointerEvent) {
  (target, control) = (event.target_element else return, control_at(event))

  // A province's button covers its whole row.
  area = (target.closest("tbody tr") else control else target).get_bounding_client_rect()
  pressed = Press { control, area, is_mouse: event.pointer_type == "mouse" }
  @press = pressed

  // A slider moves at once, so an entry has to be saved before that.
  if target.matches("[type=range]") and typing.is_under_way() { pressed.take_focus() }
}

// A finger sends this, and the two below, only once it has been lifted from a tap.
fn steer_focus(event: MouseEvent) {
  pressed = @press else return
  if pressed.holds_entry() { return event.prevent_default() }
  if pressed.is_on_target(event) { return }
  event.prevent_default()
  pressed.take_focus()
}

fn click_if_moved(event: MouseEvent) {
  pressed = @press else return
  if event.button != 0 or pressed.is_on_target(event) { return }

  // Whoever drags the mouse off a control has changed their mind.
  area = pressed.area
  has_stayed = area.left <= event.x <= area.right and area.top <= event.y <= area.bottom
  if pressed.is_mouse and not has_stayed { return }

  clickable = "button, label, input"
  index = document.query_selector_all(clickable).find_where(it => it == pressed.control) else return
  pressed.take_focus()
  Window.click_match(clickable, index)
}

fn finish(event: MouseEvent) {
  // A click by a key, or by the function above, has a count of 0.
  if event.detail == 0 { return }
  pressed = @press.take() else return
  if not pressed.is_on_target(event) {
    event.prevent_default()
    event.stop_propagation()
  } else if pressed.holds_entry() {
    pressed.take_focus()
  }
}
