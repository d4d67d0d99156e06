// A field saves its entry when it's left. A finger on the map doesn't leave it, and nor does
// closing the page, so this has it save then too.

const focused_field = "input:focus:not([type])"

pub fn is_under_way() -> Bool { not Window.find(focused_field, "id").is_empty() }

// The field has to have an id.
pub fn save_entry() {
  for (id, _) in Window.find(focused_field, "id") { Window.report_change(id) }
}

task save_on_closing {
  loop {
    await Window.wait_for(["pagehide"])
    save_entry()
  }
}

// A phone may discard a hidden page without telling it.
task save_on_hiding {
  loop {
    await Window.wait_for(["visibilitychange"])
    if not Window.is_visible() { save_entry() }
  }
}
