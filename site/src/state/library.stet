// Starts new worlds, and moves them in and out of files.
import browser
import json
import widgets/dialog
import widgets/toasts
import /site/src/drawing/lettering { usual_size }
import /site/src/drawing/picture { picture }
import /site/src/rules/samples { blank_world, random_world, sample_world }
import /site/src/rules/world { World }
import ./atlas
import ./hand
import ./labeling
import ./map_key
import ./player
import ./saving
import ./scene

// A saved world is about 50 KB, so anything much larger is some other file.
const largest_file = 2_000_000

pub fn start_blank() { start_with(blank_world()) }
pub fn start_random() { start_with(random_world(Random.below(1_000_000_000))) }
pub fn start_sample() { start_with(sample_world()) }

// The last world that was started, opened or saved to a file. Nothing is lost by replacing it.
var spare: World? = none

action start_with(world: World) {
  queue if running

  has_work = @spare != atlas.world and atlas.world != sample_world()
  if has_work and not await may_replace() { return }
  atlas.replace_world(world)
  @spare = atlas.world
  player.jump_to(0.0)
  hand.choose(:brush)
}

fn may_replace() -> Bool {
  await dialog.confirm(
    "Replace this world?",
    detail: "Undo can bring it back, but not after a reload. To keep it, save it to a file first.",
    accept: "Replace it",
    decline: "Keep it",
    is_destructive: true,
  )
}

pub fn save_world() {
  @spare = atlas.world
  Files.download(File([json.encode(atlas.world)], "world.json"))
}

pub fn save_picture() {
  placed = labeling.placed_in(usual_size)
  drawn = picture(scene.hexagons, placed.labels, placed.small_labels, placed.leaders, map_key.lines)
  Files.download(File([drawn.text()], "hexagons.svg"))
}

pub action open_world(file: File) {
  queue if running

  text = if Files.size(file) > largest_file { none } else { await Files.read_text(file) }
  if text is some(saved) and World.from_file(saved) is some(world) {
    start_with(world)
  } else {
    toasts.show("That file has no world in it that this page can open.", kind: :error)
  }
}

// The next edit takes its place in the browser, so the offer stays until it's answered.
task offer_unreadable_world {
  text = saving.unreadable_text() else return
  warning = "The world that's saved in this browser can't be read, so this is the sample."
  if await toasts.show_with_button(warning, "Download it", kind: :error, duration: 0s) {
    Files.download(File([text], "unreadable-world.json"))
  }
}
