// Starts new worlds, and moves them in and out of files.
import browser
import json
import widgets/toasts
import /site/src/drawing/lettering { usual_size }
import /site/src/drawing/picture { picture }
import /site/src/rules/samples { blank_world, ember_coast, random_world }
import /site/src/rules/world { World }
import ./atlas
import ./hand
import ./player
import ./scene

// A saved world is about 50 KB, so anything much larger is some other file.
const largest_file = 2_000_000

pub fn start_blank() { start_with(blank_world()) }
pub fn start_random() { start_with(random_world(Random.below(1_000_000_000))) }
pub fn start_sample() { start_with(ember_coast()) }

fn start_with(world: World) {
  atlas.replace_world(world)
  player.jump_to(0.0)
  hand.choose(:brush)
}

pub fn save_world() {
  Files.download(File([json.encode(atlas.world)], "world.json"))
}

pub fn save_picture() {
  Files.download(
    File([picture(scene.hexagons, scene.labels_in(usual_size)).text()], "hexagons.svg")
  )
}

pub action open_world(file: File) {
  queue if running

  text = if Files.size(file) > largest_file { none } else { await Files.read_text(file) }
  if text is some(saved)
      and json.try_decode<World>(saved) is some(world)
      and not world.provinces.is_empty() {
    start_with(world)
  } else {
    toasts.show("That file has no world in it that this page can open.", kind: :error)
  }
}
