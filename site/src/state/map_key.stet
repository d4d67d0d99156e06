// What the key says at this moment, and where it goes.
import /site/src/drawing/key { KeyLine, area_note, height_note, key_lines, room_for }
import /site/src/drawing/labels { KeyRoom }
import /site/src/drawing/lettering { FontSize, usual_size }
import /site/src/drawing/words { figure_name }
import ./atlas
import ./player
import ./relief

pub live lines = write_key()

fn write_key() -> List<KeyLine> {
  if player.stage is :painted | :swollen { return [] }
  var notes: List<Text> = [area_note(atlas.lifting)]
  if player.stage == :raised {
    notes.push(height_note(figure_name(atlas.world), relief.tallest))
  }

  key_lines(notes)
}

// A phone's labels may need all of the map's height, so its key goes below the map.
pub fn is_on_map(size: FontSize) -> Bool { size == usual_size }

pub fn room(size: FontSize) -> KeyRoom {
  if is_on_map(size) { room_for(@lines) } else { KeyRoom {} }
}
