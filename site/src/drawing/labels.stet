// Places the provinces' names so that they're on the map, and don't cover each other or the key.
import /site/src/rules/pieces { Piece, max_provinces }
import /site/src/rules/point { Point }
import ./lettering { FontSize, difference_width, name_width, shortened }

// The map's size again, since labels are placed in whole units, which keeps the claims exact.
pub const map_right = 960
pub const map_bottom = 660

// This leaves room for the dark line round the letters.
const padding = 4

pub type Reach = Int where 0 <= it <= map_right / 2

// `x` and `y` are its middle, and it takes up `reach` to either side.
pub data Label {
  key piece: Piece,
  name: Text,
  difference: Int,
  is_hidden: Bool,
  x: Int,
  y: Int,
  name_width: Int,
  reach: Reach,
}

// The room that the key takes, in the map's top left corner.
pub data KeyRoom { width: Size = 0, height: Size = 0 }

pub fn Label.new(
  piece: Piece,
  name: Str,
  difference: Int,
  at: Point,
  size: FontSize,
  is_hidden: Bool = false,
) -> Label {
  claim result.piece == piece and result.difference == difference

  short = shortened(name)
  width = name_width(short, size)
  Label {
    piece,
    name: short,
    difference,
    is_hidden,
    x: at.x.round().to_int_clamped(0, map_right),
    y: at.y.round().to_int_clamped(0, map_bottom),
    name_width: width,
    reach: Reach((width + difference_width(difference, size)).ceil_div(2) + padding),
  }
}

pub fn middle_of(label: Label) -> Point { Point { x: F64(label.x), y: F64(label.y) } }

pub fn line_height(size: FontSize) -> Int { size + 6 }

pub spec fn is_on_map(label: Label, size: FontSize) -> Bool {
  label.reach <= label.x <= map_right - label.reach
    and line_height(size) <= 2 * label.y <= 2 * map_bottom - line_height(size)
}

pub spec fn is_clear_of(label: Label, size: FontSize, key: KeyRoom) -> Bool {
  label.x - label.reach >= key.width or 2 * label.y - line_height(size) >= 2 * key.height
}

spec fn are_apart(a: Label, b: Label, size: FontSize) -> Bool {
  (a.x - b.x).abs() >= a.reach + b.reach or (a.y - b.y).abs() >= line_height(size)
}

spec fn all_fit(labels: [Label], size: FontSize, key: KeyRoom) -> Bool {
  every i, label in labels {
    is_on_map(label, size)
      and is_clear_of(label, size, key)
      and every j in 0..i { are_apart(labels[j], label, size) }
  }
}

// The labels come from top to bottom.
pub fn spread_out(labels: [Label], size: FontSize, key: KeyRoom = KeyRoom {}) -> List<Label> {
  require labels.size <= max_provinces
  require key.height + max_provinces * line_height(size) < map_bottom
  require labels.is_sorted_by(label => label.y)

  // Only their places change.
  claim result.size == labels.size
  claim every i, label in labels {
    result[i] == Label { ..label, x: result[i].x, y: result[i].y }
  }

  claim all_fit(result, size, key)

  // If they all fit where they are, they stay there.
  claim if all_fit(labels, size, key) { result == labels }

  inside = labels.map(it => Label { ..it, x: it.x.clamp(it.reach, map_right - it.reach) })
  var lines = labels.map(label => label.y)

  // Labels that all fit are stacked already, so none of these three moves them.
  prove if all_fit(labels, size, key) { is_stacked(inside, lines, line_height(size)) }
  nudge(inside, edit lines, line_height(size))
  push_down(inside, edit lines, line_height(size), key)
  push_up(inside, edit lines, line_height(size), key)
  List.filled_by(labels.size, i => Label { ..inside[i], y: lines[i] })
}

// How far two labels would overlap from side to side, if they were on the same line.
fn overlap_across(a: Label, b: Label) -> Int { a.reach + b.reach - (a.x - b.x).abs() }

// `lines` has each label's y. Each is at least a line below any earlier one that it could overlap.
spec fn is_stacked(labels: [Label], lines: [Int], height: Int) -> Bool {
  lines.size == labels.size and every lower in 0..labels.size {
    every upper in 0..lower {
      if overlap_across(labels[upper], labels[lower]) > 0 { lines[lower] >= lines[upper] + height }
    }
  }
}

// How far down the map a label's room starts.
fn ceiling(label: Label, key: KeyRoom) -> Int {
  if label.x - label.reach < key.width { key.height } else { 0 }
}

spec fn are_below_ceilings(labels: [Label], lines: [Int], height: Int, key: KeyRoom) -> Bool {
  lines.size == labels.size
    and every i, y in lines { 2 * ceiling(labels[i], key) + height <= 2 * y }
}

// Nudges any two that overlap apart, up and down, which moves them smoothly as the map moves.
fn nudge(labels: [Label], edit lines: List<Int>, height: Int) {
  claim lines.size == old lines.size
  claim if is_stacked(labels, old lines, height) { lines == old lines }

  for _ in 0..4 {
    for lower in 0..labels.size {
      for upper in 0..lower {
        upright = height - (lines[lower] - lines[upper])
        push = max(min(overlap_across(labels[upper], labels[lower]), upright), 0).ceil_div(2)
        lines[upper] -= push
        lines[lower] += push
      }
    }
  }
}

// Nudging doesn't clear a crowd, and may push a label off the map. So this moves each one down,
// until it's clear of the top, of the key and of those above it.
fn push_down(labels: [Label], edit lines: List<Int>, height: Int, key: KeyRoom) {
  proved require lines.size == labels.size and height > 0
  claim is_stacked(labels, lines, height) and are_below_ceilings(labels, lines, height, key)
  claim if is_stacked(labels, old lines, height)
      and are_below_ceilings(labels, old lines, height, key) {
    lines == old lines
  }

  for lower in 0..labels.size {
    var y = max(lines[lower], ceiling(labels[lower], key) + height.ceil_div(2))
    for upper in 0..lower {
      if overlap_across(labels[upper], labels[lower]) > 0 { y = max(y, lines[upper] + height) }
    }

    lines[lower] = y
  }
}

// Moves each one up, until it's clear of the bottom and of those below it. The map has a line for
// every province below the key, so none is pushed onto that, or off the top.
fn push_up(labels: [Label], edit lines: List<Int>, height: Int, key: KeyRoom) {
  proved require labels.size <= max_provinces
    and 0 < height
    and key.height + max_provinces * height < map_bottom
  proved require is_stacked(labels, lines, height)
    and are_below_ceilings(labels, lines, height, key)
  claim is_stacked(labels, lines, height) and are_below_ceilings(labels, lines, height, key)
  claim every y in lines { height <= 2 * y <= 2 * map_bottom - height }
  claim if is_stacked(labels, old lines, height)
      and every y in old lines { 2 * y <= 2 * map_bottom - height } {
    lines == old lines
  }

  lowest = map_bottom - height.ceil_div(2)
  for upper in reverse 0..labels.size {
    // A label goes no higher than it would if all those after it were piled up from the bottom.
    invariant lines.size == labels.size and every i in 0..upper { lines[i] == (old lines)[i] }
    invariant every i in upper..labels.size {
      min((old lines)[i], lowest - (labels.size - 1 - i) * height) <= lines[i] <= lowest
    }

    var y = min(lines[upper], lowest)
    for lower in upper + 1..labels.size {
      invariant y >= min(lines[upper], lowest - (labels.size - 1 - upper) * height)

      if overlap_across(labels[upper], labels[lower]) > 0 { y = min(y, lines[lower] - height) }
    }

    lines[upper] = y
  }
}
