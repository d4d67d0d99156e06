// The map as it's painted, on a honeycomb that's too fine to see.
import json { Json }
import ./grid { Grid }
import ./pieces { Owner, mark_patch, sea, undivided }
import ./point { Point }

pub const sheet = Grid { columns: 161 }

pub type Painting { pub readonly cells: List<Owner> }
  claim @cells.size == sheet.size()
  claim every cell, owner in @cells { owner == sea or sheet.is_inside_rim(cell) }

pub Painting is Json

// Asks `owner_at` who owns each place.
pub fn Painting.of(owner_at: fn(Point) -> Owner) -> Painting {
  var cells = List.filled(sheet.size(), sea)
  for cell in 0..cells.size {
    if sheet.is_inside_rim(cell) { cells[cell] = owner_at(sheet.center(cell)) }
  }

  Painting { cells }
}

pub fn Painting.blank() -> Painting { Painting { cells: List.filled(sheet.size(), sea) } }

pub fn Painting.owner_at(self, point: Point) -> Owner {
  cell = sheet.cell_at(point) else return sea
  @cells[cell]
}

// Drags a round brush in a straight line, so that a quick hand leaves no gaps.
pub fn Painting.stroke(edit self, from: Point, to: Point, radius: F64, owner: Owner) {
  (top, bottom) = (min(from.y, to.y) - radius, max(from.y, to.y) + radius + sheet.spacing())
  for cell in sheet.row_start(top)..sheet.row_start(bottom) {
    if distance_to_line(sheet.center(cell), from, to) <= radius and sheet.is_inside_rim(cell) {
      @cells[cell] = owner
    }
  }
}

fn distance_to_line(point: Point, from: Point, to: Point) -> F64 {
  (line, offset) = (to - from, point - from)
  length_squared = line.x * line.x + line.y * line.y
  if length_squared == 0.0 { return point.distance_to(from) }
  along = (offset.x * line.x + offset.y * line.y) / length_squared
  point.distance_to(from.toward(to, along.clamp(0.0, 1.0)))
}

// Repaints the whole patch of one color that a point is in.
pub fn Painting.fill(edit self, point: Point, owner: Owner) {
  start = sheet.cell_at(point) else return

  // The rim is sea that can't be painted shut, so a patch mustn't be followed through it.
  fenced = List.filled_by(@cells.size, cell => if sheet.is_inside_rim(cell) {
    @cells[cell]
  } else {
    owner
  })

  patch = mark_patch(sheet, undivided(fenced), Size(start))
  for cell in 0..@cells.size {
    if patch[cell] and sheet.is_inside_rim(cell) { @cells[cell] = owner }
  }
}

// Sinks the land of every other province.
pub fn Painting.keep_only(edit self, provinces: [Owner]) {
  claim @cells == (old @cells).map(owner => if provinces.has(owner) { owner } else { sea })

  @cells = @cells.map(owner => if provinces.has(owner) { owner } else { sea })
}
