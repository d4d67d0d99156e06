// A honeycomb that covers the map. The painting uses a fine one, and the columns a coarse one.
//
// Cells are numbered in reading order. The rows have `columns` cells and one fewer by turns, so a
// step in any one direction always adds the same amount to a cell's number.
import ./point { Point, map_height, map_width }

pub type Columns = Int where 3 <= it <= 1000

// Sides are numbered clockwise from the east. Side n runs from corner n to the next corner.
pub type Side = Int where 0 <= it < 6

pub type Heading = east | south | west | north

const row_spacing = 0.75.sqrt()

// The corners of a hexagon that's one unit wide.
pub const corners = [
  Point { x: 0.5, y: -row_spacing / 3.0 }, Point { x: 0.5, y: row_spacing / 3.0 },
  Point { x: 0.0, y: row_spacing / 1.5 }, Point { x: -0.5, y: row_spacing / 3.0 },
  Point { x: -0.5, y: -row_spacing / 3.0 }, Point { x: 0.0, y: -row_spacing / 1.5 },
]

pub data Grid { columns: Columns }

// The grid whose cells have about this area.
pub fn Grid.with_cell_area(area: F64) -> Grid {
  columns = map_width / (area / row_spacing).sqrt() + 1.0
  Grid { columns: columns.round().to_int_clamped(3, 1000) }
}

// The distance between the centers of two cells that touch.
pub fn Grid.spacing(self) -> F64 { map_width / F64(@columns - 1) }
pub fn Grid.cell_area(self) -> F64 { @spacing() * @spacing() * row_spacing }

fn Grid.rows(self) -> Int {
  (map_height / (@spacing() * row_spacing)).to_int_clamped(2, 1000) + 1
}

pub fn Grid.size(self) -> Size { Size((@rows() * (2 * @columns - 1) + 1) / 2) }

// A cell's row, and the number of half cells from the map's left edge to its center.
fn Grid.locate(self, cell: Int) -> (Int, Int) {
  halves_in_row = 2 * @columns - 1
  (2 * cell / halves_in_row, 2 * cell % halves_in_row)
}

pub fn Grid.center(self, cell: Int) -> Point {
  (row, halves) = @locate(cell)
  Point { x: F64(halves) / 2.0 * @spacing(), y: F64(row) * row_spacing * @spacing() }
}

// The cells round the rim are always sea. Their numbers are next to those on the far side of the
// map, so land there would seem to touch land that it doesn't.
pub fn Grid.is_inside_rim(self, cell: Int) -> Bool {
  (row, halves) = @locate(cell)
  0 < row < @rows() - 1 and 1 < halves < 2 * @columns - 3
}

// The first cell of the last row that starts at or above `y`.
pub fn Grid.row_start(self, y: F64) -> Int {
  row = (y / (row_spacing * @spacing())).floor()
  (row * (F64(@columns) - 0.5)).ceil().to_int_clamped(0, @size())
}

// The cell that a point is in, unless that's on the rim or off the map.
pub fn Grid.cell_at(self, point: Point) -> Int? {
  row_above = (point.y / (row_spacing * @spacing())).floor()
  (above, below) =
    (try @nearest_in_row(point, row_above), try @nearest_in_row(point, row_above + 1.0))
  is_above = @center(above).distance_to(point) <= @center(below).distance_to(point)
  cell = if is_above { above } else { below }
  if @is_inside_rim(cell) { cell } else { none }
}

fn Grid.nearest_in_row(self, point: Point, row: F64) -> Int? {
  if not (0.0 <= point.x <= map_width) { return none }
  (row * (F64(@columns) - 0.5) + point.x / @spacing()).round().to_int(0, @size() - 1)
}

pub fn Grid.neighbor(self, cell: Int, side: Side) -> Int {
  claim @touch(cell, result)

  match side {
    0 => cell + 1
    1 => cell + @columns
    2 => cell + @columns - 1
    3 => cell - 1
    4 => cell - @columns
    else => cell - @columns + 1
  }
}

// The next cell that way, or the same one at the map's edge. North and south have two each, which
// are taken by turns, so that a walk keeps straight.
pub fn Grid.step(self, cell: Int, heading: Heading) -> Int {
  var sides: List<Side> = match heading {
    :east => [0]
    :south => [1, 2]
    :west => [3]
    :north => [5, 4]
  }

  if @locate(cell).0 % 2 == 1 { sides.reverse() }
  sides.map(side => @neighbor(cell, side)).first_where(next => @is_inside_rim(next)) else cell
}

// Whether two cells share a side.
pub spec fn Grid.touch(self, a: Int, b: Int) -> Bool {
  gap = (a - b).abs()
  gap == 1 or gap == @columns or gap == @columns - 1
}
