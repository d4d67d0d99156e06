// A number at every place on the map, kept on a coarse square lattice.
import ./point { Point }

const step = 10.0
const columns = 96
const rows = 66

pub type Field { values: List<F64> }

// Each square's value is the average of `value_at` in its four quarters.
pub fn Field.of(value_at: fn(Point) -> F64) -> Field {
  Field {
    values: List.filled_by(columns * rows, square => {
      (x, y) = (F64(square % columns) * step, F64(square / columns) * step)
      [(0.25, 0.25), (0.75, 0.25), (0.25, 0.75), (0.75, 0.75)].sum(((across, down)) => {
        value_at(Point { x: x + across * step, y: y + down * step }) / 4.0
      })
    }),
  }
}

pub fn Field.mean(self) -> F64 { @values.sum() / F64(@values.size) }

// Blends the four nearest squares. Off the map, it's the same as at the edge.
pub fn Field.at(self, point: Point) -> F64 {
  x = (point.x / step - 0.5).clamp(0.0, F64(columns - 1))
  y = (point.y / step - 0.5).clamp(0.0, F64(rows - 1))
  (left, top) = (x.floor().to_int_clamped(0, columns - 2), y.floor().to_int_clamped(0, rows - 2))
  (across, down, square) = (x - F64(left), y - F64(top), top * columns + left)
  upper = @values[square] * (1.0 - across) + @values[square + 1] * across
  lower = @values[square + columns] * (1.0 - across) + @values[square + columns + 1] * across
  upper * (1.0 - down) + lower * down
}

// Which way the field falls, and how steeply.
pub fn Field.downhill(self, point: Point) -> Point {
  (across, down) = (Point { x: step / 2.0 }, Point { y: step / 2.0 })
  Point {
    x: (@at(point - across) - @at(point + across)) / step,
    y: (@at(point - down) - @at(point + down)) / step,
  }
}

// The pressure whose flow would level this field, with nothing passing the map's edges. That's
// Poisson's equation, which this solves by successive over-relaxation.
pub fn Field.pressure(self) -> Field {
  mean = @mean()
  var values = List.filled(columns * rows, 0.0)
  for _ in 0..160 {
    for row in 0..rows {
      (here, above, below) =
        (row * columns, max(row - 1, 0) * columns, min(row + 1, rows - 1) * columns)
      for column in 0..columns {
        around = values[above + column]
          + values[below + column]
          + values[here + max(column - 1, 0)]
          + values[here + min(column + 1, columns - 1)]
        balanced = (around + (@values[here + column] - mean) * step * step) / 4.0
        values[here + column] += 1.92 * (balanced - values[here + column])
      }
    }
  }

  Field { values }
}
