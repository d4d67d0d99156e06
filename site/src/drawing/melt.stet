// The lines of the map at any moment between painted and swollen.
import /site/src/rules/pieces { Owner, owner_count }
import /site/src/rules/point { Point, map_height, map_width }
import /site/src/rules/swell { Swell }
import ./outline { Outline, line_through, polygon }

// A line as it's painted, and where the swell carries each of its points.
pub data Stretch { painted: List<Point>, swollen: List<Point> }

pub fn Stretch.new(painted: [Point], swell: Swell?) -> Stretch {
  flow = swell else return Stretch { painted, swollen: painted }
  Stretch { painted, swollen: painted.map(point => flow.carry(point)) }
}

pub fn Stretch.at(self, part: F64) -> List<Point> {
  List.filled_by(@painted.size, i => @painted[i].toward(@swollen[i], part))
}

pub fn stretch_outlines(outlines: [Outline], swell: Swell?) -> List<(Owner, Stretch)> {
  outlines.map(outline => (outline.owner, Stretch(outline.points, swell)))
}

// SVG path data for each owner's land, by its id.
pub fn land_paths(outlines: [(Owner, Stretch)], part: F64) -> List<Text> {
  var paths = List.filled(owner_count, Text(""))
  for (owner, outline) in outlines { paths[owner].add(polygon(outline.at(part))) }
  paths
}

// Lines of latitude and longitude, which show how the sheet has been stretched.
pub fn graticule(swell: Swell?) -> List<Stretch> {
  var lines = List<Stretch>()
  for column in 0..=16 {
    x = map_width * F64(column) / 16.0
    lines.push(Stretch(dotted(Point { x }, Point { x, y: map_height }), swell))
  }

  for row in 0..=11 {
    y = map_height * F64(row) / 11.0
    lines.push(Stretch(dotted(Point { y }, Point { x: map_width, y }), swell))
  }

  lines
}

fn dotted(from: Point, to: Point) -> List<Point> {
  List.filled_by(49, i => from.toward(to, F64(i) / 48.0))
}

pub fn graticule_path(lines: [Stretch], part: F64) -> Text {
  lines.map(line => line_through(line.at(part))).join("")
}
