// Writes the hexagons as an SVG file that stands alone.
import markup
import /site/src/rules/point { map_height, map_width }
import ./crust { Hexagon }
import ./key { KeyLine, key_left, key_size }
import ./labels { Label }
import ./leaders { Leader }
import ./lettering { smaller, usual_size }
import ./outline { line_through }
import ./tints { hex }
import ./words { signed }

pub fn picture(
  hexagons: [Hexagon],
  labels: [Label],
  small_labels: [Label],
  leaders: [Leader],
  key: [KeyLine],
) -> Html {
  """
    <svg xmlns="http://www.w3.org/2000/svg" viewBox="0 0 {map_width} {map_height}">
      <rect width="100%" height="100%" fill="{hex(tints.deep_sea)}"/>
      <g stroke="{hex(tints.crust)}" stroke-width="0.6" stroke-linejoin="round" stroke-linecap="round">
        {hexagons.map(hexagon => column(hexagon))}
      </g>
      {leaders.map(leader => leader_line(leader))}
      <g font-family="Georgia, serif" font-size="{usual_size}" font-weight="600" text-anchor="middle"
        fill="{hex(tints.chalk)}" stroke="{hex(tints.crust)}" stroke-width="3.2" stroke-linejoin="round" paint-order="stroke">
        {labels.map(label => caption(label))}
        <g font-size="{smaller(usual_size)}" stroke-width="2.6">{small_labels.map(label => caption(label))}</g>
        <g font-size="{key_size}" text-anchor="start">{key.map(line => key_text(line))}</g>
      </g>
    </svg>
    """
}

fn column(hexagon: Hexagon) -> Html {
  var walls = List<Html>()
  for wall in hexagon.walls { walls.push("<path fill='{wall.color}' d='{wall.path}'/>") }
  """
    <g transform="translate({hexagon.at.x} {hexagon.at.y})">
      {walls}<path class="top" fill="{hexagon.color}" d="{hexagon.top}"/>
      <path fill="none" stroke-width="2.4" d="{hexagon.rim}"/>
    </g>
    """
}

fn leader_line(leader: Leader) -> Html {
  (from, to) = (leader.from, leader.to)
  """
    <g fill="{hex(tints.chalk)}" stroke="{hex(tints.crust)}">
      <path stroke-width="3" d="{line_through([from, to])}"/>
      <circle cx="{to.x}" cy="{to.y}" r="2.6"/>
      <line x1="{from.x}" y1="{from.y}" x2="{to.x}" y2="{to.y}" stroke="{hex(tints.chalk)}" stroke-width="1.2"/>
    </g>
    """
}

fn caption(label: Label) -> Html {
  difference = if label.difference == 0 { "" } else { " {signed(label.difference)}" }
  name: Html = "<tspan textLength='{label.name_width}' lengthAdjust='spacingAndGlyphs' unicode-bidi='embed'>{label.name}</tspan>"
  "<text x='{label.x}' y='{label.y}' dominant-baseline='central'>{name}{difference}</text>"
}

fn key_text(line: KeyLine) -> Html {
  "<text x='{key_left}' y='{line.y}' dominant-baseline='central' textLength='{line.width}' lengthAdjust='spacingAndGlyphs'>{line.text}</text>"
}
