// The map.
import /site/src/drawing/key { key_left, key_size }
import /site/src/drawing/lettering { smaller }
import /site/src/drawing/outline { line_through }
import /site/src/drawing/tints { crust, deep_sea, ember, mix, shallows }
import /site/src/drawing/words { signed }
import /site/src/rules/point { map_height, map_width }
import /site/src/state/atlas
import /site/src/state/cursor
import /site/src/state/hand
import /site/src/state/labeling
import /site/src/state/land
import /site/src/state/map_key
import /site/src/state/player
import /site/src/state/relief
import /site/src/state/scene

pub view MapView() {
  <svg
    class="map"
    viewBox="0 0 {map_width} {map_height}"
    role="application"
    tabindex="0"
    aria-label="The map"
    data-tool={hand.tool.map(tool => tool.name)}
    on.keydown={cursor.press(event)}
    on.keyup={if event.key == "Tab" { cursor.wake() }}
    on.blur={cursor.put_away()}
    on.pointerdown={
      cursor.put_away()
      hand.press(event)
    }
    on.pointermove={hand.move(event)}
    on.pointerup={hand.release(:pointer(event.id))}
    on.pointercancel={hand.lose(:pointer(event.id))}
    on.pointerleave={hand.leave()}
  >
    <g transform={relief.camera.ground_transform()}>
      <path class="graticule" d={land.grid_lines}/>
      if player.progress.melt_left() > 0.0 { <Land/> }
      <g opacity={1.0 - player.progress.melt_left()}>
        <Halo path={scene.shore} heat={1.0 - player.progress.trading()}/>
      </g>
    </g>
    <Hexagons/>
    <Brush/>
    <Leaders/>
    <Labels/>
    <SmallLabels/>
    if map_key.is_on_map(labeling.font_size) { <Key/> }
    if cursor.is_shown { <path class="cursor" d={cursor.outline}/> }
  </svg>
}

view Land() {
  <g opacity={player.progress.melt_left()}>
    <Halo path={land.paths.join("")} heat={player.progress.glow()}/>
    for province in atlas.world.provinces {
      <path
        class="land"
        data-province={province.id}
        fill="{land.color_of(province)}"
        d={land.paths[province.id]}
      />
    }
  </g>
}

view Hexagons() {
  live heat = 1.0 - player.progress.trading()

  <g stroke="{mix(crust, ember, @heat)}" stroke-width={0.6 + 1.6 * @heat}>
    for hexagon in scene.hexagons {
      <g
        class="column"
        class.refused={hand.refused_cell == hexagon.cell}
        data-cell={hexagon.cell}
        on.pointerdown={hand.touch(hexagon.cell)}
        data-province={hexagon.owner}
        transform="translate({hexagon.at.x} {hexagon.at.y})"
        opacity={hexagon.opacity}
      >
        for wall in hexagon.walls { <path class="wall" fill="{wall.color}" d={wall.path}/> }
        <path class="top" fill="{hexagon.color}" d={hexagon.top}/>
        if not hexagon.rim.is_empty() { <path class="rim" d={hexagon.rim}/> }
        if not hexagon.outline.is_empty() { <path class="rim outline" d={hexagon.outline}/> }
      </g>
    }
  </g>
}

// Shallow water round a coast, which glows while the land is hot.
view Halo(path: Str, heat: F64) {
  <g class="halo" stroke="{mix(shallows, ember, heat)}" stroke-opacity={0.07 + 0.08 * heat}>
    for width in [36, 20, 8] { <path d={path} stroke-width={width}/> }
  </g>
}

// The stroke that's being made, and a ring that shows how wide the next will be.
view Brush() {
  if hand.stroke is some(stroke) {
    <path
      class="wet"
      stroke="{atlas.world.province(stroke.owner)?.color else deep_sea}"
      stroke-width={2.0 * stroke.radius}
      d={line_through(stroke.points)}
    />
  }
  if hand.brush_place is some(place) {
    <circle class="brush" cx={place.x} cy={place.y} r={hand.brush_radius}/>
  }
}

// The path is a dark edge, so that the line shows on any color.
view Leaders() {
  for leader in labeling.shown.leaders {
    <g class="leader" data-province={leader.piece}>
      <path d={line_through([leader.from, leader.to])}/>
      <circle cx={leader.to.x} cy={leader.to.y} r="2.6"/>
      <line x1={leader.from.x} y1={leader.from.y} x2={leader.to.x} y2={leader.to.y}/>
    </g>
  }
}

view Labels() {
  for label in labeling.shown.labels {
    <text
      class="label"
      class.behind={label.is_hidden}
      x={label.x}
      y={label.y}
      font-size={labeling.font_size}
    >
      <tspan class="place-name" textLength={label.name_width} lengthAdjust="spacingAndGlyphs">
        {label.name}
      </tspan>
      if label.difference != 0 {
        <tspan class="difference" class.above={label.difference > 0}>
          " {signed(label.difference)}"
        </tspan>
      }
    </text>
  }
}

view SmallLabels() {
  for label in labeling.shown.small_labels {
    <text
      class="small-label"
      x={label.x}
      y={label.y}
      font-size={smaller(labeling.font_size)}
      textLength={label.name_width}
      lengthAdjust="spacingAndGlyphs"
    >
      {label.name}
    </text>
  }
}

view Key() {
  for line in map_key.lines {
    <text
      class="key"
      x={key_left}
      y={line.y}
      font-size={key_size}
      textLength={line.width}
      lengthAdjust="spacingAndGlyphs"
    >
      {line.text}
    </text>
  }
}

pub view KeyBelowMap() {
  if not map_key.is_on_map(labeling.font_size) {
    <div class="key-below" class.long={atlas.lifting.lifts_anyone()}>
      for line in map_key.lines { <p class="key">{line.text}</p> }
    </div>
  }
}
