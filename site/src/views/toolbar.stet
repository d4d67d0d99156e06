// The tools above the map, and the line below it that says what's happening.
import icons { Icon }
import /site/src/drawing/words { figure_name, name_of }
import /site/src/rules/pieces { sea }
import /site/src/state/atlas
import /site/src/state/cursor
import /site/src/state/hand { Tool }
import /site/src/state/player
import /site/src/state/relief
import /site/src/state/selection

pub view Toolbar() {
  <div class="toolbar" tabindex="-1">
    if player.stage == :painted {
      <PaintTools/>
    } else {
      <button on.click={hand.start_painting()}>
        <Icon name={icons.paintbrush}/>"Paint the map"
      </button>
      if player.is_settled { <BoardTools/> }
    }
  </div>
}

view BoardTools() {
  <div class="segmented" role="group" aria-label="Tool">
    <ToolButton tool={:look}><Icon name={icons.hand}/>"Look"</ToolButton>
    <ToolButton tool={:trade}><Icon name={icons.arrow_left_right}/>"Trade"</ToolButton>
  </div>
  if player.stage == :raised {
    <button
      class="ghost icon"
      aria-label="Turn the map"
      data-tip="Turn the map"
      on.click={relief.turn_by(30.0)}
    >
      <Icon name={icons.rotate_cw}/>
    </button>
  }
  if atlas.world.trades.is_empty() {
    <span class="button take-back vacant"></span>
  } else {
    <button class="ghost take-back" on.click={atlas.change((edit it) => it.trades.clear())}>
      "Take back {atlas.world.trades.size.with_noun("trade", "trades")}"
    </button>
  }
}

view PaintTools() {
  <div class="segmented" role="group" aria-label="Tool">
    <ToolButton tool={:brush}><Icon name={icons.paintbrush}/>"Brush"</ToolButton>
    <ToolButton tool={:fill}><Icon name={icons.paint_bucket}/>"Fill"</ToolButton>
    <ToolButton tool={:sea}><Icon name={icons.eraser}/>"Sea"</ToolButton>
  </div>
  <label class="width">
    "Width"
    <input
      type="range"
      min="6"
      max="70"
      disabled={hand.tool == :fill}
      value={hand.brush_radius}
      on.input={hand.set_brush_radius(value)}
    />
  </label>
}

view ToolButton(tool: Tool, children: view()) {
  <button aria-pressed={hand.tool == tool} on.click={hand.choose(tool)}>children()</button>
}

pub view Caption() { <p class="caption">{caption()}</p> }

fn caption() -> Text {
  name = name_of(selection.province else return "It's all sea. Add a province to begin.")
  if not atlas.can_cool and atlas.world.painting.cells.any(owner => owner != sea) {
    return "Nobody lives here. Give a province some people, and the map can cool."
  }

  if cursor.is_shown and hand.tool is some(tool) {
    return "The arrows move, and go further with Shift. Space {use_of(tool, name)}."
  }

  if hand.tool == :trade {
    return "Click a hexagon that touches {name}, to hand it over."
  }

  match player.stage {
    :painted if hand.tool == :sea => "Drag to sink land into the sea."
    :painted if hand.tool == :fill => "Click a patch to give all of it to {name}."
    :painted => "Drag to paint {name}, or pick another province from the table."
    :swollen => "Crowded land glows and swells, and empty land shrinks."
    :cracked => "The crust cracks into equal hexagons."
    :traded => "Provinces trade hexagons along their borders, and never break apart."
    :raised =>
      "Area shows people, and the columns show “{figure_name(atlas.world)}”. Drag to turn them."
  }
}

fn use_of(tool: Tool, name: Str) -> Text {
  match tool {
    :brush | :sea => if hand.stroke is none { "puts the brush down" } else { "lifts the brush" }
    :fill => "gives the patch to {name}"
    :look => "picks the province"
    :trade => "hands the hexagon to {name}"
  }
}
