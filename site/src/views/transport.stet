// The controls that cool the map and melt it.
import icons { Icon }
import /site/src/drawing/timeline { Stage }
import /site/src/state/atlas
import /site/src/state/player

const last_stage = Stage.raised

pub view Transport() {
  live hundredths = (player.progress.position * 100.0).round().to_int_clamped()

  <fieldset class="transport" aria-label="Cooling" disabled={not atlas.can_cool}>
    <PlayButton/>
    <div class="track">
      <input
        type="range"
        aria-label="Melt or cool"
        aria-valuetext={player.stage.title}
        min="0"
        max={100 * Int(last_stage)}
        value={@hundredths}
        on.input={player.jump_to(F64(value) / 100.0)}
      />
      <div class="stops">
        for stage in Stage.all {
          <button
            class="ghost small"
            aria-current={if player.stage == stage { "step" } else { "false" }}
            on.click={player.play_to(stage)}
          >
            {stage.title}
          </button>
        }
      </div>
    </div>
  </fieldset>
}

// It stays one button, so that it keeps the focus as its job changes.
view PlayButton() {
  live is_cold = player.progress.position == last_stage.position()

  // It's none for Pause.
  live goal: Stage? = if player.is_playing {
    none
  } else if @is_cold {
    :painted
  } else {
    last_stage
  }

  // The map may start or stop by itself while the button is held down.
  var pressed_goal: Stage? = none

  fn press(is_key: Bool) {
    chosen = if is_key { @goal } else { @pressed_goal }
    player.play_to(chosen else return player.pause())
  }

  <button
    class="primary play"
    on.pointerdown={@pressed_goal = @goal}
    on.click={press(event.click_count == 0)}
  >
    if player.is_playing {
      <Icon name={icons.pause}/> "Pause"
    } else if @is_cold {
      <Icon name={icons.flame}/> "Melt the map"
    } else {
      <Icon name={icons.hexagon}/> "Cool the map"
    }
  </button>
}
