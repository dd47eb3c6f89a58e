// The controls for how the song is played.
import icons { Icon }
import ./icon_button { IconButton }
import ./player
import ./sound/voices { Scale }

pub view Transport() {
  <div class="transport">
    <button class="primary play" on.click={player.toggle_playing()}>
      <Icon name={if player.is_playing { icons.square } else { icons.play }}/>
      if player.is_playing { "Stop" } else { "Play my tune" }
    </button>
    <div class="row">
      <IconButton
        label="Repeat"
        icon={icons.repeat}
        aria-pressed={player.is_looping}
        on.click={player.toggle_looping()}
      />
      <IconButton
        label="Mute"
        icon={if player.is_muted { icons.volume_x } else { icons.volume_2 }}
        aria-pressed={player.is_muted}
        on.click={player.toggle_muted()}
      />
    </div>
    <label>
      "Tempo"
      <input
        type="range"
        min={player.slowest}
        max={player.fastest}
        step="10"
        value={player.tempo}
        on.input={player.set_tempo(value)}
      />
    </label>
    <label>
      "Scale"
      <select value={player.scale} on.change={player.set_scale(value)}>
        for scale in Scale.all { <option value={scale.name}>{scale.title}</option> }
      </select>
    </label>
  </div>
}
