// The buttons that play, pause and step through the routine.
import icons { Icon }
import ../state/editor
import ../state/player
import ../state/sound
import ./controls { IconButton }
import ./loop_controls { LoopControls }
import ./timeline { bring_into_sight }
import ./words { beat_number }

pub view Transport() {
  live play_label = if player.is_playing { "Pause" } else { "Play" }

  <div class="transport" role="group" aria-label="Playback">
    <button class="icon primary play" aria-label={@play_label} on.click={player.toggle()}>
      <Icon name={if player.is_playing { icons.pause } else { icons.play }}/>
    </button>
    <div class="steps">
      <IconButton label="Back to the start" icon={icons.skip_back} on.click={rewind()}/>
      <IconButton label="Previous beat" icon={icons.chevron_left} on.click={player.step_by(-1)}/>
      <IconButton label="Next beat" icon={icons.chevron_right} on.click={player.step_by(1)}/>
    </div>
    <p class="position">{position()}</p>
    <label class="speed">
      "Speed"
      <input
        type="range"
        aria-label="Speed"
        min="5"
        max="200"
        step="5"
        value={player.speed_percent}
        on.input={player.set_speed(value)}
      />
      <span>"{player.speed_percent}%"</span>
    </label>
    <IconButton
      label="Sound"
      icon={if sound.is_on { icons.volume_2 } else { icons.volume_x }}
      aria-pressed={sound.is_on}
      on.click={sound.toggle()}
    />
    <LoopControls/>
  </div>
}

fn rewind() {
  player.rewind()
  bring_into_sight(max(player.beat, 0))
}

fn position() -> Text {
  if player.beat < 0 or editor.throws.is_empty() { return "Ready" }
  if player.way_back is not none and player.beat == player.loop_span?.end { return "Linking back" }
  if player.beat >= editor.throws.size { return "Finish" }
  "Beat {beat_number(player.beat)} of {editor.throws.size}"
}
