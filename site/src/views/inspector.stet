// The controls for the selected beat: for the clip that it's in, and for its own throw.
import icons
import widgets/toasts
import ../rules/landings { next_landing }
import ../rules/library { name_of }
import ../rules/pattern { symbol }
import ../rules/room { Tempo, max_tempo, min_tempo }
import ../rules/timing { max_height }
import ../state/editor
import ../state/edits
import ../state/history
import ../state/player
import ../state/selection
import ../state/settings
import ./controls { IconButton }
import ./slider { Slider }
import ./words { beat_number, hand_of }

pub view Inspector() {
  <div class="inspector">
    if selection.beat is some(beat) and selection.clip is some(index) {
      <ClipControls index={index}/>
      <ThrowControls beat={beat}/>
    } else if editor.throws.is_empty() {
      <p class="hint">"The track is empty. Add a pattern to begin."</p>
    } else {
      <p class="hint">
        "Each number is how many beats pass before that ball is thrown again. "
        <b>"Drag a dot"</b>
        " to swap two landings, or "
        <b>"pick a number"</b>
        " to change it."
      </p>
    }
  </div>
}

view ClipControls(index: Size) {
  clip = editor.current.clips.get(index) else return

  <div class="controls" role="group" aria-label="Selected pattern">
    <b class="clip-name">{name_of(editor.current.balls, clip.pattern)}</b>
    <div class="stepper">
      <IconButton
        label="Fewer repeats"
        icon={icons.minus}
        disabled={clip.repeats == 1}
        on.click={edits.set_repeats(index, clip.repeats - 1)}
      />
      <span>"× {clip.repeats}"</span>
      <IconButton
        label="More repeats"
        icon={icons.plus}
        on.click={edits.set_repeats(index, clip.repeats + 1)}
      />
    </div>
    <IconButton
      label="Loop this pattern"
      icon={icons.repeat}
      on.click={player.start_looping(editor.current.span(index))}
    />
    <IconButton label="Duplicate" icon={icons.copy_plus} on.click={edits.duplicate(index)}/>
    <IconButton label="Remove" icon={icons.trash} on.click={edits.remove(index)}/>
    <TempoControls key={clip.id} index={index} own={clip.tempo}/>
  </div>
}

view TempoControls(index: Size, own: Tempo?) {
  live tempo: Tempo = own else settings.current.tempo

  <div class="stepper tempo">
    <label>
      "Tempo"
      <Slider
        id="tempo-slider"
        class="slider"
        aria-label="Pattern's tempo"
        min={min_tempo}
        max={max_tempo}
        value={@tempo}
        on.input={edits.slide_tempo(index, value)}
        on.rest={history.finish_step()}
      />
    </label>
    <input
      inputmode="numeric"
      aria-label="Pattern's beats a minute"
      placeholder="{@tempo}"
      value={if own is none { "" } else { "{@tempo}" }}
      on.change={enter_tempo(index, value)}
    />
    <IconButton
      label="Use the room's tempo"
      icon={icons.rotate_ccw}
      disabled={own is none}
      on.click={edits.set_tempo(index, none)}
    />
  </div>
}

fn enter_tempo(index: Size, text: Str) {
  if text.is_blank() {
    edits.set_tempo(index, none)
  } else if text.trim().parse_digits(10) is some(number) and Tempo.of(number) is some(tempo) {
    edits.set_tempo(index, tempo)
  } else {
    toasts.show("A tempo is a whole number from {min_tempo} to {max_tempo}.", kind: :warning)
  }
}

view ThrowControls(beat: Size) {
  height = editor.throws.get(beat) else return

  <div class="controls" role="group" aria-label="Selected throw">
    <b class="beat-name">"Beat {beat_number(beat)}, {hand_of(beat).name} hand"</b>
    <div class="stepper">
      <IconButton
        label="Lower throw"
        icon={icons.minus}
        disabled={height == 0}
        on.click={edits.set_throw(beat, height - 1)}
      />
      <span>
        {if height == 0 { "is empty" } else { "throws {symbol(height)}" }}
      </span>
      <IconButton
        label="Higher throw"
        icon={icons.plus}
        disabled={height == max_height}
        on.click={edits.set_throw(beat, height + 1)}
      />
    </div>
    <div class="stepper">
      <Nudge label="Swap with an earlier landing" icon={icons.arrow_left} beat={beat} step={-1}/>
      <span>
        {if height == 0 { "no landing" } else { "lands on {beat_number(beat + height)}" }}
      </span>
      <Nudge label="Swap with a later landing" icon={icons.arrow_right} beat={beat} step={1}/>
    </div>
  </div>
}

view Nudge(label: Str, icon: icons.Drawing, beat: Size, step: Int) {
  live can_move = beat < editor.throws.size
    and next_landing(editor.current.balls, editor.throws, beat, step) is not none

  <IconButton
    label={label}
    icon={icon}
    disabled={not @can_move}
    on.click={edits.nudge_landing(beat, step)}
  />
}
