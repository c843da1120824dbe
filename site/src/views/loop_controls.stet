// What's being looped, or else how to start a loop.
import icons { Icon }
import ../rules/difficulty { hardest_clip }
import ../rules/pattern { spell }
import ../rules/routine { Span }
import ../state/editor
import ../state/player
import ./words { beat_number }

pub view LoopControls() {
  live hardest = hardest_clip(editor.current)
  live is_looping = player.loop_span is not none

  <div class="looping">
    if player.loop_span is some(span) {
      <p class="loop-note" class.risky={player.hit_in_loop is not none}>
        {describe(span)}
        if player.hit_in_loop is some(beat) {
          ", but beat {beat_number(beat)} hits the ceiling in this loop"
        }
      </p>
    } else if @hardest is not none {
      <p class="loop-hint">"Drag along the beat numbers to loop them, or"</p>
    }
    <button disabled={not @is_looping and @hardest is none} on.click={toggle_loop(@hardest)}>
      <Icon name={if @is_looping { icons.x } else { icons.repeat }}/>
      if @is_looping { "Stop looping" } else { "Loop the hardest part" }
    </button>
  </div>
}

// Stops the loop if there is one, and otherwise loops the clip that has this index.
pub fn toggle_loop(clip: Size?) {
  if player.loop_span is not none {
    player.stop_looping()
  } else if clip is some(index) {
    player.start_looping(editor.current.span(index))
  }
}

fn describe(span: Span) -> Text {
  first = beat_number(span.start)
  beats = if span.size() == 1 { "beat {first}" } else { "beats {first} to {span.end}" }
  match player.way_back {
    some(link) if link.is_empty() => "Looping {beats}"
    some(link) => "Looping {beats}, with {spell(link)} to link back"
    none if span.end > editor.accepted.throws.size => "Looping {beats}, as far as the drop"
    none => "Looping {beats} with a jump, since no link back fits under the ceiling"
  }
}
