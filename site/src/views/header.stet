// The title, and the controls for the routine as a whole.
import icons
import ../rules/timing { Balls }
import ../state/editor
import ../state/history
import ../state/opening
import ../state/sharing
import ./controls { IconButton }
import ./help
import ./replaced_list { ReplacedButton }

const ball_counts: List<Balls> = [2, 3, 4, 5, 6, 7]

pub view Header() {
  <header>
    <svg viewBox="0 0 30 28" aria-hidden="true">
      <circle class="ball-0" cx="15" cy="6" r="5.5"/>
      <circle class="ball-1" cx="6" cy="21" r="5.5"/>
      <circle class="ball-2" cx="24" cy="21" r="5.5"/>
    </svg>
    <h1>"Juggling Routine Timeline"</h1>
    <ReplacedButton/>
    <div class="balls">
      <span>"Balls"</span>
      <div class="segmented" role="group" aria-label="Number of balls">
        for balls in ball_counts {
          <button
            aria-label="{balls} balls"
            aria-pressed={balls == editor.current.balls}
            on.click={history.switch_to(balls)}
          >
            "{balls}"
          </button>
        }
      </div>
    </div>
    <div class="tools">
      <IconButton
        label="Undo"
        icon={icons.undo_2}
        disabled={not history.can_undo}
        on.click={history.take_back()}
      />
      <IconButton
        label="Redo"
        icon={icons.redo_2}
        disabled={not history.can_redo}
        on.click={history.do_again()}
      />
      <IconButton
        label="Clear the track"
        icon={icons.eraser}
        disabled={editor.throws.is_empty()}
        on.click={opening.clear_track()}
      />
      <IconButton
        label="Share"
        icon={icons.share_2}
        disabled={editor.throws.is_empty()}
        on.click={sharing.copy_address()}
      />
      <IconButton label="Help" icon={icons.circle_question_mark} on.click={help.open()}/>
    </div>
  </header>
}
