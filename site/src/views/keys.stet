// The keyboard. One list of commands feeds both the keys and the help.
import widgets/shortcuts { Command, Listener }
import ../rules/difficulty { hardest_clip }
import ../state/editor
import ../state/edits
import ../state/history
import ../state/player
import ../state/selection
import ./help
import ./loop_controls { toggle_loop }

pub type PageAction = play | step(Int) | practice | take_back | do_again | deselect | show_help
pub type ThrowAction = select(Int) | raise(Int) | nudge(Int) | remove | loop_from | loop_to | play

pub const page_commands: List<Command<PageAction>> = [
  Command { id: :play, label: "Play or pause", keys: "p" },
  Command { id: :step(-1), label: "Step back a beat", keys: "," },
  Command { id: :step(1), label: "Step on a beat", keys: "." },
  Command { id: :practice, label: "Start or stop a loop", keys: "l" },
  Command { id: :take_back, label: "Undo", keys: "mod+z" },
  Command { id: :do_again, label: "Redo", keys: "mod+shift+z" },
  Command { id: :deselect, label: "Select nothing", keys: "escape" },
  Command { id: :show_help, label: "Show this help", keys: "?" },
]

// These only work while a throw has the focus, since sliders and buttons need the same keys.
pub const throw_commands: List<Command<ThrowAction>> = [
  Command { id: :select(-1), label: "Previous throw", keys: "left" },
  Command { id: :select(1), label: "Next throw", keys: "right" },
  Command { id: :raise(1), label: "Throw higher", keys: "up" },
  Command { id: :raise(-1), label: "Throw lower", keys: "down" },
  Command { id: :nudge(-1), label: "Swap with an earlier landing", keys: "shift+left" },
  Command { id: :nudge(1), label: "Swap with a later landing", keys: "shift+right" },
  Command { id: :remove, label: "Remove its pattern", keys: "delete" },
  Command { id: :loop_from, label: "Loop from here", keys: "i" },
  Command { id: :loop_to, label: "Loop up to here", keys: "o" },
  Command { id: :play, label: "Play or pause", keys: "space" },
]

var page_listener = Listener()
var throw_listener = Listener()

pub fn press_on_page(key: KeyEvent) {
  if key.key == " " and key.target_is_self {
    key.prevent_default()
    run(:play)
  } else if @page_listener.press(key, page_commands) is some(command) {
    run(command)
  }
}

pub fn press_on_throw(key: KeyEvent, beat: Size) {
  if @throw_listener.press(key, throw_commands) is some(command) {
    selection.select(beat)
    run_on_throw(command, beat)
  } else if not (key.ctrl or key.meta or key.alt) and key.key.parse_digits(10) is some(height) {
    edits.set_throw(beat, height)
    go_to(beat + 1)
  }
}

fn run(command: PageAction) {
  match command {
    :play => player.toggle()
    :step(step) => player.step_by(step)
    :practice => toggle_loop(selection.clip else hardest_clip(editor.current))
    :take_back => history.take_back()
    :do_again => history.do_again()
    :deselect => selection.clear()
    :show_help => help.open()
  }
}

fn run_on_throw(command: ThrowAction, beat: Size) {
  match command {
    :select(step) => go_to(beat + step)
    :raise(step) => edits.set_throw(beat, editor.throws[beat] + step)
    :nudge(step) => edits.nudge_landing(beat, step)
    :remove => edits.remove(editor.current.clip_at(beat) else return)
    :loop_from => player.loop_from(beat)
    :loop_to => player.loop_to(beat)
    :play => player.toggle()
  }
}

fn go_to(beat: Int) {
  within = beat.clamp(0, editor.throws.size - 1)
  selection.select(within)
  Window.focus("beat-{within}")
}
