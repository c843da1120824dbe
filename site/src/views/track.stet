// The clips, each as wide as its beats, which can be dragged into another order.
import browser
import extra/sortable { Sortable }
import ../rules/diagram { beat_width }
import ../rules/library { name_of }
import ../rules/pattern { spell }
import ../rules/routine { Clip }
import ../state/editor
import ../state/edits
import ../state/selection
import ./words { repeats_and_tempo }

pub view Track() {
  live lifted = lifted_by_keys()

  // The list lifts a pattern at a click on its grip, and puts it down at the next click. That's
  // right for the keys, but a mouse or a finger should only pick it, and there's no option for
  // that.
  fn route(click: browser.PointerEvent) {
    target = target_on_track(click) else return
    if is_from_a_key(click) {
      @lifted.note_key()
    } else {
      click.stop_immediate_propagation()
      pick_clip_under(target)
      @lifted.put_back()
    }
  }

  // The list listens on the window, so this has to get there first.
  <div class="track" on.mount={window.on_click(click => route(click), capture: true)}>
    <Sortable
      key={@lifted.list_key}
      items={editor.current.clips}
      id={clip => clip.id}
      name={clip => repeats_and_tempo(clip)}
      label="Track"
      flow={:across}
      on.move={edits.reorder(value)}
    >
      view row(clip) { <ClipCard clip={clip}/> }
    </Sortable>
  </div>
}

// The list doesn't say whether the keys have lifted a pattern, and can't be told to put one back.
// But a new key starts it afresh, which does that.
helper lifted_by_keys() {
  pub var list_key = 0
  var is_possible = false

  pub fn note_key() { @is_possible = true }

  // Starting afresh redraws every pattern, so it's only done if it may be needed.
  pub fn put_back() {
    if @is_possible { @list_key += 1 }
    @is_possible = false
  }
}

fn target_on_track(click: browser.PointerEvent) -> Element? {
  target = try click.target?.as<Element>()
  if target.closest(".track") is none { none } else { target }
}

// Space or Enter on a button is a click that has no count.
fn is_from_a_key(click: browser.PointerEvent) -> Bool { click.detail == 0 }

// A clip's grip is beside its card, in the same row of the list.
fn pick_clip_under(target: Element) {
  card = target.closest("li")?.query_selector("[data-clip]") else return
  id = card.get_attribute("data-clip")?.to_int() else return
  selection.select_clip(editor.current.clips.find_where(clip => clip.id == id) else return)
}

view ClipCard(clip: Clip) {
  live index = editor.current.clips.find_where(other => other.id == clip.id)

  <div
    class="clip"
    role="presentation"
    class.selected={@index is not none and selection.clip == @index}
    class.faulty={@index is not none and editor.trouble?.clip == @index}
    style.width="{clip.size() * beat_width}px"
    data-clip={clip.id}
  >
    if not clip.link.is_empty() {
      <span class="link-throws" style.width="{clip.link.size * beat_width}px">"link"</span>
    }
    <span class="pattern">
      <span class="label">
        <span class="spelling">
          <b>{spell(clip.pattern)}</b>
          if clip.repeats > 1 { " × {clip.repeats}" }
        </span>
        if clip.size() - clip.link.size > 2 {
          <span class="name">{name_of(editor.current.balls, clip.pattern)}</span>
        }
      </span>
    </span>
    if clip.tempo is some(own) { <span class="own-tempo"><span>"@{own}"</span></span> }
  </div>
}
