// The clips, each as wide as its beats, which can be dragged into another order.
import browser
import extra/sortable { Sortable }
import ../rules/diagram { beat_width }
import ../rules/library { name_of }
import ../rules/pattern { spell }
import ../rules/routine { Clip }
import ../state/editor
import ../state/edits
import ../state/selection
import ./words { repeats_and_tempo }

pub view Track() {
  // Starting the list again puts back a pattern that the keys have lifted.
  var may_be_lifted = false
  var restarts = 0

  // The list would lift a pattern at a click on its grip, and put it down at the next click. It
  // listens on the window for that, so this has to get there first. A key's click has no count.
  fn intercept(click: browser.PointerEvent) {
    target = click.target?.as<Element>() else return
    if target.closest(".track") is none { return }
    if click.detail == 0 {
      @may_be_lifted = true
      return
    }

    click.stop_immediate_propagation()
    if clip_under(target) is some(index) { selection.select_clip(index) }
    if @may_be_lifted { @restarts += 1 }
    @may_be_lifted = false
  }

  <div class="track" on.mount={window.on_click(click => intercept(click), capture: true)}>
    <Sortable
      key={@restarts}
      items={editor.current.clips}
      id={clip => clip.id}
      name={clip => repeats_and_tempo(clip)}
      label="Track"
      flow={:across}
      on.move={edits.reorder(value)}
    >
      view row(clip) { <ClipCard clip={clip}/> }
    </Sortable>
  </div>
}

// A clip's grip is beside its card, in the same row of the list.
fn clip_under(target: Element) -> Size? {
  card = try target.closest("li")?.query_selector("[data-clip]")
  id = try card.get_attribute("data-clip")?.to_int()
  editor.current.clips.find_where(clip => clip.id == id)
}

view ClipCard(clip: Clip) {
  live index = editor.current.clips.find_where(other => other.id == clip.id)

  <div
    class="clip"
    role="presentation"
    class.selected={@index is not none and selection.clip == @index}
    class.faulty={@index is not none and editor.trouble?.clip == @index}
    style.width="{clip.size() * beat_width}px"
    data-clip={clip.id}
  >
    if not clip.link.is_empty() {
      <span class="link-throws" style.width="{clip.link.size * beat_width}px">"link"</span>
    }
    <span class="pattern">
      <span class="label">
        <span class="spelling">
          <b>{spell(clip.pattern)}</b>
          if clip.repeats > 1 { " × {clip.repeats}" }
        </span>
        if clip.size() - clip.link.size > 2 {
          <span class="name">{name_of(editor.current.balls, clip.pattern)}</span>
        }
      </span>
    </span>
    if clip.tempo is some(own) { <span class="own-tempo"><span>"@{own}"</span></span> }
  </div>
}
