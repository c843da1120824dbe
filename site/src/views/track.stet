// The clips, each as wide as its beats, which can be dragged into another order.
import extra/sortable { Sortable }
import ../rules/diagram { beat_width }
import ../rules/library { name_of }
import ../rules/pattern { spell }
import ../rules/routine { Clip }
import ../state/editor
import ./words { repeats_and_tempo }

pub view Track() {
  <div class="track">
    <Sortable
      items={editor.current.clips}
      id={clip => clip.id}
      name={clip => repeats_and_tempo(clip)}
      label="Track"
      flow={:across}
      on.move={editor.reorder(value)}
    >
      view row(clip) { <ClipCard clip={clip}/> }
    </Sortable>
  </div>
}

view ClipCard(clip: Clip) {
  live index = editor.current.clips.find_where(other => other.id == clip.id)

  <div
    class="clip"
    role="presentation"
    class.selected={@index is not none and editor.selected_clip == @index}
    class.faulty={@index is not none and editor.trouble?.clip == @index}
    style.width="{clip.size() * beat_width}px"
    on.click={editor.select_clip(@index else return)}
  >
    if not clip.link.is_empty() {
      <span class="link-throws" style.width="{clip.link.size * beat_width}px">"link"</span>
    }
    <span class="pattern">
      <span class="label">
        <span class="spelling">
          <b>{spell(clip.pattern)}</b>
          if clip.repeats > 1 { " × {clip.repeats}" }
        </span>
        if clip.size() - clip.link.size > 2 {
          <span class="name">{name_of(editor.current.balls, clip.pattern)}</span>
        }
      </span>
    </span>
    if clip.tempo is some(own) { <span class="own-tempo"><span>"@{own}"</span></span> }
  </div>
}
