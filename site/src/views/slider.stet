// A slider that says when she has let go of it. The change event can't say that, since it comes at
// each repeat of a key, and not at all if a drag ends where it began.

// What she can hold down to move it.
type Press = pointer | key(Text)

const moving_keys: List<Text> = [
  "ArrowLeft", "ArrowRight", "ArrowUp", "ArrowDown", "PageUp", "PageDown", "Home", "End",
]

// `on.rest` comes between one slide and the next, often more than once, and never during one.
// Presses that overlap are one slide.
pub view Slider(id: Literal, on.rest, ...input) {
  var held = List<Press>()

  fn rest_unless_held() {
    if @held.is_empty() { on.rest() }
  }

  // It rests first, since the last slide may have been on a slider that went before she let go.
  fn hold(press: Press) {
    rest_unless_held()
    if not @held.has(press) { @held.push(press) }
  }

  fn let_go(press: Press) {
    @held.retain(other => other != press)
    rest_unless_held()
  }

  <input
    id={id}
    type="range"
    on.pointerdown={
      // The browser would move the knob first, and only then enter what she has typed in a field.
      Window.focus(id)
      if event.button == 0 { hold(:pointer) }
    }
    on.pointerup={let_go(:pointer)}
    on.pointercancel={let_go(:pointer)}
    on.keydown={if moving_keys.has(event.key) { hold(:key(event.key)) }}
    on.keyup={let_go(:key(event.key))}
    on.blur={
      // A key that's let go elsewhere isn't heard here.
      @held.retain(press => press == :pointer)
      rest_unless_held()
    }
    // A screen reader can move it with no press at all.
    on.focus={rest_unless_held()}
    on.change={rest_unless_held()}
    ...
  />
}
