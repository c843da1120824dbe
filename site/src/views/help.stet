// A dialog that explains the numbers, the timeline and the keys.
import widgets/shortcuts
import ../rules/flight { spare_cm }
import ./keys
import ./titled_dialog { TitledDialog }

var is_open = false

pub fn open() { @is_open = true }

pub view Help() {
  if @is_open {
    <TitledDialog
      class="help"
      title="How it works"
      title_id="help-title"
      on.close={@is_open = false}
    >
      <div class="parts">
        <Numbers/>
        <Editing/>
        <Tempos/>
        <section>
          <h3>"Keys"</h3>
          <shortcuts.Sheet commands={keys.page_commands}/>
        </section>
        <section>
          <h3>"Keys on a throw"</h3>
          <shortcuts.Sheet commands={keys.throw_commands}/>
          <p class="muted">"Type a digit to set the throw and go on to the next."</p>
        </section>
      </div>
    </TitledDialog>
  }
}

view Numbers() {
  <section>
    <h3>"The numbers"</h3>
    <p>
      "Your hands take turns, one on each beat. A throw's number is how many beats pass before that "
      "ball is thrown again, so a bigger number goes higher."
    </p>
    <ul>
      <li>"Odd numbers cross to the other hand, and even ones come back to the same hand."</li>
      <li>"A 0 is an empty hand, a 1 is a quick pass, and a 2 is a ball that you just hold."</li>
      <li>"The letters a to f stand for 10 to 15."</li>
      <li>"The figure is your mirror image, so you can copy her."</li>
    </ul>
  </section>
}

view Editing() {
  <section>
    <h3>"The timeline"</h3>
    <ul>
      <li>"Drag a pattern along the track to move it."</li>
      <li>
        "Drag the dot where a ball lands onto another, and the two swap. That never spoils the timing."
      </li>
      <li>"Click a beat number to go there, or drag along them to loop."</li>
    </ul>
  </section>
}

view Tempos() {
  <section class="tempos">
    <h3>"Tempos"</h3>
    <ul>
      <li>
        "A faster "
        <b>"tempo"</b>
        " makes every throw lower. "
        <b>"Speed"</b>
        " only changes how fast you watch."
      </li>
      <li>
        "Pick a pattern to give it its own tempo, or to put it back on the room's. "
        "The track marks it, as in @150, and its link goes at that tempo too."
      </li>
      <li>
        "To learn a pattern, pick it. If the timing works and nothing hits, the ceiling report offers "
        "to slow it down as far as it can go with {spare_cm} cm to spare."
      </li>
      <li>"A throw just before a slower pattern stays up longer, so it goes higher."</li>
      <li>"A loop links back at the tempo of its first beat."</li>
    </ul>
  </section>
}
