// The patterns that can be added to the track: those in the library, and any that she types.
import icons { Icon }
import ../rules/library { Trick, tricks_for }
import ../rules/pattern { Mistake, max_pattern_size, read_pattern, spell, symbol }
import ../rules/timing { Balls, Height }
import ../state/editor
import ../state/edits
import ../state/settings

pub view Shelf() {
  <section class="panel shelf" aria-labelledby="shelf-title">
    <h2 id="shelf-title">"Add a pattern"</h2>
    <OwnPattern key={editor.current.balls}/>
    <ul>
      for trick in tricks_for(editor.current.balls) { <li><TrickButton trick={trick}/></li> }
    </ul>
  </section>
}

view TrickButton(trick: Trick) {
  live spelling = spell(trick.pattern)

  <button class="plain trick" aria-label="Add {@spelling}" on.click={edits.add(trick.pattern)}>
    <b>{@spelling}</b>
    <span>{trick.name}</span>
    if not trick.pattern.all(height => settings.current.fits(height)) {
      <small class="warning">"too high"</small>
    }
  </button>
}

view OwnPattern() {
  var typed = ""
  var mistake: Mistake? = none

  fn add(text: Str) {
    throws = read_pattern(editor.current.balls, text) catch found {
      @mistake = found
      return
    }

    @mistake = none
    if edits.add(throws) { @typed = "" }
  }

  <form on.submit={add(@typed)}>
    <div class="entry">
      <input
        id="own-pattern"
        aria-label="Your own pattern"
        aria-invalid={@mistake is not none}
        placeholder="Type your own numbers"
        autocomplete="off"
        value={edit @typed}
        on.input={@mistake = none}
      />
      <button class="icon" aria-label="Add your pattern"><Icon name={icons.plus}/></button>
    </div>
    if @mistake is some(found) {
      <p class="mistake" role="alert">{explain(found, editor.current.balls)}</p>
      if found is :collides(_, _, reordered) {
        <button type="button" class="small" on.click={add(spell(reordered))}>
          "Add {spell(reordered)} instead"
        </button>
      }
    }
  </form>
}

fn explain(mistake: Mistake, balls: Balls) -> Text {
  match mistake {
    :blank => "Type a number for each throw, with an average of {balls}."
    :not_throws => "Use the digits 0 to 9, or a to f for 10 to 15."
    :too_long => "A pattern can have up to {max_pattern_size} throws."
    :uneven(total, count) => "Those add up to {total}. With {balls} balls, {count} throws have to add up to {balls * count}."
    :other_balls(needed) => "That averages {needed}, so it isn't a pattern for {balls} balls."
    :collides(first, second, _) =>
      "The {symbol(first)} and the {symbol(second)} would land on the same beat."
  }
}
