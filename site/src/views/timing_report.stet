// Whether the routine's timing works, and if it doesn't, what's wrong and how to mend it.
import icons { Icon }
import ../rules/advice { Trouble, height_needed, link_up, links_into }
import ../rules/flight { is_out_of_reach }
import ../rules/offers/gaps { offers_for_gap }
import ../rules/pattern { symbol }
import ../rules/timing { Height }
import ../state/editor
import ../state/edits
import ../state/settings
import ./link_buttons { LinkButtons }
import ./offer_buttons { OfferButtons }
import ./words { beat_number, hand_of, seconds }

pub view TimingReport() {
  if editor.trouble is some(trouble) {
    <div class="report timing bad">
      <Icon name={icons.circle_x}/>
      <h2>"Beat {beat_number(trouble.beat)} can't be juggled"</h2>
      <p>{explain(trouble, editor.throws)}</p>
      <Remedy index={trouble.clip}/>
    </div>
  } else if editor.throws.is_empty() {
    <div class="report timing">
      <Icon name={icons.circle_dashed}/>
      <h2>"Nothing to juggle yet"</h2>
      <p>
        "Add patterns in any order. If two don't fit together, the throws that link them show here."
      </p>
    </div>
  } else {
    length = editor.pace.seconds(0.0, F64(editor.throws.size))
    <div class="report timing good">
      <Icon name={icons.circle_check}/>
      <h2>"The timing works"</h2>
      <p>
        "{editor.throws.size.with_noun("beat", "beats")} in "
        "{seconds(length)}, and no two balls land together."
      </p>
    </div>
  }
}

fn explain(trouble: Trouble, throws: [Height]) -> Text {
  height = throws[trouble.beat]
  landing = beat_number(trouble.beat + height)
  hand = hand_of(trouble.beat).name
  match trouble.fault {
    :empty_hand => "Your {hand} hand has no ball for this {symbol(height)}."
    :full_hand => "A 0 is an empty hand, but your {hand} hand has a ball to throw."
    :collision(other) => "This {symbol(height)} and the {symbol(throws[other])} from beat {beat_number(other)} would both land on beat {landing}."
    :lands_too_soon => "This {symbol(height)} would land on beat {landing}, which belongs to a ball that you start with."
  }
}

view Remedy(index: Size) {
  live links = links_into(editor.current, index, settings.current)
  live linked = link_up(editor.current, settings.current)
  live gaps = @linked.clips.count(clip => not editor.current.clips.has(clip))

  if not @links.is_empty() {
    <div class="fixes">
      <LinkButtons index={index} links={@links}/>
      if @gaps > 1 {
        <button class="small" on.click={edits.link_everything()}>
          "Link {@gaps} gaps at once"
        </button>
      }
    </div>
  } else if height_needed(editor.current, index) is some(height) {
    <p>
      "No link fits under the ceiling at this tempo. It would take a throw of {symbol(height)}."
    </p>
    <div class="fixes">
      if is_out_of_reach(settings.current, height) {
        <p>"No tempo is fast enough for that in this room."</p>
      } else {
        <OfferButtons offers={offers_for_gap(editor.current, index, settings.current)}/>
      }
    </div>
  } else {
    <p>"No link can mend this. Change a number, drag a landing, or undo."</p>
  }
}
