// Whether the routine fits in the room, and if it doesn't, what would make it. If it does, a picked
// pattern may have room to go slower.
import icons { Icon }
import ../rules/advice { lower_links }
import ../rules/flight { ceiling_hits, highest_beat, is_out_of_reach, peak_mm }
import ../rules/offers/hits { offers_for_hits }
import ../rules/offers/slowing { offer_to_slow }
import ../rules/pattern { symbol }
import ../rules/timing { Height }
import ../state/editor
import ../state/selection
import ../state/settings
import ./link_buttons { LinkButtons }
import ./offer_buttons { OfferButtons }
import ./words { beat_number, meters }

pub view CeilingReport() {
  live hits = ceiling_hits(settings.current, editor.pace, editor.throws)
  live highest = highest_beat(editor.pace, editor.throws)
  live offers = offers_for_hits(editor.current, settings.current)
  live slower = if selection.clip is some(index) {
    offer_to_slow(editor.current, index, settings.current)
  } else {
    none
  }

  beat = @highest else return
  tallest = editor.throws[beat]
  peak = peak_mm(settings.current, editor.pace, beat, tallest)

  if @hits.first() is some(first) {
    <div class="report ceiling risky">
      <Icon name={icons.triangle_alert}/>
      <h2>"{@hits.size.with_noun("throw hits", "throws hit")} the ceiling"</h2>
      <p>
        "The first is on beat {beat_number(first)}. "
        "A throw of {symbol(tallest)} reaches {meters(peak / 10)}."
      </p>
      <div class="fixes">
        <OfferButtons offers={@offers}/>
        if @offers.is_empty() { <BeyondHelp described={tallest}/> }
        if lower_links(editor.current, settings.current) is some((index, links)) {
          <LinkButtons index={index} links={links}/>
        }
      </div>
    </div>
  } else {
    <div class="report ceiling good">
      <Icon name={icons.circle_check}/>
      <h2>"It fits under the ceiling"</h2>
      <p>
        "The highest throw, {symbol(tallest)}, has "
        "{spare(10 * settings.current.ceiling_cm - peak)} to spare."
      </p>
      if @slower is some(offer) {
        <div class="fixes"><OfferButtons offers={[offer]}/></div>
      }
    </div>
  }
}

fn spare(mm: Int) -> Text {
  if mm < 10 { "less than 1 cm" } else { "{mm / 10} cm" }
}

// The throw that's beyond help isn't the one that goes highest, if that's in a slower pattern.
view BeyondHelp(described: Height) {
  largest = editor.throws.max() else return

  if is_out_of_reach(settings.current, described) {
    <p>"No tempo is fast enough for that in this room."</p>
  } else if is_out_of_reach(settings.current, largest) {
    <p>"No tempo is fast enough for a throw of {symbol(largest)} in this room."</p>
  }
}
