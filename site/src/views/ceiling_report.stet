// Whether the routine fits in the room, and if it doesn't, what would make it.
import icons { Icon }
import ../rules/advice { lower_links }
import ../rules/flight { ceiling_hits, highest_beat, peak_mm }
import ../rules/pattern { symbol }
import ../rules/room { Room }
import ../rules/timing { Height }
import ../state/editor
import ../state/settings
import ./timing_report { LinkButtons }
import ./words { beat_number, meters }

pub view CeilingReport() {
  live hits = ceiling_hits(settings.current, editor.pace, editor.throws)
  live highest = highest_beat(editor.pace, editor.throws)

  beat = @highest else return
  tallest = editor.throws[beat]
  peak = peak_mm(settings.current, editor.pace, beat, tallest)

  if @hits.first() is some(first) {
    <div class="report ceiling risky">
      <Icon name={icons.triangle_alert}/>
      <h2>"{@hits.size.with_noun("throw hits", "throws hit")} the ceiling"</h2>
      <p>
        "The first is on beat {beat_number(first)}. "
        "A throw of {symbol(tallest)} reaches {meters(peak / 10)}."
      </p>
      <div class="fixes">
        <MakeRoom height={tallest}/>
        if lower_links(editor.current, settings.current) is some((index, links)) {
          <LinkButtons index={index} links={links}/>
        }
      </div>
    </div>
  } else {
    <div class="report ceiling good">
      <Icon name={icons.circle_check}/>
      <h2>"It fits under the ceiling"</h2>
      <p>
        "The highest throw, {symbol(tallest)}, has "
        "{spare(10 * settings.current.ceiling_cm - peak)} to spare."
      </p>
    </div>
  }
}

fn spare(mm: Int) -> Text {
  if mm < 10 { "less than 1 cm" } else { "{mm / 10} cm" }
}

// The changes that would each let this throw fit.
pub view MakeRoom(height: Height) {
  live ways = settings.current.ways_to_fit(height)

  for place, way in @ways key place {
    <button class="small" on.click={settings.set(way)}>{describe(settings.current, way)}</button>
  }
  if @ways.is_empty() { <p>"No tempo is fast enough for that in this room."</p> }
}

fn describe(room: Room, way: Room) -> Text {
  if way.is_kneeling == room.is_kneeling { return "Raise the tempo to {way.tempo}" }
  if way.tempo == room.tempo { "Kneel down" } else { "Kneel, and raise the tempo to {way.tempo}" }
}
