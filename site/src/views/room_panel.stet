// The measurements that decide how high a throw may go.
import ../rules/room { Room }
import ../state/settings
import ./words { meters }

pub view RoomPanel() {
  live now = settings.current

  <section class="panel room" aria-label="Tempo and room">
    <label>
      "Tempo"
      <input
        type="range"
        aria-label="Tempo"
        min="120"
        max="400"
        value={@now.tempo}
        on.input={settings.set(Room { ..@now, tempo: value })}
      />
      <span>"{@now.tempo} a min"</span>
    </label>
    <label>
      "Ceiling"
      <input
        type="range"
        aria-label="Ceiling"
        min="200"
        max="600"
        step="5"
        value={@now.ceiling_cm}
        on.input={settings.set(Room { ..@now, ceiling_cm: value })}
      />
      <span>{meters(@now.ceiling_cm)}</span>
    </label>
    <label>
      "Your height"
      <input
        type="range"
        aria-label="Your height"
        min="120"
        max="195"
        value={@now.stature_cm}
        on.input={settings.set(Room { ..@now, stature_cm: value })}
      />
      <span>{meters(@now.stature_cm)}</span>
    </label>
    <footer>
      <label>
        <input
          type="checkbox"
          role="switch"
          checked={@now.is_kneeling}
          on.change={settings.set(Room { ..@now, is_kneeling: checked })}
        />
        "Kneeling"
      </label>
      <p class="limit">"Throws up to " <b>"{@now.highest_throw()}"</b> " fit"</p>
    </footer>
  </section>
}
