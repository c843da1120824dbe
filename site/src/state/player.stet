// The clock that the figure performs to.
import ../rules/motion { Performance, beat_of }
import ../rules/show { once_through }
import ./editor
import ./settings

// She gets ready for this many beats before the first throw, and rests after the last catch.
const lead_in = 2.0
const rest = 2.0
const rest_after_drop = 7.0

pub type SpeedPercent = Int where 5 <= it <= 200

// In beats from the first throw.
var time = -lead_in

pub var is_playing = not Window.matches_media("(prefers-reduced-motion: reduce)")

// This is slow motion, and unlike the tempo it doesn't change how high anything goes.
pub var speed_percent: SpeedPercent = 100

pub live performance = Performance {
  show: once_through(editor.accepted),
  room: settings.current,
  ends_in_drop: editor.trouble is not none,
}

pub live pose = @performance.pose(@time)

// Where she is on the timeline.
pub live playhead = min(@time, F64(editor.accepted.throws.size))
pub live beat = beat_of(@playhead)

live finish = if @performance.ends_in_drop {
  F64(editor.accepted.throws.size) + rest_after_drop
} else {
  F64(@performance.last_landing()) + rest
}

task keep_time {
  run while @is_playing and not editor.throws.is_empty()

  var last_frame = await Window.next_frame()
  loop {
    now = await Window.next_frame()

    // A hidden tab gets no frames, so a long gap counts as a short one.
    minutes = min(now - last_frame, 100.0) / 60_000.0
    last_frame = now
    advance(minutes * F64(settings.current.tempo * @speed_percent) / 100.0)
  }
}

fn advance(beats: F64) {
  @time += beats
  if @time >= @finish { rewind() }
}

pub fn toggle() { @is_playing = not @is_playing }
pub fn set_speed(percent: SpeedPercent) { @speed_percent = percent }
pub fn rewind() { @time = -lead_in }

// Goes to a little before this beat.
pub fn cue(beat: Int) {
  @time = F64(min(beat, editor.accepted.throws.size)) - lead_in
}

// Pauses on the next beat if `step` is 1, or the one before if it's -1.
pub fn step_by(step: Int) {
  @is_playing = false
  from = if step > 0 { @playhead.floor() } else { @playhead.ceil() }
  @time = (from + F64(step)).clamp(0.0, F64(editor.accepted.throws.size))
}
