// The clock that the figure performs to, and the part that she's looping.
import ../rules/flight { first_new_hit }
import ../rules/looping { Change, clip_spanning, loop_fate }
import ../rules/motion { Performance }
import ../rules/pace { beat_of }
import ../rules/routine { Routine, Span }
import ../rules/show { Show, loop_pace, looped, once_through }
import ./editor
import ./settings

// She gets ready for this many beats before the first throw, and rests after the last catch.
const lead_in = 2.0
const rest = 2.0
const rest_after_drop = 7.0

pub type SpeedPercent = Int where 5 <= it <= 200

// Her place is in beats from the first throw, as if she were in a loop's first lap. The laps are
// counted apart, so that she stays on her beat when a lap's length changes.
var place = -lead_in
var laps = 0
var chosen_span: Span? = none

pub var is_playing = not Window.matches_media("(prefers-reduced-motion: reduce)")

// This is slow motion, and unlike the tempo it doesn't change how high anything goes.
pub var speed_percent: SpeedPercent = 100

pub live loop_span: Span? = if @chosen_span is some(span) and span.end <= editor.throws.size {
  span
} else {
  none
}

pub live is_looping_a_clip =
  @loop_span is some(span) and clip_spanning(editor.current, span) is not none

// It's none if the loop can't be juggled without a break, and then the clock jumps back instead.
live seamless: Show? = if @loop_span is some(span) {
  looped(editor.accepted, span, settings.current, editor.pace)
} else {
  none
}

// The linking throws from the end of the loop to its start.
pub live way_back = if @seamless is some(show) and @loop_span is some(span) {
  some(show.lap[span.size()..].map(height => height))
} else {
  none
}

live pace = if @way_back is some(link) and @loop_span is some(span) {
  loop_pace(editor.pace, span, link.size)
} else {
  editor.pace
}

// A flight that passes the loop's end comes down at other tempos than it does in the routine.
pub live hit_in_loop: Size? = if @loop_span is some(span) {
  first_new_hit(settings.current, editor.pace, @pace, editor.throws[..span.end])
} else {
  none
}

pub live performance = Performance {
  show: @seamless else once_through(editor.accepted),
  pace: @pace,
  room: settings.current,
  ends_in_drop: @seamless is none and editor.trouble is not none,
}

// In beats from the first throw. It goes on growing through the laps of a loop.
live time = if @finish is some(end) {
  min(@place, end)
} else {
  @place + F64(@laps * @performance.show.lap.size)
}

pub live pose = @performance.pose(@time)
pub live beats_played = beat_of(@time)
pub live latest_throw = @performance.show.throw_at(@beats_played)

// Where she is on the timeline. During a loop's way back, that's the end of the loop.
pub live playhead = min(@performance.first_lap_time(@time), @last_place)
pub live beat = beat_of(@playhead)

live last_place = F64(min(editor.accepted.throws.size, @loop_span?.end else editor.throws.size))

// The beat on which she jumps back, in a loop that has no way back and no drop.
live jump: F64? = if @seamless is none
    and @loop_span is some(span)
    and span.end <= editor.accepted.throws.size {
  F64(span.end)
} else {
  none
}

// When she starts again.
live finish: F64? = if @seamless is not none {
  none
} else if @jump is not none {
  @jump
} else if @performance.ends_in_drop {
  F64(editor.accepted.throws.size) + rest_after_drop
} else {
  F64(@performance.last_landing()) + rest
}

task keep_time {
  run while @is_playing and not editor.throws.is_empty()

  var last_frame = await Window.next_frame()
  loop {
    now = await Window.next_frame()

    // A hidden tab gets no frames, so a long gap counts as a short one.
    seconds = min(now - last_frame, 100.0) / 1000.0
    last_frame = now
    advance(seconds * F64(@speed_percent) / 100.0)
  }
}

fn advance(seconds: F64) {
  go_to(@performance.pace.later(@time, seconds))
  if @finish is some(end) and @time >= end { rewind() }
}

fn go_to(moment: F64) {
  @place = @performance.first_lap_time(moment)
  @laps = @performance.laps_done(moment)
}

pub fn toggle() { @is_playing = not @is_playing }
pub fn set_speed(percent: SpeedPercent) { @speed_percent = percent }

// Goes to the start of the loop, or else of the routine.
pub fn rewind() {
  go_to(if @loop_span is some(span) { min(F64(span.start), @last_place) } else { -lead_in })
}

// Goes to a little before this beat.
pub fn cue(beat: Int) { go_to(min(F64(beat), @last_place) - lead_in) }

// Goes to this beat, and ends the loop if that would never reach it.
pub fn seek(beat: Int) {
  if @loop_span is some(span) and beat >= span.end { stop_looping() }
  go_to(min(F64(beat), @last_place))
}

// Pauses on the next beat if `step` is 1, or the one before if it's -1.
pub fn step_by(step: Int) {
  @is_playing = false
  now = if @seamless is none { @playhead } else { @time }
  if step < 0 and now <= 0.0 { return }

  next = if step > 0 { max(now.floor() + 1.0, 0.0) } else { now.ceil() - 1.0 }
  go_to(if @seamless is none { min(next, @last_place) } else { next })
  if @jump is some(end) and next >= end { rewind() }
}

pub fn start_looping(span: Span) {
  @chosen_span = span
  @is_playing = true
  rewind()
}

// The loop keeps its end, unless that's before this beat.
pub fn loop_from(beat: Int) {
  end = if @loop_span is some(span) and beat < span.end { span.end } else { editor.throws.size }
  start_looping(Span { start: beat, end })
}

// The loop keeps its start, unless that's after this beat.
pub fn loop_to(beat: Int) {
  start = if @loop_span is some(span) and span.start <= beat { span.start } else { 0 }
  start_looping(Span { start, end: beat + 1 })
}

// The routine has just changed, so the loop's beats may now be other throws.
pub fn follow(before: Routine, after: Routine, change: Change) {
  match loop_fate(@chosen_span else return, before, after, change) {
    :ends => stop_looping()
    :stays => {}
    :follows(span) => {
      @chosen_span = span
      rewind()
    }
  }
}

pub fn stop_looping() {
  if @loop_span is not none { go_to(@playhead) }
  @chosen_span = none
}
