// Which part of a routine is the hardest, for her to loop.
import ./advice { gets_through, sound_clips }
import ./routine { Clip, Routine, clip_throws }

// The index of the clip whose throws are the highest and the most uneven, of those that she gets
// through without a drop.
pub fn hardest_clip(routine: Routine) -> Size? {
  claim (result is none) == (routine.clips.is_empty() or not gets_through(routine, 1))
  claim if result is some(hardest) {
    hardest < routine.clips.size
      and gets_through(routine, hardest + 1)
      and every index, clip in routine.clips {
        if gets_through(routine, index + 1) { not is_harder(clip, routine.clips[hardest]) }
      }
  }

  sound = routine.clips[..sound_clips(routine)]
  if sound.is_empty() { return none }
  efforts = sound.map(clip => effort(clip))
  var hardest: Size = 0
  for index, clip in sound {
    invariant every earlier in sound[..index] { not is_harder(earlier, sound[hardest]) }

    // The means are compared without dividing, since rounding could hide the difference.
    if efforts[index] * sound[hardest].size() > efforts[hardest] * clip.size() { hardest = index }
  }

  hardest
}

fn effort(clip: Clip) -> Int {
  claim result == squares(clip)

  clip.throws().sum(height => height * height)
}

spec fn squares(clip: Clip) -> Int { clip_throws(clip).sum(height => height * height) }

// The mean of its throws' squares is higher than the other's.
spec fn is_harder(clip: Clip, other: Clip) -> Bool {
  squares(clip) * clip_throws(other).size > squares(other) * clip_throws(clip).size
}
