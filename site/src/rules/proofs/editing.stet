part of editing

// Two clips with one pattern have the same throws as a clip that has the repeats of both.
proof fn repeats_join(first: Clip, second: Clip, both: Clip) {
  require first.pattern == both.pattern and second.pattern == both.pattern
  require first.link == both.link and second.link.is_empty()
  require both.repeats == first.repeats + second.repeats
  claim clip_throws(both) == clip_throws(first) + clip_throws(second)
}

// A clip's throws are its link and then each of its repeats.
proof fn spells_repeats(clip: Clip, repeats: [[Height]]) {
  require repeats.size == clip.repeats and every repeat in repeats { repeat == clip.pattern }
  claim clip_throws(clip) == clip.link + repeats.flat_map(repeat => repeat)
  decreases repeats.size

  if repeats.size == 1 { return }
  fewer = Clip { ..clip, repeats: clip.repeats - 1 }
  spells_repeats(fewer, repeats[..repeats.size - 1])
  repeats_join(fewer, Clip { ..clip, link: [], repeats: 1 }, clip)
}

proof fn one_tempo(clips: [Clip], tempo: Tempo?) {
  require every clip in clips { clip.tempo == tempo }
  claim track_tempos(clips).size == track_throws(clips).size
  claim every own in track_tempos(clips) { own == tempo }
  decreases clips.size

  if clips.size > 0 { one_tempo(clips[..clips.size - 1], tempo) }
}
