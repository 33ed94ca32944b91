// The terms and the lemmas that only the slicer's own proofs use.

part of slicer

// The take has begun, the file has its audio up to `cursor`, and `has_sound` is right about that
// much of it.
spec fn Slicer.has_handed_out(self, cut: Take, cursor: Int) -> Bool {
  listened_until = max(cut.input_frame, min(cursor, cut.input_frame + cut.frames))
  cut.audio_start() <= cursor <= cut.audio_end()
    and @begun == Start { position: cut.position, lead_in: cut.lead_in }
    and identical(@file, @input(cut.audio_start(), cursor))
    and @has_sound != is_silence(@input(cut.input_frame, listened_until), @settings.silence_level)
}

// No audio from before input frame `oldest` is still needed by a recorded pass.
spec fn Slicer.can_read_all_since(self, oldest: Int) -> Bool {
  pass = @timeline.first() else return true
  shift = pass.latency - @settings.margin
  match @cursor {
    none => oldest <= pass.start + shift
    some(cursor) => oldest <= cursor and oldest <= pass.end + shift
  }
}

proof fn silence_splits(samples: [F32], start: Int, middle: Int, end: Int, level: F32) {
  require 0 <= start <= middle <= end <= samples.size
  claim is_silence(samples[start..end], level)
    == (is_silence(samples[start..middle], level) and is_silence(samples[middle..end], level))
}

// Positions that run on from `first` include all of a passage exactly if they include both its
// ends.
proof fn ends_decide_coverage(played: [Frame], first: Int, passage: Span) {
  require every offset in 0..played.size { played[offset].position == first + offset }
  claim has_every_position(played, passage)
    == (first <= passage.start and passage.end <= first + played.size)

  if first <= passage.start and passage.end <= first + played.size {
    prove every position in passage.start..passage.end {
      any frame in played { frame.position == position }
    } by {
      prove played[position - first].position == position
    }
  }
}
