// The history of a session, which is a list of every frame of output so far. The claims are worded
// in terms of it, and none of it is built into the library.

import ./playhead { Playhead, Span, successor }

pub spec data Frame {
  // The position that it played, or none if the song was stopped.
  position: Int?,

  // Whether the song was playing, and in the punch range of that time if there was one.
  is_recordable: Bool,

  // The punch range of that time, or else the loop.
  passage: Span?,

  // The latency of that time.
  latency: Size,

  // Whether the musician wants it recorded. The events' claims define this. It's the only part of
  // the past that can change, which a late Record does.
  is_wanted: Bool,
}

// Returns the frame as it is once a late Record has reached it.
pub spec fn Frame.reached(self) -> Frame { Frame { ..self, is_wanted: @is_recordable } }

// The past stays as it was, and any new frames come after it.
pub spec fn extends(history: [Frame], past: [Frame]) -> Bool {
  past.size <= history.size and past == history[..past.size]
}

// The recordable frames from `start` on have become wanted, and nothing else has changed.
pub spec fn reaches_back(history: [Frame], past: [Frame], start: Int) -> Bool {
  history.size == past.size and every frame in 0..past.size {
    history[frame] == Frame {
      ..past[frame],
      is_wanted: past[frame].is_wanted or (frame >= start and past[frame].is_recordable),
    }
  }
}

// Each of these five is about all the frames from `start` up to `end`.
pub spec fn all_wanted(history: [Frame], start: Int, end: Int) -> Bool {
  0 <= start <= end <= history.size and every frame in start..end { history[frame].is_wanted }
}

pub spec fn none_wanted(history: [Frame], start: Int, end: Int) -> Bool {
  0 <= start <= end <= history.size and every frame in start..end { not history[frame].is_wanted }
}

pub spec fn all_recordable(history: [Frame], start: Int, end: Int) -> Bool {
  0 <= start <= end <= history.size and every frame in start..end { history[frame].is_recordable }
}

pub spec fn none_recordable(history: [Frame], start: Int, end: Int) -> Bool {
  0 <= start <= end <= history.size
    and every frame in start..end { not history[frame].is_recordable }
}

pub spec fn has_latency(history: [Frame], start: Int, end: Int, latency: Int) -> Bool {
  0 <= start <= end <= history.size
    and every frame in start..end { history[frame].latency == latency }
}

// From frame `start` on, the song began at `position` and went in order to where the playhead is.
pub spec fn follows(history: [Frame], start: Size, position: Int, playhead: Playhead) -> Bool {
  position_at(history, start, playhead) == position and every frame in start..history.size {
    history[frame].position is some(played)
      and position_at(history, frame + 1, playhead) == successor(played, playhead.loop_span)
  }
}

spec fn position_at(history: [Frame], frame: Int, playhead: Playhead) -> Int? {
  if 0 <= frame < history.size { history[frame].position } else { playhead.position }
}
