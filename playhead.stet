// Follows the place in the song that's being played, around a loop if there is one.

// A position counts frames from the start of the song, and is negative in a count-in. The limit
// leaves room to add the length of any session without overflow.
pub const max_position = 1 << 60

pub type Position = Int where -max_position <= it <= max_position

// A stretch of the song. The position `start` is in it, and `end` isn't.
pub data Span { start: Position, end: Position } where start < end

pub fn Span.has(self, position: Int) -> Bool { @start <= position < @end }

// Returns how many of the `frames` positions from `position` on come before an edge of the span.
pub fn Span.frames_until_edge(self, position: Int, frames: Size) -> Size {
  require frames > 0, -max_position <= position <= 2 * max_position
  claim 0 < result <= frames
  claim every later in position..position + result { @has(later) == @has(position) }

  if position >= @end { return frames }
  edge = if position < @start { @start } else { @end }
  min(frames, edge - position)
}

// `position` is that of the next frame to be played.
pub data Playhead { position: Int = 0, loop_span: Span? = none }

// Returns the position that's played after this one.
pub spec fn successor(position: Int, loop_span: Span?) -> Int {
  if loop_span is some(looped) and position + 1 == looped.end { looped.start } else { position + 1 }
}

// Plays `frames` frames, or fewer if the end of the loop comes first, and returns how many.
pub fn Playhead.advance(edit self, frames: Size) -> Size {
  require frames > 0, -max_position <= @position <= 2 * max_position
  claim 0 < result <= frames and @loop_span == old @loop_span

  claim every played in old @position..old @position + result - 1 {
    successor(played, @loop_span) == played + 1
  }

  claim @position == successor(old @position + result - 1, @loop_span)

  if @loop_span is some(looped) and @position < looped.end <= @position + frames {
    played = looped.end - @position
    @position = looped.start
    return played
  }

  @position += frames
  frames
}
