// Turns the transport's events into a queue of recorded passes.
//
// Time here is the output's: frame n is the nth frame that the device played. Nothing in this
// module knows about audio or latency.

import ./playhead { Loop, Playhead, Position }

// The frames from `start` up to `end` played consecutive positions of the song, from `position` on.
pub data Pass { start: Size, end: Size, position: Int }

// Returns the part of a pass that isn't before frame `start`.
fn Pass.since(self, start: Int) -> Pass {
  require start <= @end

  if start <= @start { return self }
  Pass { start, end: @end, position: @position + (start - @start) }
}

pub type Timeline {
  // How many frames before its press a Record takes effect.
  pub readonly reach_back: Size,
  pub readonly playhead: Playhead = Playhead {},
  pub readonly is_playing: Bool = false,
  pub readonly is_recording: Bool = false,

  // Recorded passes that are over, oldest first.
  recorded: Deque<Pass> = Deque(),

  // Passes that are over and weren't recorded, but that a late Record could still reach.
  recent: Deque<Pass> = Deque(),

  // The pass that can still grow. It always ends at the present, and may be empty.
  current: Pass = Pass { start: 0, end: 0, position: 0 },
}

pub fn Timeline.new(reach_back: Size) -> Timeline { Timeline { reach_back } }

// Returns how many frames have gone by, whether or not the song was playing.
pub fn Timeline.now(self) -> Size { @current.end }

pub fn Timeline.play(edit self) { @is_playing = true }

pub fn Timeline.stop(edit self) {
  @stop_recording()
  @is_playing = false

  // A Record that comes after Stop is meant for what's played next.
  @recent.clear()
  @current = @current.since(@now())
}

pub fn Timeline.jump(edit self, position: Position) { @playhead.position = position }

pub fn Timeline.set_loop(edit self, region: Loop?) { @playhead.region = region }

pub fn Timeline.record(edit self) {
  if @is_recording { return }

  start = @now() - @reach_back
  while @recent.pop_front() is some(pass) {
    if start < pass.end { @recorded.push_back(pass.since(start)) }
  }

  @current = @current.since(start)
  @is_recording = true
}

pub fn Timeline.stop_recording(edit self) {
  if not @is_recording { return }
  @end_pass()
  @is_recording = false
}

pub fn Timeline.advance(edit self, frames: Size) {
  end = @now() + frames
  if not @is_playing {
    @current = Pass { start: end, end, position: @playhead.position }
    return
  }

  while @now() < end {
    // A pass only ends once a frame is played out of order, so a jump that goes nowhere cuts
    // nothing.
    if @playhead.position != @current.position + (@current.end - @current.start) { @end_pass() }
    @current.end += @playhead.advance(end - @now())
  }

  while @recent.first() is some(pass) and pass.end <= end - @reach_back { @recent.pop_front() }
}

fn Timeline.end_pass(edit self) {
  if @current.start < @current.end {
    if @is_recording { @recorded.push_back(@current) } else { @recent.push_back(@current) }
  }

  @current = Pass { start: @now(), end: @now(), position: @playhead.position }
}

// Returns the oldest recorded pass that hasn't been removed, even if it's still growing.
pub fn Timeline.first(self) -> Pass? {
  if @recorded.first() is some(pass) { return pass }
  if @is_recording and @current.start < @current.end { @current } else { none }
}

pub fn Timeline.is_first_over(self) -> Bool { not @recorded.is_empty() }

pub fn Timeline.remove_first(edit self) {
  require @is_first_over()

  @recorded.pop_front()
}
