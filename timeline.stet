// Turns the transport's events into a queue of recorded passes.
//
// Time here is the output's: frame n is the nth frame that the device played. Nothing in this
// module knows about audio. The latency never cuts a pass. It says where each one arrives in the
// input, which is how `would_overlap` tells whether a lower latency has to wait.

import ./history {
  Frame, all_recordable, all_wanted, extends, follows, has_latency, none_recordable, none_wanted,
  reaches_back,
}
import ./limits { Latency, max_session_samples }
import ./playhead { Playhead, Position, Span, max_position }

// The frames from `start` up to `end` played consecutive positions of the song, from `position` on.
// `passage` is the punch range, or else the loop, that was set when the last of them was played.
// What was played along with them arrives in the input `latency` frames later.
pub data Pass { start: Size, end: Size, position: Int, latency: Latency, passage: Span? = none }
  where start <= end and -max_position <= position <= max_position + start

// The input frames that a pass's audio arrives in, without its margins.
pub fn Pass.input_start(self) -> Int { @start + @latency }
pub fn Pass.input_end(self) -> Int { @end + @latency }

// Returns the part of a pass that isn't before frame `start`.
fn Pass.since(self, start: Int) -> Pass {
  require start <= @end

  if start <= @start { return self }
  Pass { ..self, start, position: @position + (start - @start) }
}

// Each frame of the pass did play the position that the pass gives it.
pub spec fn is_placed(pass: Pass, history: [Frame]) -> Bool {
  pass.end <= history.size and every frame in pass.start..pass.end {
    history[frame].position == pass.position + frame - pass.start
  }
}

// The pass has the passage of its last frame.
spec fn has_passage(pass: Pass, history: [Frame]) -> Bool {
  pass.end <= history.size
    and if pass.start < pass.end { pass.passage == history[pass.end - 1].passage }
}

// The frame played a position of the song, and that's in the punch range if there is one.
pub spec fn is_recordable(played: Int?, punch: Span?) -> Bool {
  played is some(position) and if punch is some(range) { range.start <= position < range.end }
}

// Returns where the pass before number `index` ends, which for the first is `start`.
spec fn end_before(passes: [Pass], index: Int, start: Int) -> Int {
  if 0 < index <= passes.size { passes[index - 1].end } else { start }
}

pub type Timeline {
  // How many frames before its press a Record takes effect.
  pub readonly reach_back: Size,
  pub readonly playhead: Playhead = Playhead {},
  pub readonly is_playing: Bool = false,
  pub readonly is_recording: Bool = false,

  // If there's a punch range, the frames that are played outside it are in no pass.
  pub readonly punch: Span? = none,

  // Recorded passes that are over, oldest first.
  recorded: Deque<Pass> = Deque(),

  // Passes that are over and weren't recorded, but that a late Record could still reach.
  recent: Deque<Pass> = Deque(),

  // The pass that can still grow. It always ends at the present, and may be empty.
  current: Pass,

  // Every frame so far.
  pub readonly history: ProofOnly<List<Frame>> = proof_only([]),

  // The frames at which a recording ended. The events' claims define this.
  pub readonly endings: ProofOnly<SpecSet<Int>> = proof_only(SpecSet<Int>()),

  // The frame at which the song was last started, or the present if it's stopped.
  pub readonly playing_since: ProofOnly<Size> = proof_only(0),

  // The end of the last pass that was removed.
  pub readonly removed_until: ProofOnly<Size> = proof_only(0),

  // The frame from which `recent` and `current` hold all that's recordable.
  recent_start: ProofOnly<Size> = proof_only(0),
}
  claim @history.size == @current.end
  claim -max_position <= @playhead.position <= max_position + @current.end
  claim every pass in @recorded { is_placed(pass, @history) }
  claim every pass in @recent { is_placed(pass, @history) }
  claim is_placed(@current, @history)
  claim every pass in @recorded { has_passage(pass, @history) }
  claim every pass in @recent { has_passage(pass, @history) }
  claim has_passage(@current, @history)

  // A pass has the latency of each of its frames, and that hasn't changed since Play.
  claim every pass in @recorded { has_latency(@history, pass.start, pass.end, pass.latency) }
  claim every pass in @recent { pass.latency == @current.latency }
  claim has_latency(@history, @playing_since, @current.end, @current.latency)

  // Nothing that was played outside the range is ever wanted.
  claim every frame in 0..@current.end {
    if @history[frame].is_wanted { @history[frame].is_recordable }
  }

  // The recorded passes are in order, and hold exactly the wanted frames that are left.
  claim every index, pass in @recorded {
    pass.start < pass.end <= @recent_start
      and none_wanted(@history, end_before(@recorded.items(), index, @removed_until), pass.start)
      and all_wanted(@history, pass.start, pass.end)
  }

  claim none_wanted(
    @history,
    end_before(@recorded.items(), @recorded.size, @removed_until),
    @recent_start,
  )

  claim @recent_start <= @current.end
    and every frame in @recent_start..@current.end { @history[frame].is_wanted == @is_recording }

  // The recent passes lead up to the current one, and only leave out what was out of range.
  claim every index, pass in @recent {
    @recent_start <= pass.start < pass.end <= @current.start
      and none_recordable(@history, end_before(@recent.items(), index, @recent_start), pass.start)
      and all_recordable(@history, pass.start, pass.end)
  }

  claim none_recordable(
    @history,
    end_before(@recent.items(), @recent.size, @recent_start),
    @current.start,
  )

  claim all_recordable(@history, @current.start, @current.end)
  claim if @is_recording { @recent.is_empty() and @recent_start == @current.start }

  // A pass runs as far as the next break, and no further.
  claim every pass in @recorded { @breaks_at(pass.end) }
  claim every pass in @recent { @breaks_at(pass.end) }
  claim every frame: Int {
    if @endings.has(frame) { frame <= @recent_start }
  }

  claim every pass in @recorded {
    every frame in pass.start + 1..pass.end { not @endings.has(frame) }
  }

  // They hold all that a late Record could add.
  claim @playing_since <= @recent_start
  claim if not @is_playing { @playing_since == @current.end }

  claim every frame in max(@playing_since, @current.end - @reach_back)..@recent_start {
    @history[frame].is_wanted == @history[frame].is_recordable
  }

// No pass runs on into this frame, since a recording ended there, or the song went somewhere else
// or was out of range.
pub spec fn Timeline.breaks_at(self, frame: Int) -> Bool {
  @endings.has(frame)
    or (0 < frame < @history.size
      and @history[frame - 1].position is some(position)
      and @history[frame].position is some(next)
      and (next != position + 1 or not @history[frame].is_recordable))
}

// Returns the input frame that has what was played along with this frame.
pub spec fn Timeline.arrival(self, frame: Int) -> Int { frame + @history[frame].latency }

pub fn Timeline.new(reach_back: Size, latency: Latency) -> Timeline {
  claim result.now() == 0 and result.reach_back == reach_back
  claim not result.is_playing and not result.is_recording

  Timeline { reach_back, current: Pass { start: 0, end: 0, position: 0, latency } }
}

// Returns how many frames have gone by, whether or not the song was playing.
pub fn Timeline.now(self) -> Size { @current.end }

// Returns the latency of what's played next.
pub fn Timeline.latency(self) -> Latency { @current.latency }

pub fn Timeline.play(edit self) { @is_playing = true }

pub fn Timeline.stop(edit self) {
  claim not @is_playing and not @is_recording and @playhead == old @playhead
  claim @history == old @history

  @stop_recording()
  @is_playing = false

  // A Record that comes after Stop is meant for what's played next.
  @recent.clear()
  @current = @current.since(@current.end)
  @recent_start = proof_only(@current.end)
  @playing_since = proof_only(@current.end)
}

pub fn Timeline.jump(edit self, position: Position) { @playhead.position = position }

pub fn Timeline.set_loop(edit self, loop_span: Span?) { @playhead.loop_span = loop_span }

pub fn Timeline.set_punch(edit self, range: Span?) { @punch = range }

// The song has to be stopped, so no pass has two latencies, and Record can't reach an earlier one.
pub fn Timeline.set_latency(edit self, latency: Latency) {
  require not @is_playing

  @current.latency = latency
}

pub fn Timeline.record(edit self) {
  claim @is_recording

  // It adds the last `reach_back` frames, apart from any before Play or out of range.
  spec start = old max(@playing_since, @now() - @reach_back)

  claim reaches_back(@history, old @history, start)

  if @is_recording { return }

  @forget_out_of_reach()
  move_all(edit @recent, edit @recorded)
  @is_recording = true
  @history =
    proof_only(@history[..@recent_start] + @history[@recent_start..].map(frame => frame.reached()))
  @recent_start = proof_only(@current.start)
}

fn move_all(edit source: Deque<Pass>, edit target: Deque<Pass>) {
  claim source.is_empty() and target.items() == (old target).items() + (old source).items()

  while source.pop_front() is some(pass) {
    // A pass is always in one queue or the other, and their order stays the same.
    invariant target.items() + source.items() == (old target).items() + (old source).items()

    target.push_back(pass)
  }
}

pub fn Timeline.stop_recording(edit self) {
  claim not @is_recording and @history == old @history

  if not @is_recording { return }

  if @current.start < @current.end { @recorded.push_back(@current) }
  @current = @current.since(@current.end)
  @is_recording = false
  @recent_start = proof_only(@current.end)
  @endings = proof_only(@endings.with_key(@current.end))
}

pub fn Timeline.advance(edit self, frames: Size) {
  require @now() + frames <= max_session_samples
  claim @now() == old @now() + frames and @carries_on_from(old self)
  claim (old self).leads_to(self)

  // The song goes on from the playhead, one position for each frame, and around the loop.
  claim if @is_playing {
    follows(@history, old @now(), old @playhead.position, @playhead)
      and @playing_since == old @playing_since
  } else {
    @playhead == old @playhead
      and every frame in old @now()..@now() { @history[frame].position is none }
  }

  end = @now() + frames
  if not @is_playing {
    spec stopped = Frame {
      position: none,
      is_recordable: false,
      passage: @punch else @playhead.loop_span,
      latency: @latency(),
      is_wanted: false,
    }

    @current = Pass { start: end, end, position: @playhead.position, latency: @latency() }
    @history = proof_only(@history + range_list(0, frames).map(_ => stopped))
    @recent_start = proof_only(end)
    @playing_since = proof_only(end)
    return
  }

  while @now() < end {
    // The claims above hold for the frames that have been played so far.
    invariant @now() <= end and @carries_on_from(old self)
    invariant follows(@history, old @now(), old @playhead.position, @playhead)
    invariant (old self).leads_to(self)
    decreases end - @now()

    @play_in_order(end - @now())
  }

  if not @is_recording { @forget_out_of_reach() }
}

// Nothing but time has passed since `before`: the past and the controls are as they were, and the
// new frames were judged by those controls.
pub spec fn Timeline.carries_on_from(self, before: Timeline) -> Bool {
  extends(@history, before.history)
    and @is_playing == before.is_playing
    and @is_recording == before.is_recording
    and @playhead.loop_span == before.playhead.loop_span
    and @punch == before.punch
    and @latency() == before.latency()
    and @is_judged_since(before.now())
}

// Each frame from `start` on was judged by the present range, loop and latency, and is wanted if
// it's recordable and Record is on.
pub spec fn Timeline.is_judged_since(self, start: Int) -> Bool {
  0 <= start and every frame in start..@now() {
    @history[frame].is_recordable == is_recordable(@history[frame].position, @punch)
      and @history[frame].passage == (@punch else @playhead.loop_span)
      and @history[frame].latency == @latency()
      and @history[frame].is_wanted == (@is_recording and @history[frame].is_recordable)
  }
}

// The first pass is still first in `later`, and has only grown if it ended at the present. If there
// was none, a first pass in `later` is a new one.
pub spec fn Timeline.leads_to(self, later: Timeline) -> Bool {
  pass = @first()
    else return if later.first() is some(fresh) { fresh.start >= @now() } else { true }
  later.first() is some(grown)
    and grown.start == pass.start
    and grown.position == pass.position
    and grown.latency == pass.latency
    and if @is_first_over() {
      later.is_first_over() and grown == pass
    } else {
      pass.end <= grown.end
    }
}

// Plays up to `frames` frames, as far as the end of the loop or an edge of the punch range.
fn Timeline.play_in_order(edit self, frames: Size) {
  require frames > 0, @now() + frames <= max_session_samples
  proved require @is_playing
  claim old @now() < @now() <= old @now() + frames and extends(@history, old @history)
  claim follows(@history, old @now(), old @playhead.position, @playhead)
  claim @is_judged_since(old @now()) and @latency() == old @latency()

  first = @playhead.position
  is_in_range = @punch?.has(first) else true

  // A pass only ends once a frame is played out of order or out of range. So a jump that goes
  // nowhere cuts nothing, and nor does a change of range that leaves no frame out.
  if not is_in_range or first != @current.position + (@current.end - @current.start) {
    if @current.start < @current.end {
      if @is_recording { @recorded.push_back(@current) } else { @recent.push_back(@current) }
    }

    @current = Pass {
      start: @current.end,
      end: @current.end,
      position: first,
      latency: @current.latency,
    }
  }

  played = @playhead.advance(@punch?.frames_until_edge(first, frames) else frames)
  @current.end += played
  @current.passage = @punch else @playhead.loop_span
  if not is_in_range { @current = @current.since(@current.end) }
  spec added = range_list(first, first + played).map(position => Frame {
    position,
    is_recordable: is_in_range,
    passage: @current.passage,
    latency: @current.latency,
    is_wanted: @is_recording and is_in_range,
  })

  @history = proof_only(@history + added)
  @recent_start = proof_only(if @is_recording { @current.start } else { @recent_start })
}

fn Timeline.forget_out_of_reach(edit self) {
  proved require not @is_recording
  claim @recent_start >= @now() - @reach_back and @latency() == old @latency()

  start = @now() - @reach_back
  while @recent.first() is some(pass) and pass.end <= start {
    @recent.pop_front()
    @recent_start = proof_only(pass.end)
  }

  if @recent.first() is some(pass) { @recent.set(0, pass.since(start)) }
  @current = @current.since(start)
  @recent_start = proof_only(max(@recent_start, start))
}

// Returns the oldest recorded pass that hasn't been removed, even if it's still growing.
pub fn Timeline.first(self) -> Pass? {
  claim if result is some(pass) { is_placed(pass, @history) and has_passage(pass, @history) }
  claim if result is some(pass) { has_latency(@history, pass.start, pass.end, pass.latency) }

  // It starts at the first wanted frame that's left, and has no other kind.
  claim if result is some(pass) {
    pass.start < pass.end
      and none_wanted(@history, @removed_until, pass.start)
      and all_wanted(@history, pass.start, pass.end)
  } else {
    none_wanted(@history, @removed_until, @now())
  }

  // It has no break inside it, and it's over exactly when there's one at its end.
  claim if result is some(pass) {
    @is_first_over() == @breaks_at(pass.end)
      and every frame in pass.start + 1..pass.end { not @breaks_at(frame) }
  }

  if @recorded.first() is some(pass) { return pass }
  if @is_recording and @current.start < @current.end { @current } else { none }
}

// Says whether a pass that began now, with this latency, would start in the input before the last
// one in the queue has ended.
pub fn Timeline.would_overlap(self, latency: Latency) -> Bool {
  @recorded.last() is some(pass) and @now() + latency < pass.input_end()
}

pub fn Timeline.is_first_over(self) -> Bool { not @recorded.is_empty() }

pub fn Timeline.remove_first(edit self) {
  require @is_first_over()

  @removed_until = proof_only(@recorded[0].end)
  @recorded.pop_front()
}
