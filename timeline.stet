// Turns the transport's events into a queue of recorded passes.
//
// Time here is the output's: frame n is the nth frame that the device played. Nothing in this
// module knows about audio. The latency never cuts a pass. It says where each one arrives in the
// input, which is how `would_overlap` tells whether a lower latency has to wait.

import ./playhead { Playhead, Position, Span, max_position, successor }

pub type Latency = Int where 0 <= it <= 1 << 31

// The frames from `start` up to `end` played consecutive positions of the song, from `position` on.
// `passage` is the punch range, or else the loop, that was set when the last of them was played.
// What was played along with them arrives in the input `latency` frames later.
pub data Pass { start: Size, end: Size, position: Int, latency: Latency, passage: Span? = none }
  where start <= end and -max_position <= position <= max_position + start

// The input frames that a pass's audio arrives in, without its margins.
pub fn Pass.input_start(self) -> Int { @start + @latency }
pub fn Pass.input_end(self) -> Int { @end + @latency }

// Returns the part of a pass that isn't before frame `start`.
fn Pass.since(self, start: Int) -> Pass {
  require start <= @end

  if start <= @start { return self }
  Pass { ..self, start, position: @position + (start - @start) }
}

// Each frame of the pass did play the position that the pass gives it.
pub spec fn is_placed(pass: Pass, song: [Int?]) -> Bool {
  pass.end <= song.size
    and every frame in pass.start..pass.end { song[frame] == pass.position + frame - pass.start }
}

// The pass has the passage of its last frame.
spec fn has_passage(pass: Pass, passages: [Span?]) -> Bool {
  pass.end <= passages.size and if pass.start < pass.end { pass.passage == passages[pass.end - 1] }
}

// Each frame from `start` up to `end` was played with this latency.
pub spec fn has_latency(latencies: [Latency], start: Int, end: Int, latency: Int) -> Bool {
  0 <= start <= end <= latencies.size and every frame in start..end { latencies[frame] == latency }
}

// The frame played a position of the song, and that's in the punch range if there is one.
pub spec fn is_recordable(played: Int?, punch: Span?) -> Bool {
  played is some(position) and if punch is some(range) { range.start <= position < range.end }
}

// Each frame from `start` up to `end` is marked with `value`.
pub spec fn all_are(marks: [Bool], start: Int, end: Int, value: Bool) -> Bool {
  0 <= start <= end <= marks.size and every frame in start..end { marks[frame] == value }
}

// Returns where the pass before number `index` ends, which for the first is `start`.
spec fn end_before(passes: [Pass], index: Int, start: Int) -> Int {
  if 0 < index <= passes.size { passes[index - 1].end } else { start }
}

pub type Timeline {
  // How many frames before its press a Record takes effect.
  pub readonly reach_back: Size,
  pub readonly playhead: Playhead = Playhead {},
  pub readonly is_playing: Bool = false,
  pub readonly is_recording: Bool = false,

  // If there's a punch range, the frames that are played outside it are in no pass.
  pub readonly punch: Span? = none,

  // Recorded passes that are over, oldest first.
  recorded: Deque<Pass> = Deque(),

  // Passes that are over and weren't recorded, but that a late Record could still reach.
  recent: Deque<Pass> = Deque(),

  // The pass that can still grow. It always ends at the present, and may be empty.
  current: Pass,

  // For each frame so far, the position that it played, or none if the song was stopped.
  pub readonly song: ProofOnly<List<Int?>> = proof_only([]),

  // For each frame so far, whether the song was playing, and in the punch range of that time if
  // any.
  pub readonly recordable: ProofOnly<List<Bool>> = proof_only([]),

  // For each frame so far, the punch range of that time, or else the loop.
  pub readonly passages: ProofOnly<List<Span?>> = proof_only([]),

  // For each frame so far, the latency of that time.
  pub readonly latencies: ProofOnly<List<Latency>> = proof_only([]),

  // For each frame so far, whether the musician wants it recorded. The events' claims define this.
  pub readonly wanted: ProofOnly<List<Bool>> = proof_only([]),

  // The frames at which a recording ended. The events' claims define this too.
  pub readonly endings: ProofOnly<SpecSet<Int>> = proof_only(SpecSet<Int>()),

  // The frame at which the song was last started, or the present if it's stopped.
  pub readonly playing_since: ProofOnly<Size> = proof_only(0),

  // The end of the last pass that was removed.
  pub readonly removed_until: ProofOnly<Size> = proof_only(0),

  // The frame from which `recent` and `current` hold all that's recordable.
  recent_start: ProofOnly<Size> = proof_only(0),
}
  claim @song.size == @current.end and @wanted.size == @current.end
  claim @recordable.size == @current.end and @passages.size == @current.end
  claim -max_position <= @playhead.position <= max_position + @current.end
  claim every pass in @recorded { is_placed(pass, @song) }
  claim every pass in @recent { is_placed(pass, @song) }
  claim is_placed(@current, @song)
  claim every pass in @recorded { has_passage(pass, @passages) }
  claim every pass in @recent { has_passage(pass, @passages) }
  claim has_passage(@current, @passages)

  // A pass has the latency of each of its frames, and that hasn't changed since Play.
  claim @latencies.size == @current.end
  claim every pass in @recorded { has_latency(@latencies, pass.start, pass.end, pass.latency) }
  claim every pass in @recent { pass.latency == @current.latency }
  claim has_latency(@latencies, @playing_since, @current.end, @current.latency)

  // Nothing that was played outside the range is ever wanted.
  claim every frame in 0..@current.end {
    if @wanted[frame] { @recordable[frame] }
  }

  // The recorded passes are in order, and hold exactly the wanted frames that are left.
  claim every index, pass in @recorded {
    pass.start < pass.end <= @recent_start
      and all_are(@wanted, end_before(@recorded.items(), index, @removed_until), pass.start, false)
      and all_are(@wanted, pass.start, pass.end, true)
  }

  claim all_are(
    @wanted,
    end_before(@recorded.items(), @recorded.size, @removed_until),
    @recent_start,
    false,
  )

  claim all_are(@wanted, @recent_start, @current.end, @is_recording)

  // The recent passes lead up to the current one, and only leave out what was out of range.
  claim every index, pass in @recent {
    @recent_start <= pass.start < pass.end <= @current.start
      and all_are(@recordable, end_before(@recent.items(), index, @recent_start), pass.start, false)
      and all_are(@recordable, pass.start, pass.end, true)
  }

  claim all_are(
    @recordable,
    end_before(@recent.items(), @recent.size, @recent_start),
    @current.start,
    false,
  )

  claim all_are(@recordable, @current.start, @current.end, true)
  claim if @is_recording { @recent.is_empty() and @recent_start == @current.start }

  // A pass runs as far as the next break, and no further.
  claim every pass in @recorded { @breaks_at(pass.end) }
  claim every pass in @recent { @breaks_at(pass.end) }
  claim every frame: Int {
    if @endings.has(frame) { frame <= @recent_start }
  }

  claim every pass in @recorded {
    every frame in pass.start + 1..pass.end { not @endings.has(frame) }
  }

  // They hold all that a late Record could add.
  claim @playing_since <= @recent_start
  claim if not @is_playing { @playing_since == @current.end }

  claim every frame in max(@playing_since, @current.end - @reach_back)..@recent_start {
    @wanted[frame] == @recordable[frame]
  }

// No pass runs on into this frame, since a recording ended there, or the song went somewhere else
// or was out of range.
pub spec fn Timeline.breaks_at(self, frame: Int) -> Bool {
  @endings.has(frame)
    or (0 < frame < @song.size
      and @song[frame - 1] is some(position)
      and @song[frame] is some(next)
      and (next != position + 1 or not @recordable[frame]))
}

// Returns the input frame that has what was played along with this frame.
pub spec fn Timeline.arrival(self, frame: Int) -> Int { frame + @latencies[frame] }

pub fn Timeline.new(reach_back: Size, latency: Latency) -> Timeline {
  claim result.now() == 0 and result.reach_back == reach_back
  claim not result.is_playing and not result.is_recording

  Timeline { reach_back, current: Pass { start: 0, end: 0, position: 0, latency } }
}

// Returns how many frames have gone by, whether or not the song was playing.
pub fn Timeline.now(self) -> Size { @current.end }

// Returns the latency of what's played next.
pub fn Timeline.latency(self) -> Latency { @current.latency }

pub fn Timeline.play(edit self) { @is_playing = true }

pub fn Timeline.stop(edit self) {
  claim not @is_playing and not @is_recording and @playhead == old @playhead
  claim @wanted == old @wanted and @song == old @song

  @stop_recording()
  @is_playing = false

  // A Record that comes after Stop is meant for what's played next.
  @recent.clear()
  @current = @current.since(@current.end)
  @recent_start = proof_only(@current.end)
  @playing_since = proof_only(@current.end)
}

pub fn Timeline.jump(edit self, position: Position) { @playhead.position = position }

pub fn Timeline.set_loop(edit self, region: Span?) { @playhead.region = region }

pub fn Timeline.set_punch(edit self, range: Span?) { @punch = range }

// The song has to be stopped, so no pass has two latencies, and Record can't reach an earlier one.
pub fn Timeline.set_latency(edit self, latency: Latency) {
  require not @is_playing

  @current.latency = latency
}

pub fn Timeline.record(edit self) {
  claim @is_recording and @song == old @song

  // It adds the last `reach_back` frames, apart from any before Play or out of range.
  spec start = old max(@playing_since, @now() - @reach_back)

  claim every frame in 0..@now() {
    @wanted[frame] == (old @wanted[frame] or (frame >= start and @recordable[frame]))
  }

  if @is_recording { return }

  @forget_out_of_reach()
  move_all(edit @recent, edit @recorded)
  @is_recording = true
  @wanted = proof_only(@wanted[..@recent_start] + @recordable[@recent_start..])
  @recent_start = proof_only(@current.start)
}

fn move_all(edit source: Deque<Pass>, edit target: Deque<Pass>) {
  claim source.is_empty() and target.items() == (old target).items() + (old source).items()

  while source.pop_front() is some(pass) {
    // A pass is always in one queue or the other, and their order stays the same.
    invariant target.items() + source.items() == (old target).items() + (old source).items()

    target.push_back(pass)
  }
}

spec fn repeated<T: Exact>(mark: T, count: Int) -> [T] { range_list(0, count).map(_ => mark) }

pub fn Timeline.stop_recording(edit self) {
  claim not @is_recording and @wanted == old @wanted and @song == old @song

  if not @is_recording { return }

  if @current.start < @current.end { @recorded.push_back(@current) }
  @current = @current.since(@current.end)
  @is_recording = false
  @recent_start = proof_only(@current.end)
  @endings = proof_only(@endings.with_key(@current.end))
}

pub fn Timeline.advance(edit self, frames: Size) {
  require @now() + frames <= 1 << 56
  claim @now() == old @now() + frames and old @song == @song[..old @now()]
  claim @is_playing == old @is_playing and @playhead.region == old @playhead.region

  claim old @wanted == @wanted[..old @now()] and @is_recording == old @is_recording
  claim old @recordable == @recordable[..old @now()] and old @passages == @passages[..old @now()]
  claim old @latencies == @latencies[..old @now()] and @latency() == old @latency()
  claim @punch == old @punch and @is_judged_since(old @now())

  claim (old self).leads_to(self)

  // The song goes on from the playhead, one position for each frame, and around the loop.
  claim if @is_playing {
    follows(@song, old @now(), old @playhead.position, @playhead)
  } else {
    @playhead == old @playhead and every frame in old @now()..@now() { @song[frame] is none }
  }

  end = @now() + frames
  if not @is_playing {
    @current = Pass { start: end, end, position: @playhead.position, latency: @latency() }
    @song = proof_only(@song + range_list(0, frames).map(_ => none))
    @recordable = proof_only(@recordable + repeated(false, frames))
    @passages = proof_only(@passages + repeated(@punch else @playhead.region, frames))
    @latencies = proof_only(@latencies + repeated(@current.latency, frames))
    @wanted = proof_only(@wanted + repeated(false, frames))
    @recent_start = proof_only(end)
    @playing_since = proof_only(end)
    return
  }

  while @now() < end {
    // The claims above hold for the frames that have been played so far.
    invariant old @now() <= @now() <= end and old @song == @song[..old @now()]
    invariant @is_playing and @playhead.region == old @playhead.region
    invariant follows(@song, old @now(), old @playhead.position, @playhead)
    invariant old @wanted == @wanted[..old @now()] and @is_recording == old @is_recording
    invariant old @recordable == @recordable[..old @now()]
    invariant old @passages == @passages[..old @now()]
    invariant old @latencies == @latencies[..old @now()] and @latency() == old @latency()
    invariant @punch == old @punch and @is_judged_since(old @now())
    invariant (old self).leads_to(self)
    decreases end - @now()

    @play_in_order(end - @now())
  }

  if not @is_recording { @forget_out_of_reach() }
}

// Each frame from `start` on was judged by the present range, loop and latency, and is wanted if
// it's recordable and Record is on.
pub spec fn Timeline.is_judged_since(self, start: Int) -> Bool {
  0 <= start and every frame in start..@now() {
    @recordable[frame] == is_recordable(@song[frame], @punch)
      and @passages[frame] == (@punch else @playhead.region)
      and @latencies[frame] == @latency()
      and @wanted[frame] == (@is_recording and @recordable[frame])
  }
}

// The first pass is still first in `later`, and has only grown if it ended at the present. If there
// was none, a first pass in `later` is a new one.
pub spec fn Timeline.leads_to(self, later: Timeline) -> Bool {
  pass = @first()
    else return if later.first() is some(fresh) { fresh.start >= @now() } else { true }
  later.first() is some(grown)
    and grown.start == pass.start
    and grown.position == pass.position
    and grown.latency == pass.latency
    and if @is_first_over() {
      later.is_first_over() and grown == pass
    } else {
      pass.end <= grown.end
    }
}

// From frame `start` on, the song began at `position` and went in order to where the playhead is.
pub spec fn follows(song: [Int?], start: Size, position: Int, playhead: Playhead) -> Bool {
  position_at(song, start, playhead) == position and every frame in start..song.size {
    song[frame] is some(played)
      and position_at(song, frame + 1, playhead) == successor(played, playhead.region)
  }
}

spec fn position_at(song: [Int?], frame: Int, playhead: Playhead) -> Int? {
  if 0 <= frame < song.size { song[frame] } else { playhead.position }
}

// Plays up to `frames` frames, as far as the end of the loop or an edge of the punch range.
fn Timeline.play_in_order(edit self, frames: Size) {
  require frames > 0, @now() + frames <= 1 << 56
  proved require @is_playing
  claim old @now() < @now() <= old @now() + frames and old @song == @song[..old @now()]
  claim follows(@song, old @now(), old @playhead.position, @playhead)
  claim @is_judged_since(old @now()) and @latency() == old @latency()

  first = @playhead.position
  is_in_range = @punch?.has(first) else true

  // A pass only ends once a frame is played out of order or out of range. So a jump that goes
  // nowhere cuts nothing, and nor does a change of range that leaves no frame out.
  if not is_in_range or first != @current.position + (@current.end - @current.start) {
    if @current.start < @current.end {
      if @is_recording { @recorded.push_back(@current) } else { @recent.push_back(@current) }
    }

    @current = Pass {
      start: @current.end,
      end: @current.end,
      position: first,
      latency: @current.latency,
    }
  }

  played = @playhead.advance(@punch?.frames_until_edge(first, frames) else frames)
  @current.end += played
  @current.passage = @punch else @playhead.region
  if not is_in_range { @current = @current.since(@current.end) }
  @song = proof_only(@song + range_list(first, first + played).map(position => some(position)))
  @recordable = proof_only(@recordable + repeated(is_in_range, played))
  @passages = proof_only(@passages + repeated(@current.passage, played))
  @latencies = proof_only(@latencies + repeated(@current.latency, played))
  @wanted = proof_only(@wanted + repeated(@is_recording and is_in_range, played))
  @recent_start = proof_only(if @is_recording { @current.start } else { @recent_start })
}

fn Timeline.forget_out_of_reach(edit self) {
  proved require not @is_recording
  claim @recent_start >= @now() - @reach_back and @latency() == old @latency()

  start = @now() - @reach_back
  while @recent.first() is some(pass) and pass.end <= start {
    @recent.pop_front()
    @recent_start = proof_only(pass.end)
  }

  if @recent.first() is some(pass) { @recent.set(0, pass.since(start)) }
  @current = @current.since(start)
  @recent_start = proof_only(max(@recent_start, start))
}

// Returns the oldest recorded pass that hasn't been removed, even if it's still growing.
pub fn Timeline.first(self) -> Pass? {
  claim if result is some(pass) { is_placed(pass, @song) and has_passage(pass, @passages) }
  claim if result is some(pass) { has_latency(@latencies, pass.start, pass.end, pass.latency) }

  // It starts at the first wanted frame that's left, and has no other kind.
  claim if result is some(pass) {
    pass.start < pass.end
      and all_are(@wanted, @removed_until, pass.start, false)
      and all_are(@wanted, pass.start, pass.end, true)
  } else {
    all_are(@wanted, @removed_until, @now(), false)
  }

  // It has no break inside it, and it's over exactly when there's one at its end.
  claim if result is some(pass) {
    @is_first_over() == @breaks_at(pass.end)
      and every frame in pass.start + 1..pass.end { not @breaks_at(frame) }
  }

  if @recorded.first() is some(pass) { return pass }
  if @is_recording and @current.start < @current.end { @current } else { none }
}

// Says whether a pass that began now, with this latency, would start in the input before the last
// one in the queue has ended.
pub fn Timeline.would_overlap(self, latency: Latency) -> Bool {
  @recorded.last() is some(pass) and @now() + latency < pass.input_end()
}

pub fn Timeline.is_first_over(self) -> Bool { not @recorded.is_empty() }

pub fn Timeline.remove_first(edit self) {
  require @is_first_over()

  @removed_until = proof_only(@recorded[0].end)
  @recorded.pop_front()
}
