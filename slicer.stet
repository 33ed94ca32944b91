// Cuts a studio's continuous input into takes that sit correctly on the song's timeline.
//
// The recorder pushes one frame of input for each frame that its device plays, even while the song
// is stopped, and reports each event between two pushes. After a push, it reads until it's given
// `nothing`. A frame is one sample for each channel, and all times and lengths count frames.

// A panic would end the recorder, and the take with it.
must only panic explicitly

part read_rules, proofs/slicer

import ./history { Frame, all_wanted, extends, follows, has_latency, none_wanted, reaches_back }
import ./limits { Latency, max_channels, max_session_samples, max_setting_frames }
import ./playhead { Playhead, Position, Span }
import ./tape { Tape }
import ./timeline { Pass, Timeline }

pub data Settings {
  // How many interleaved samples make a frame.
  channels: Int,

  // The round trip: what's played along with output frame n arrives in input frame n + latency.
  // It holds until `set_latency` is called. The other settings are fixed for a slicer's life.
  latency: Int,

  // The extra audio that a take has at each end, for fades.
  margin: Int,

  // How late Record may be: it acts as if it had been pressed this much earlier.
  reach_back: Int,

  // A pass is silent if no sample outside its margins is further from 0 than this. 0.001 is -60
  // dBFS, and 0 skips only digital silence.
  silence_level: F32,

  // The most that may be pushed before `read` has to give `nothing` again. It's at least the
  // largest block that the device delivers.
  max_backlog: Int,
}

// The settings that a slicer keeps. The latency can change, so only the timeline has that.
data FixedSettings {
  channels: Int,
  margin: Int,
  reach_back: Int,
  silence_level: F32,
  max_backlog: Int,
}

// Why a call was refused. A call that's refused changes nothing.
pub type Problem =
  | bad_settings
  | bad_position
  | empty_loop
  | partial_frame
  | backlog_full
  | finished
  | no_room
  | empty_range
  | busy

// A pass whose audio is about to be read. Its first `lead_in` frames come before `position`.
pub data Start { position: Int, lead_in: Size }

// Whether a take holds every position of its passage, not counting its margins. The passage is the
// punch range that was set when the last frame of its pass was played, or else the loop of that
// time. A take is `free` if there was neither.
pub type Coverage = free | partial | whole

// A pass that's worth keeping. Its audio is `lead_in + frames + lead_out` frames long.
pub data Take {
  // Where in the song the first frame after the lead-in belongs.
  position: Int,

  // The length without the margins, which is never 0.
  frames: Size,

  // The margins. One is only shorter than `Settings.margin` where the input began or finished.
  lead_in: Size,
  lead_out: Size,

  // How many frames had been pushed before the first frame after the lead-in.
  input_frame: Size,

  // Whether it has all of the punch range or the loop. A partial take is kept like any other.
  coverage: Coverage,
}

// Passes come one at a time and in order, each as `begin`, some `audio`, and then `keep` or `skip`.
// `audio` says how many frames were put in the caller's buffer. `skip` says that the pass was
// silent, and its audio can be deleted.
pub type Output = nothing | begin(Start) | audio(Size) | keep(Take) | skip

pub type Slicer {
  settings: FixedSettings,
  timeline: Timeline,
  tape: Tape,

  // The next input frame to hand out, once the timeline's first pass has begun.
  cursor: Size? = none,

  // Whether what's been handed out of that pass had any sound outside its margins.
  has_sound: Bool = false,

  // The frames that were pushed since `read` last gave `nothing`.
  backlog: Size = 0,
  is_finished: Bool = false,

  // The audio that was handed out since the last `begin`, as the recorder's file has it.
  file: ProofOnly<List<F32>> = proof_only([]),

  // What the last `begin` said, until that pass has its verdict.
  begun: ProofOnly<Start?> = proof_only(none),
}
  claim @settings.is_valid() and @timeline.reach_back == @settings.reach_back
  claim @backlog <= @settings.max_backlog

  // The tape and the timeline keep in step, and the tape still has all that's to be handed out.
  claim @tape.written == @now() * @settings.channels
  claim @tape.capacity() == (@settings.look_behind() + @settings.max_backlog) * @settings.channels
  claim @can_read_all_since(@now() - @backlog - @settings.look_behind())

  claim if @cursor is some(cursor) {
    @timeline.first() is some(pass)
      and pass.input_start() < @now()
      and @has_handed_out(take_so_far(pass, @now(), @settings), cursor)
  }

  claim (@begun is none) == (@cursor is none)

  claim if @is_finished { @timeline.playing_since == @now() }

  // However the latency changes, no two recorded frames get the same frame of input, or swap order.
  claim every later in 0..@now() { @arrive_before(later, @timeline.arrival(later)) }

  // That will hold of the next frame too, and what has had its verdict is all in.
  claim if not @is_finished { @arrive_before(@now(), @now() + @timeline.latency()) }
  claim if not @is_finished { @arrive_before(@timeline.removed_until, @now()) }

  // Each part of the history is only changed by the calls whose claims say how.
  claim every pub method { identical(@settings, old @settings) }

  claim every pub method except [push] { identical(@tape.input, old @tape.input) }
  claim every pub method except [push, record] { @timeline.history == old @timeline.history }

  claim every pub method except [stop_recording, stop, finish] {
    identical(@timeline.endings, old @timeline.endings)
  }

  claim every pub method except [read] {
    identical(@file, old @file)
      and @begun == old @begun
      and @timeline.removed_until == old @timeline.removed_until
  }

  claim every pub method except [push] { @backlog <= old @backlog }
  claim every pub method except [finish] { @is_finished == old @is_finished }

  claim every pub method except [push, stop, finish] {
    @timeline.playing_since == old @timeline.playing_since
  }

  // So is each part of the transport.
  claim every pub method except [play, stop, finish] {
    @timeline.is_playing == old @timeline.is_playing
  }

  claim every pub method except [record, stop_recording, stop, finish] {
    @timeline.is_recording == old @timeline.is_recording
  }

  claim every pub method except [jump, push] { @position() == (old self).position() }

  claim every pub method except [set_loop, clear_loop] {
    @timeline.playhead.loop_span == old @timeline.playhead.loop_span
  }

  claim every pub method except [set_punch, clear_punch] { @timeline.punch == old @timeline.punch }

  claim every pub method except [set_latency] { @timeline.latency() == (old @timeline).latency() }

// Each wanted frame before `end` arrives before that frame of the input.
spec fn Slicer.arrive_before(self, end: Int, input_frame: Int) -> Bool {
  every frame in 0..end {
    if @timeline.history[frame].is_wanted { @timeline.arrival(frame) < input_frame }
  }
}

// Returns the samples that were pushed for the input frames from `start` up to `end`.
spec fn Slicer.input(self, start: Int, end: Int) -> [F32] {
  @tape.input[start * @settings.channels..end * @settings.channels]
}

pub spec fn Slicer.samples_pushed(self) -> Int { @tape.input.size }

spec fn is_silence(samples: [F32], level: F32) -> Bool {
  every sample in samples { -level <= sample <= level }
}

// The recording is off, and if it was on `before`, it ended at the present.
spec fn Slicer.has_ended_recording(self, before: Timeline) -> Bool {
  not @timeline.is_recording and every frame: Int {
    @timeline.endings.has(frame)
      == (before.endings.has(frame) or (before.is_recording and frame == @now()))
  }
}

spec fn is_position(position: Int) -> Bool { -(1 << 60) <= position <= 1 << 60 }

// Says whether `cut` is the take of the timeline's first pass, as far as it has arrived.
fn Slicer.is_cutting(self, cut: Take) -> Bool {
  @timeline.first() is some(pass)
    and pass.input_start() < @now()
    and cut == take_so_far(pass, @now(), @settings)
}

// Returns how many frames have been pushed.
fn Slicer.now(self) -> Size { @timeline.now() }

// Makes a slicer that's stopped at position 0, with no loop and no punch range.
export fn Slicer.new(settings: Settings) -> Slicer fails Problem {
  claim succeeds == settings.is_valid()

  claim if succeeds {
    result.settings.channels == settings.channels
      and result.timeline.latency() == settings.latency
      and result.settings.margin == settings.margin
      and result.settings.reach_back == settings.reach_back
      and identical(result.settings.silence_level, settings.silence_level)
      and result.settings.max_backlog == settings.max_backlog
  }

  claim if succeeds {
    result.now() == 0
      and not result.is_finished
      and result.backlog == 0
      and result.begun is none
      and result.timeline.playhead == Playhead { position: 0, loop_span: none }
      and result.timeline.punch is none
      and not result.timeline.is_playing
      and not result.timeline.is_recording
      and result.timeline.endings.is_empty()
  }

  if not settings.is_valid() { fail :bad_settings }

  fixed = settings.fixed()
  Slicer {
    settings: fixed,
    timeline: Timeline(settings.reach_back, settings.latency),
    tape: Tape((fixed.look_behind() + fixed.max_backlog) * fixed.channels),
  }
}

fn Settings.fixed(self) -> FixedSettings {
  FixedSettings {
    channels: @channels,
    margin: @margin,
    reach_back: @reach_back,
    silence_level: @silence_level,
    max_backlog: @max_backlog,
  }
}

fn Settings.is_valid(self) -> Bool { Latency.of(@latency) is not none and @fixed().is_valid() }

fn FixedSettings.is_valid(self) -> Bool {
  1 <= @channels <= max_channels
    and 0 <= @margin <= max_setting_frames
    and 0 <= @reach_back <= max_setting_frames
    and 0.0 <= @silence_level < F32.infinity()
    and 1 <= @max_backlog <= max_setting_frames
}

// Returns how much of the input may still be needed when all that's ready has been read. A pass's
// lead-in is read after the lead-out of the one before, which ends two margins later.
fn FixedSettings.look_behind(self) -> Size {
  require @is_valid()

  @reach_back + 2 * @margin
}

// Returns the song position of the next frame to be played.
export fn Slicer.position(self) -> Int {
  claim result == @timeline.playhead.position

  @timeline.playhead.position
}

// Plays the song from the present position.
export fn Slicer.play(edit self) {
  claim @timeline.is_playing

  @timeline.play()
}

// Stops the song and the recording. The last take is complete once another `latency + margin`
// frames have been pushed.
export fn Slicer.stop(edit self) {
  claim not @timeline.is_playing and @has_ended_recording(old @timeline)

  @timeline.stop()
}

// Moves to another position, whether or not the song is playing.
export fn Slicer.jump(edit self, position: Int) fails Problem {
  claim succeeds == is_position(position)
  claim if succeeds { @position() == position } else { identical(self, old self) }

  @timeline.jump(Position.of(position) else fail :bad_position)
}

// From now on, the frame at `start` follows the one before `end`.
export fn Slicer.set_loop(edit self, start: Int, end: Int) fails Problem {
  claim succeeds == (is_position(start) and is_position(end) and start < end)
  claim if fails { identical(self, old self) }

  claim if succeeds {
    @timeline.playhead.loop_span is some(looped) and looped.start == start and looped.end == end
  }

  @timeline.set_loop(checked_span(start, end, if_empty: :empty_loop))
}

export fn Slicer.clear_loop(edit self) {
  claim @timeline.playhead.loop_span is none

  @timeline.set_loop(none)
}

// From now on, a frame that's played can only be recorded if its position is from `start` up to
// `end`. This doesn't move the playhead, or turn Record on or off.
export fn Slicer.set_punch(edit self, start: Int, end: Int) fails Problem {
  claim succeeds == (is_position(start) and is_position(end) and start < end)
  claim if fails { identical(self, old self) }

  claim if succeeds {
    @timeline.punch is some(range) and range.start == start and range.end == end
  }

  @timeline.set_punch(checked_span(start, end, if_empty: :empty_range))
}

export fn Slicer.clear_punch(edit self) {
  claim @timeline.punch is none

  @timeline.set_punch(none)
}

// A bad position is refused as that, even if the span is also empty or backward.
fn checked_span(start: Int, end: Int, if_empty: Problem) -> Span fails Problem {
  span_start = Position.of(start) else fail :bad_position
  span_end = Position.of(end) else fail :bad_position
  if span_end <= span_start { fail if_empty }
  Span { start: span_start, end: span_end }
}

// From now on, what's played is placed by this latency. What was played before keeps its own. It's
// refused as `busy` while the song is playing, or if more than `latency` frames have yet to be
// pushed before the last pass is all in, since the next one could then have some of the same input.
export fn Slicer.set_latency(edit self, latency: Int) fails Problem {
  spec is_in_limits = 0 <= latency <= 1 << 31
  spec is_clear = old (@is_finished or @arrive_before(@now(), @now() + latency))

  claim succeeds == (is_in_limits and not old @timeline.is_playing and is_clear)
  claim if succeeds { @timeline.latency() == latency } else { identical(self, old self) }

  new_latency = Latency.of(latency) else fail :bad_settings
  if @timeline.is_playing { fail :busy }
  if not @is_finished and @timeline.would_overlap(new_latency) { fail :busy }
  @timeline.set_latency(new_latency)
}

// Starts recording, from `reach_back` frames ago. It doesn't reach to before Play, or into what's
// already recorded, and it leaves out what was played outside the punch range of its time. If the
// song is stopped, the first take begins at Play.
export fn Slicer.record(edit self) {
  spec start = old max(@timeline.playing_since, @now() - @settings.reach_back)

  claim terminates
  claim @timeline.is_recording
  claim reaches_back(@timeline.history, old @timeline.history, start)

  @timeline.record()
}

// Ends the recording, and lets the song play on.
export fn Slicer.stop_recording(edit self) {
  claim @has_ended_recording(old @timeline)

  @timeline.stop_recording()
}

// Says that there will be no more input, as when the device is closed or lost. It stops the song,
// and `read` then ends each pass with as much of it as arrived.
export fn Slicer.finish(edit self) {
  claim @is_finished and not @timeline.is_playing and @has_ended_recording(old @timeline)

  @timeline.stop()
  @is_finished = true
}

// Adds the next frames of input, and moves the song on by as many if it's playing.
export fn Slicer.push(edit self, samples: [F32]) fails Problem {
  spec before = old @timeline

  claim terminates
  claim succeeds
    == (not old @is_finished
      and samples.size % @settings.channels == 0
      and samples.size <= (@settings.max_backlog - old @backlog) * @settings.channels)

  claim if fails { identical(self, old self) }
  claim if succeeds { identical(@tape.input, old @tape.input + samples) }
  claim @backlog == old @backlog + @now() - before.now()

  // The past stays as it was, and the new frames follow the transport.
  claim extends(@timeline.history, before.history)
  claim @timeline.is_judged_since(before.now())

  // Nothing is wanted while the song is stopped, even if Record is waiting for Play.
  claim if not before.is_playing { none_wanted(@timeline.history, before.now(), @now()) }

  claim if before.is_playing {
    follows(@timeline.history, before.now(), before.playhead.position, @timeline.playhead)
      and @timeline.playing_since == before.playing_since
  } else {
    @position() == before.playhead.position
  }

  if @is_finished { fail :finished }
  if samples.size % @settings.channels != 0 { fail :partial_frame }

  frames = samples.size / @settings.channels
  if @backlog + frames > @settings.max_backlog { fail :backlog_full }

  if @tape.written + samples.size > max_session_samples {
    panic("the session has had over 2^56 samples")
  }

  @tape.write(samples)
  @timeline.advance(frames)
  @backlog += frames
}

// Returns the next thing for the recorder to do. Audio is put at the start of `buffer`, which has
// to have room for at least one frame.
export fn Slicer.read(edit self, edit buffer: [F32]) -> Output fails Problem {
  // read_rules.stet spells out each of the rules that these name.
  claim fails == (buffer.size < @settings.channels)
  claim if fails { identical(self, old self) }
  claim if succeeds { @is_in_turn(result, old self) }
  claim if succeeds { @has_filed(result, buffer, old self) }
  claim if succeeds { @loses_and_shares_nothing(result, old self) }
  claim if succeeds and result is not :nothing { @has_progressed(old self) }

  claim if succeeds and result is :keep(_) | :skip { @has_settled_one_pass(old self) }
  claim if succeeds and result is :skip { @has_settled_only_silence(old self) }

  claim if succeeds and result is :keep(cut) { @is_unaltered(cut) }
  claim if succeeds and result is :keep(cut) { @has_margins(cut) }
  claim if succeeds and result is :keep(cut) { @is_audible(cut) }
  claim if succeeds and result is :keep(cut) { @is_in_place(cut) }
  claim if succeeds and result is :keep(cut) { @is_in_range(cut) }
  claim if succeeds and result is :keep(cut) { @has_right_coverage(cut) }

  // So a whole take has a frame for each position of its passage, and a partial one doesn't.
  claim if succeeds and result is :keep(cut) and @last_settled().passage is some(passage) {
    (cut.coverage is :whole) == has_every_position(@played_for(cut), passage)
  } by {
    if succeeds and result is :keep(cut) and @last_settled().passage is some(passage) {
      ends_decide_coverage(@played_for(cut), cut.position, passage)
    }
  }

  claim if succeeds and result is :nothing and @has_run_out() { @has_settled_all_that_arrived() }
  claim if succeeds and result is :nothing { @is_on_time() }
  claim if succeeds and result is :nothing { @backlog == 0 }

  if buffer.size < @settings.channels { fail :no_room }

  pass = @timeline.first() else return @catch_up()
  if @now() <= pass.input_start() { return @catch_up() }

  cut = take_so_far(pass, @now(), @settings)
  cursor = @cursor else return @begin_pass(cut)
  if cursor < cut.audio_end() { return :audio(@copy_audio(cut, cursor, edit buffer)) }

  has_all_arrived = @is_finished or pass.input_end() + @settings.margin <= @now()
  if @timeline.is_first_over() and has_all_arrived { @end_pass(cut) } else { @catch_up() }
}

fn Slicer.catch_up(edit self) -> Output {
  proved require @can_read_all_since(@now() - @settings.look_behind())

  @backlog = 0
  :nothing
}

fn Slicer.begin_pass(edit self, cut: Take) -> Output {
  proved require @is_cutting(cut) and @cursor is none

  @cursor = cut.audio_start()
  @has_sound = false
  @file = proof_only([])
  start = Start { position: cut.position, lead_in: cut.lead_in }
  @begun = proof_only(start)
  :begin(start)
}

// Copies as much of the take as fits in the buffer, and returns how many frames that is.
fn Slicer.copy_audio(edit self, cut: Take, cursor: Size, edit buffer: [F32]) -> Size {
  require @is_cutting(cut), @cursor == cursor, cursor < cut.audio_end()
  require buffer.size >= @settings.channels

  channels = @settings.channels
  frames = min(cut.audio_end() - cursor, buffer.size / channels)
  @tape.read(cursor * channels, edit buffer[..frames * channels])
  @cursor = cursor + frames
  @file = proof_only(@file + buffer[..frames * channels])

  // The margins belong to the neighboring passes, so their sound doesn't count.
  level = @settings.silence_level
  first = max(cut.input_frame - cursor, 0)
  end = min(cut.input_frame + cut.frames - cursor, frames)
  if not @has_sound and first < end {
    spec heard = (cursor + first) * channels
    spec heard_end = (cursor + end) * channels
    prove identical(buffer[first * channels..end * channels], @tape.input[heard..heard_end])
    proof silence_splits(@tape.input, cut.input_frame * channels, heard, heard_end, level)
    @has_sound = not is_silent(buffer[first * channels..end * channels], level)
  }

  frames
}

fn Slicer.end_pass(edit self, cut: Take) -> Output {
  require @timeline.is_first_over()
  proved require @cursor is not none
  proved require @is_finished or (@timeline.first() is some(pass) and pass.input_end() <= @now())

  spec ended = @timeline.first()
  @timeline.remove_first()

  // The next pass arrives after this one, so the tape still has its lead-in.
  prove if ended is some(pass) and @timeline.first() is some(next) {
    @timeline.arrival(pass.end - 1) < @timeline.arrival(next.start)
      and pass.input_end() <= next.input_start()
  }

  @cursor = none
  @begun = proof_only(none)
  if @has_sound { :keep(cut) } else { :skip }
}

// A NaN isn't silence, so a pass is kept if there's any doubt about it.
fn is_silent(samples: [F32], level: F32) -> Bool {
  claim result == is_silence(samples, level)

  samples.all(sample => -level <= sample <= level)
}

// The input frames that a take's audio covers, with its margins.
fn Take.audio_start(self) -> Int { @input_frame - @lead_in }
fn Take.audio_end(self) -> Int { @input_frame + @frames + @lead_out }

// Returns as much of a pass's take as the first `now` frames of input hold.
fn take_so_far(pass: Pass, now: Size, settings: FixedSettings) -> Take {
  require settings.is_valid(), pass.input_start() < now

  start = pass.input_start()
  end = min(pass.input_end(), now)

  Take {
    position: pass.position,
    frames: end - start,
    lead_in: min(settings.margin, start),
    lead_out: min(settings.margin, now - end),
    input_frame: start,
    coverage: coverage_of(pass.passage, pass.position, pass.position + (end - start)),
  }
}

// Says how much of a passage there is in the positions from `start` up to `end`.
fn coverage_of(passage: Span?, start: Int, end: Int) -> Coverage {
  span = passage else return :free
  if start <= span.start and span.end <= end { :whole } else { :partial }
}
