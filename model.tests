// Compares the slicer with a slow model that remembers the whole session, one frame at a time.

import random
import ./recorder { Recorder, Saved }
import ./slicer { Coverage, Settings, Take }

type Few = Int where 0 <= it <= 9
type Channels = Int where 1 <= it <= 3
type Place = Int where -3 <= it <= 8

type Step =
  | perform(Few)
  | rest(Few)
  | click(Few)
  | play
  | stop
  | jump(Place)
  | set_loop(Place, Few)
  | clear_loop
  | set_punch(Place, Few)
  | clear_punch
  | set_latency(Few)
  | record
  | stop_recording
  | read(Few, Few)
  | drain

data Setup {
  channels: Channels,
  latency: Few,
  margin: Few,
  reach_back: Few,
  spare_backlog: Few,
  is_running_at_first: Bool,
  run_out: Few,
}

// One frame of output. `recording` counts the presses of Record, and is none if Record was off.
// `latency`, `range` and `loop_span` are the latency, punch range and loop of when it was played.
data Played {
  position: Int?,
  run: Int,
  latency: Int,
  recording: Int? = none,
  range: (Int, Int)? = none,
  loop_span: (Int, Int)? = none,
}

fn Played.is_recorded(self) -> Bool {
  position = @position else return false
  if @range is some((start, end)) and not (start <= position < end) { return false }
  @recording is not none
}

// Says whether this frame is in the same pass as the one before it.
fn Played.continues(self, before: Played) -> Bool {
  @is_recorded()
    and before.is_recorded()
    and @recording == before.recording
    and @position == before.position.map(position => position + 1)
}

data Model {
  settings: Settings,
  latency: Int,
  input: List<F32> = [],
  frames: List<Played> = [],
  position: Int = 0,
  loop_span: (Int, Int)? = none,
  range: (Int, Int)? = none,
  is_playing: Bool = false,
  stops: Int = 0,
  presses: Int = 0,
  recording: Int? = none,
}

fn Model.push(edit self, samples: [F32]) {
  @input.extend(samples)
  for _ in 0..samples.size / @settings.channels {
    if not @is_playing {
      @frames.push(Played { position: none, run: @stops, latency: @latency })
      continue
    }

    @frames.push(Played {
      position: @position,
      run: @stops,
      latency: @latency,
      recording: @recording,
      range: @range,
      loop_span: @loop_span,
    })

    @position += 1
    if @loop_span is some((start, end)) and @position == end { @position = start }
  }
}

fn Model.record(edit self) {
  if @recording is not none { return }
  @presses += 1
  @recording = @presses
  for at in max(0, @frames.size - @settings.reach_back)..@frames.size {
    edit frame = @frames[at]
    if frame.position is not none and frame.run == @stops and frame.recording is none {
      frame.recording = @presses
    }
  }
}

fn Model.stop(edit self) {
  @is_playing = false
  @recording = none
  @stops += 1
}

// Returns false if the slicer is busy: the song is playing, or the next frame wouldn't be heard
// after all that have been recorded.
fn Model.set_latency(edit self, latency: Int) -> Bool {
  if @is_playing { return false }
  for played, frame in @frames {
    if frame.is_recorded() and played + frame.latency >= @frames.size + latency { return false }
  }

  @latency = latency
  true
}

// Returns every pass, silent or not.
fn Model.passes(self) -> List<Take> {
  var passes = List<Take>()
  for played, frame in @frames {
    heard = played + frame.latency
    if not frame.is_recorded() or heard >= @frames.size { continue }

    position = frame.position else panic("only what's played is recorded")
    lead_out = min(@settings.margin, @frames.size - heard - 1)
    if @frames.get(played - 1) is some(before) and frame.continues(before) {
      edit pass = passes[passes.size - 1]
      pass.frames += 1
      pass.lead_out = lead_out
      pass.coverage = @coverage(played + 1 - pass.frames, pass.frames)
    } else {
      lead_in = min(@settings.margin, heard)
      passes.push(Take {
        position,
        frames: 1,
        lead_in,
        lead_out,
        input_frame: heard,
        coverage: @coverage(played, 1),
      })
    }
  }

  passes
}

// Finds the last frame of the pass that starts at `first`, which may not have arrived, and then
// looks in the take's `frames` frames for each position of that frame's passage.
fn Model.coverage(self, first: Int, frames: Int) -> Coverage {
  var last = first
  while @frames.get(last + 1) is some(next) and next.continues(@frames[last]) { last += 1 }

  (start, end) = @frames[last].range else @frames[last].loop_span else return :free
  for position in start..end {
    if not @frames[first..first + frames].any(frame => frame.position == position) {
      return :partial
    }
  }

  :whole
}

// Returns how many passes should have their verdict after a drain: those that are known to be over,
// and have arrived with all of their lead-out.
fn Model.verdicts_due(self) -> Int {
  var due = 0
  for at, frame in @frames {
    if not frame.is_recorded() or at + frame.latency + @settings.margin >= @frames.size { continue }

    may_go_on = match @frames.get(at + 1) {
      some(next) => next.continues(frame)
      none => frame.recording == @recording
    }

    if not may_go_on { due += 1 }
  }

  due
}

fn Model.audio(self, start: Int, end: Int) -> [F32] {
  @input[start * @settings.channels..end * @settings.channels]
}

fn Model.takes(self) -> List<Saved> {
  @passes().filter_map(cut => {
    end = cut.input_frame + cut.frames
    loud = @audio(cut.input_frame, end).count(sample => sample.abs() > @settings.silence_level)
    if loud == 0 { return none }
    Saved { cut, samples: @audio(cut.input_frame - cut.lead_in, end + cut.lead_out) }
  })
}

// Every sample is different, so one that's out of place shows. Only the first `loud` aren't silent.
fn push_both(edit recorder: Recorder, edit model: Model, frames: Int, loud: Int) {
  channels = model.settings.channels
  samples = List.filled_by(frames * channels, i => {
    number = F32(model.input.size + i + 1)
    if i < loud { -number } else { 0.25 / number }
  })

  // It reads as late as it's allowed to, which is when the most audio has to be remembered.
  for block in samples.chunks(model.settings.max_backlog * channels) {
    recorder.push(block) catch :backlog_full {
      recorder.drain()
      recorder.push(block)
    }
  }

  model.push(samples)
}

fn apply(edit recorder: Recorder, edit model: Model, step: Step) {
  match step {
    :perform(frames) => push_both(edit recorder, edit model, frames, loud: 99)
    :rest(frames) => push_both(edit recorder, edit model, frames, loud: 0)
    :click(frames) => push_both(edit recorder, edit model, frames, loud: 1)
    :play => {
      recorder.slicer.play()
      model.is_playing = true
    }
    :stop => {
      recorder.slicer.stop()
      model.stop()
    }
    :jump(position) => {
      recorder.slicer.jump(position)
      model.position = position
    }
    :set_loop(start, length) => {
      recorder.slicer.set_loop(start, start + length + 1)
      model.loop_span = (start, start + length + 1)
    }
    :clear_loop => {
      recorder.slicer.clear_loop()
      model.loop_span = none
    }
    :set_punch(start, length) => {
      recorder.slicer.set_punch(start, start + length + 1)
      model.range = (start, start + length + 1)
    }
    :clear_punch => {
      recorder.slicer.clear_punch()
      model.range = none
    }
    :set_latency(latency) => {
      if model.set_latency(latency) {
        recorder.slicer.set_latency(latency)
      } else {
        expect recorder.slicer.set_latency(latency) fails :busy
      }
    }
    :record => {
      recorder.slicer.record()
      model.record()
    }
    :stop_recording => {
      recorder.slicer.stop_recording()
      model.recording = none
    }
    :read(times, spare) => {
      for _ in 0..times { _ = recorder.read_once(model.settings.channels + spare) }
    }
    :drain => {
      recorder.drain()
      expect recorder.saved.size + recorder.skipped == model.verdicts_due()
    }
  }
}

// Returns how many takes the session made.
fn compare(setup: Setup, steps: [Step]) -> Int {
  settings = Settings {
    channels: setup.channels,
    latency: setup.latency,
    margin: setup.margin,
    reach_back: setup.reach_back,
    silence_level: 0.5,
    max_backlog: setup.spare_backlog + 1,
  }

  var recorder = Recorder(settings), model = Model { settings, latency: settings.latency }
  opening: List<Step> = if setup.is_running_at_first { [:play, :record] } else { [] }
  for step in opening + steps + [Step.perform(setup.run_out), :drain] {
    apply(edit recorder, edit model, step)
    expect recorder.slicer.position() == model.position
  }

  recorder.slicer.finish()
  recorder.drain()
  expect recorder.saved == model.takes() and recorder.start is none
  expect recorder.saved.size + recorder.skipped == model.passes().size

  // Whatever the model says, no two takes share any input outside their margins.
  var used_until = 0
  for saved in recorder.saved {
    expect used_until <= saved.cut.input_frame
    used_until = saved.cut.input_frame + saved.cut.frames
  }

  recorder.saved.size
}

test "any session gives the model's takes" (setup: Setup, steps: List<Step>) {
  _ = compare(setup, steps)
}

test "long, busy sessions give the model's takes" {
  expect compare_long_sessions(150, :busy) > 2000
}

test "long sessions with punching give the model's takes" {
  expect compare_long_sessions(400, :punching) > 4000
}

test "long sessions with changes of latency give the model's takes" {
  expect compare_long_sessions(400, :changing_latency) > 4000
}

// Generated lists are short and often stopped, so these sessions are long and mostly playing.
type LongSession = busy | punching | changing_latency

// Returns how many takes the sessions made in all.
fn compare_long_sessions(count: Int, kind: LongSession) -> Int {
  var takes = 0
  for seed in 0..count {
    var rng = random.new(seed)
    setup = random_setup(edit rng)
    takes += compare(setup, random_steps(edit rng, kind))
  }

  takes
}

fn random_steps(edit rng: random.Rng, kind: LongSession) -> List<Step> {
  match kind {
    :busy => List.filled_by(200, _ => random_step(edit rng))
    :punching => List.filled_by(200, _ => random_punching_step(edit rng))
    :changing_latency => random_latency_steps(edit rng)
  }
}

fn random_latency_steps(edit rng: random.Rng) -> List<Step> {
  var steps = List<Step>()
  for _ in 0..25 {
    for _ in 0..rng.below(8) { steps.push(random_punching_step(edit rng)) }

    // The song stops too briefly for a take to be sure of coming in.
    steps.extend([Step.stop, :perform(rng.below(3)), :set_latency(rng.below(10))])
    steps.extend([random_step(edit rng), :set_latency(rng.below(10)), :play])
    steps.extend([Step.perform(rng.below(4)), :record])
  }

  steps
}

fn random_setup(edit rng: random.Rng) -> Setup {
  Setup {
    channels: rng.below(3) + 1,
    latency: rng.below(10),
    margin: rng.below(10),
    reach_back: rng.below(10),
    spare_backlog: rng.below(10),
    is_running_at_first: true,
    run_out: rng.below(10),
  }
}

// The extra jumps bring a song that has run past its loop back to where the ranges are.
fn random_punching_step(edit rng: random.Rng) -> Step {
  match rng.below(20) {
    0..=1 => :set_punch(rng.below(12) - 3, rng.below(10))
    2 => :clear_punch
    3..=4 => :jump(rng.below(12) - 3)
    else => random_step(edit rng)
  }
}

fn random_step(edit rng: random.Rng) -> Step {
  match rng.below(21) {
    0..=3 => :perform(rng.below(10))
    4..=6 => :rest(rng.below(10))
    7 => :click(rng.below(10))
    8..=9 => :play
    10 => :stop
    11 => :jump(rng.below(12) - 3)
    12 => :set_loop(rng.below(12) - 3, rng.below(10))
    13 => :clear_loop
    14..=16 => :record
    17 => :stop_recording
    18 => :drain
    else => :read(rng.below(10), rng.below(10))
  }
}
