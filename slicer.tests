import ./recorder { Recorder, Saved }

const mono = Settings {
  channels: 1,
  latency: 3,
  margin: 2,
  reach_back: 0,
  silence_level: 0.25,
  max_backlog: 4,
}

const studio = Settings { ..mono, reach_back: 40, silence_level: 0.0 }

fn counting(first: Int, last: Int) -> List<F32> {
  List.filled_by(last - first + 1, i => F32(first + i))
}

// Presses Record and Play, and performs for this long.
fn Recorder.record_for(edit self, frames: Size) {
  @slicer.record()
  @slicer.play()
  @perform(frames)
}

// Presses Stop, and lets the input go on for this long.
fn Recorder.stop_for(edit self, frames: Size) {
  @slicer.stop()
  @perform(frames)
}

// Returns where each take starts and ends in the song.
fn Recorder.spans(self) -> List<(Int, Int)> {
  @saved.map(saved => (saved.cut.position, saved.cut.position + saved.cut.frames))
}

fn Recorder.input_frames(self) -> List<Size> { @saved.map(saved => saved.cut.input_frame) }
fn Recorder.coverages(self) -> List<Coverage> { @saved.map(saved => saved.cut.coverage) }
fn Recorder.files(self) -> List<List<F32>> { @saved.map(saved => saved.samples) }

// A stopped recorder with a loop from 0 to 100, and a punch range from 30 to 50.
fn punching(reach_back: Int = 40, latency: Int = 3, margin: Int = 2) -> Recorder {
  var recorder = Recorder(Settings { ..studio, latency, margin, reach_back })
  recorder.slicer.set_loop(0, 100)
  recorder.slicer.set_punch(30, 50)
  recorder
}

// Records three stereo passes of ten frames, in which only one sample isn't at the silence level.
fn with_one_sample(at: Size, sample: F32) -> Recorder {
  var recorder = Recorder(Settings { ..mono, channels: 2 })
  recorder.slicer.record()
  recorder.slicer.play()
  var input = List.filled_by(70, i => if i % 3 == 0 { F32(0.25) } else { F32(-0.25) })
  input[at] = sample
  recorder.slicer.set_loop(0, 10)
  recorder.feed(input[..60])
  recorder.slicer.stop()
  recorder.feed(input[60..])
  recorder
}

// ---- A take is its own audio, placed by the latency that it was played with ----

test "a take is moved back by the latency, and has a margin at each end" {
  var recorder = Recorder(mono)
  recorder.perform(10)
  recorder.slicer.jump(500)
  recorder.record_for(6)
  recorder.stop_for(4)
  expect recorder.saved.is_empty()

  recorder.perform(1)
  cut = Take { position: 500, frames: 6, lead_in: 2, lead_out: 2, input_frame: 13, coverage: :free }
  expect recorder.saved == [Saved { cut, samples: counting(12, 21) }]
}

test "a margin is short where the input begins or finishes" {
  var recorder = Recorder(Settings { ..mono, latency: 1, margin: 5 })
  recorder.record_for(4)
  recorder.stop_for(3)
  recorder.slicer.finish()
  recorder.drain()

  cut = Take { position: 0, frames: 4, lead_in: 1, lead_out: 2, input_frame: 1, coverage: :free }
  expect recorder.saved == [Saved { cut, samples: counting(1, 7) }]
}

test "a new latency places the take, and sets the time of its verdict" {
  var recorder = Recorder(studio)
  recorder.slicer.set_latency(7)
  recorder.record_for(10)
  recorder.stop_for(8)
  expect recorder.saved.is_empty()
  recorder.perform(1)
  expect recorder.spans() == [(0, 10)] and recorder.input_frames() == [7]
}

test "between takes, the latency may go up, go down or stay the same" {
  latency = each(8, 0, 3)
  var recorder = Recorder(studio)
  recorder.record_for(10)
  recorder.stop_for(10)
  recorder.slicer.set_latency(latency)
  recorder.record_for(10)
  recorder.stop_for(100)

  expect recorder.spans() == [(0, 10), (10, 20)] and recorder.input_frames() == [3, 20 + latency]
  expect recorder.saved.all(saved => saved.cut.lead_in == 2 and saved.cut.lead_out == 2)
  expect recorder.saved[1].samples == counting(19 + latency, 32 + latency)
}

test "a take that's still on its way in keeps its latency, its audio and its time" {
  var recorder = Recorder(studio)
  recorder.record_for(10)
  recorder.slicer.stop()
  recorder.slicer.set_latency(each(3, 8, 1 << 31))
  recorder.perform(4)
  expect recorder.saved.is_empty()
  recorder.perform(1)
  expect recorder.spans() == [(0, 10)]
  expect recorder.input_frames() == [3] and recorder.saved[0].samples == counting(2, 15)
}

test "takes that haven't been drained each keep their own latency" {
  var recorder = Recorder(Settings { ..studio, max_backlog: 60 })
  for n, latency in [8, 0, 5] {
    recorder.slicer.record()
    recorder.slicer.play()
    recorder.push(counting(20 * n + 1, 20 * n + 10))
    recorder.slicer.stop()
    recorder.push(counting(20 * n + 11, 20 * n + 20))
    recorder.slicer.set_latency(latency)
  }

  recorder.drain()
  expect recorder.spans() == [(0, 10), (10, 20), (20, 30)]
  expect recorder.input_frames() == [3, 28, 40]
  expect recorder.files() == [counting(2, 15), counting(27, 40), counting(39, 52)]
}

// ---- Passes follow the loop and the punch range, and lose nothing ----

test "passes meet exactly, and stopping in the middle of one keeps it" {
  var recorder = Recorder(Settings { ..mono, channels: 2 })
  recorder.slicer.set_loop(0, 10)
  recorder.record_for(24)
  recorder.stop_for(5)

  expect recorder.spans() == [(0, 10), (0, 10), (0, 4)]
  expect recorder.files() == [counting(3, 30), counting(23, 50), counting(43, 58)]
}

test "a loop that's cleared at its end has gone round, unless a jump says where the song is" {
  has_jump = each(false, true)
  var recorder = Recorder(mono)
  recorder.slicer.set_loop(0, 10)
  recorder.record_for(10)
  recorder.slicer.clear_loop()
  if has_jump { recorder.slicer.jump(10) }
  recorder.perform(15)
  recorder.stop_for(5)

  expected: List<(Int, Int)> = if has_jump { [(0, 25)] } else { [(0, 10), (0, 15)] }
  expect recorder.spans() == expected
}

test "a loop that's set to end at the playhead is passed, unless a jump says where the song is" {
  has_jump = each(false, true)
  var recorder = Recorder(mono)
  recorder.record_for(10)
  recorder.slicer.set_loop(0, 10)
  if has_jump { recorder.slicer.jump(0) }
  recorder.perform(15)
  recorder.stop_for(5)

  expected: List<(Int, Int)> = if has_jump { [(0, 10), (0, 10), (0, 5)] } else { [(0, 25)] }
  expect recorder.spans() == expected
}

test "a new range only cuts a pass where it leaves a frame out" {
  var recorder = punching()
  recorder.record_for(40)
  recorder.slicer.set_punch(35, 70)
  recorder.perform(110)
  recorder.slicer.set_punch(80, 90)
  recorder.perform(50)
  recorder.stop_for(5)
  expect recorder.spans() == [(30, 70), (35, 50), (80, 90)]
  expect recorder.coverages() == [:whole, :partial, :whole]
}

test "a range may run past the loop's end, and one that's refused doesn't replace it" {
  var recorder = punching()
  recorder.slicer.set_punch(90, 120)
  expect recorder.slicer.set_punch(50, 50) fails :empty_range
  expect recorder.slicer.set_punch(60, 50) fails :empty_range
  expect recorder.slicer.set_punch(0, (1 << 60) + 1) fails :bad_position
  expect recorder.slicer.set_punch(-(1 << 60) - 1, 0) fails :bad_position
  recorder.record_for(200)
  recorder.stop_for(5)
  expect recorder.spans() == [(90, 100), (90, 100)] and recorder.coverages() == [:partial, :partial]
}

test "a range may reach the limits of the song" {
  var recorder = punching()
  recorder.slicer.set_punch(-(1 << 60), 1 << 60)
  recorder.slicer.jump(-(1 << 60))
  recorder.record_for(5)
  recorder.slicer.jump((1 << 60) - 3)
  recorder.perform(10)
  recorder.stop_for(5)
  expect recorder.spans() == [(-(1 << 60), -(1 << 60) + 5), ((1 << 60) - 3, 1 << 60)]
}

test "losing the device keeps what had arrived, and makes no take of what hadn't" {
  var recorder = Recorder(mono)
  recorder.slicer.set_loop(0, 10)
  recorder.record_for(21)
  recorder.slicer.finish()
  recorder.drain()

  expect recorder.spans() == [(0, 10), (0, 8)] and recorder.start is none
  expect recorder.slicer.push([F32(1)]) fails :finished
}

// ---- A late Record reaches back ----

test "a late Record has the audio that it reached for, and a margin before that" {
  var recorder = Recorder(Settings { ..mono, latency: 0, reach_back: 20 })
  recorder.slicer.play()
  recorder.perform(100)
  recorder.slicer.record()
  recorder.perform(5)
  recorder.slicer.stop_recording()
  recorder.perform(2)

  cut = Take { position: 80, frames: 25, lead_in: 2, lead_out: 2, input_frame: 80, coverage: :free }
  expect recorder.saved == [Saved { cut, samples: counting(79, 107) }]
}

test "a late Record's reach counts the frames outside the range too" {
  var recorder = punching(reach_back: 100)
  recorder.slicer.play()
  recorder.perform(135)
  recorder.record_for(25)
  recorder.stop_for(5)
  expect recorder.spans() == [(35, 50), (30, 50)] and recorder.coverages() == [:partial, :whole]
}

test "a late Record judges each frame by the range of its own time" {
  var recorder = punching()
  recorder.slicer.play()
  recorder.perform(60)
  recorder.slicer.set_punch(70, 80)
  recorder.record_for(40)
  recorder.stop_for(5)
  expect recorder.spans() == [(30, 50), (70, 80)] and recorder.coverages() == [:whole, :whole]
}

test "a late Record reaches back by the new latency" {
  var recorder = Recorder(studio)
  recorder.slicer.play()
  recorder.perform(10)
  recorder.stop_for(10)
  recorder.slicer.set_latency(60)
  recorder.slicer.play()
  recorder.perform(50)
  recorder.record_for(10)
  recorder.stop_for(100)
  expect recorder.spans() == [(20, 70)] and recorder.input_frames() == [90]
}

// ---- Only a silent pass is skipped ----

test "one sample in any channel keeps its own pass, and not a neighbor whose margin has it" {
  at = each(26..46)
  recorder = with_one_sample(at, each(F32(0.26), F32(-0.26), F32.nan()))
  expect recorder.input_frames() == [13] and recorder.skipped == 2
  expect recorder.saved[0].samples.size == 28
}

test "sound before the first pass or after the last keeps nothing" {
  recorder = with_one_sample(each(5, 66), 1.0)
  expect recorder.saved.is_empty() and recorder.skipped == 3
}

test "playing along outside the range doesn't keep a pass" {
  var recorder = punching()
  recorder.record_for(133)
  expect recorder.saved.size == 1 and recorder.skipped == 0
  recorder.feed(List.filled(20, F32(0)))
  recorder.perform(47)
  recorder.stop_for(5)
  expect recorder.spans() == [(30, 50)]
  expect recorder.coverages() == [:whole] and recorder.skipped == 1
}

// ---- A verdict comes as soon as it can ----

test "a pass is kept as soon as its lead-out is in, while the loop is still being recorded" {
  var recorder = Recorder(Settings { ..mono, reach_back: each(0, 50) })
  recorder.slicer.set_loop(0, 10)
  recorder.record_for(5)
  for passes in 0..3 {
    recorder.perform(9)
    expect recorder.saved.size == passes
    recorder.perform(1)
    expect recorder.saved.size == passes + 1
  }
}

test "with no latency or margin, a pass waits for one frame to show that it's over" {
  var recorder = Recorder(Settings { ..mono, latency: 0, margin: 0 })
  recorder.slicer.set_loop(0, 10)
  recorder.record_for(10)
  expect recorder.saved.is_empty()

  // The song is back at 0, but nothing has been played there, so it can still go on from 10.
  recorder.slicer.jump(10)
  recorder.perform(3)
  recorder.slicer.jump(0)
  recorder.perform(1)
  expect recorder.spans() == [(0, 13)]
}

test "each time round gives a take of the range, as soon as its lead-out is in" {
  var recorder = punching()
  recorder.record_for(54)
  expect recorder.saved.is_empty()
  recorder.perform(1)
  expect recorder.saved.size == 1
  recorder.perform(185)
  recorder.stop_for(5)

  expect recorder.spans() == [(30, 50), (30, 50), (30, 40)]
  expect recorder.coverages() == [:whole, :whole, :partial]
  expect recorder.input_frames() == [33, 133, 233]
  expect recorder.saved.all(saved => saved.cut.lead_in == 2 and saved.cut.lead_out == 2)
  expect recorder.files() == [counting(32, 55), counting(132, 155), counting(232, 245)]
  expect recorder.skipped == 0
}

test "with no latency or margin, a pass at the range's end waits for one frame, as at a seam" {
  var recorder = punching(latency: 0, margin: 0)
  recorder.record_for(50)
  expect recorder.saved.is_empty()
  recorder.perform(1)
  expect recorder.spans() == [(30, 50)] and recorder.coverages() == [:whole]
}

// ---- A take is whole if it has all of its passage ----

test "with no range, a take's passage is the loop" {
  var recorder = punching()
  recorder.slicer.clear_punch()
  recorder.slicer.jump(-20)
  recorder.record_for(170)
  recorder.stop_for(5)
  expect recorder.spans() == [(-20, 100), (0, 50)] and recorder.coverages() == [:whole, :partial]
}

test "with neither range nor loop, a take is free" {
  var recorder = punching()
  recorder.slicer.clear_punch()
  recorder.slicer.clear_loop()
  recorder.record_for(170)
  recorder.stop_for(5)
  expect recorder.spans() == [(0, 170)] and recorder.coverages() == [:free]
}

test "a take is partial if the input finished before all of the range arrived" {
  frames = each(51, 52, 53)
  var recorder = punching()
  recorder.record_for(frames)
  recorder.slicer.finish()
  recorder.drain()

  coverage: Coverage = if frames == 53 { :whole } else { :partial }
  expect recorder.spans() == [(30, frames - 3)] and recorder.coverages() == [coverage]
  expect recorder.saved[0].cut.lead_out == 0
}

test "a take that has an end of its passage only in a margin is partial" {
  var recorder = punching(reach_back: 0)
  recorder.slicer.play()
  recorder.perform(31)
  recorder.record_for(118)
  recorder.stop_for(5)
  expect recorder.spans() == [(31, 50), (30, 49)] and recorder.coverages() == [:partial, :partial]
}

test "the passage is that of the pass's last frame, even if that frame never arrived" {
  var recorder = punching()
  recorder.record_for(50)
  recorder.slicer.set_punch(30, 70)
  recorder.perform(1)
  recorder.slicer.set_punch(30, 40)
  recorder.slicer.finish()
  recorder.drain()
  expect recorder.spans() == [(30, 48)] and recorder.coverages() == [:partial]

  // Every frame that arrived was played with a range, and the last one with no passage at all.
  var cleared = punching()
  cleared.record_for(50)
  cleared.slicer.clear_punch()
  cleared.slicer.clear_loop()
  cleared.perform(1)
  cleared.slicer.finish()
  cleared.drain()
  expect cleared.spans() == [(30, 48)] and cleared.coverages() == [:free]
}

test "a loop that's changed after a pass's last frame isn't its passage" {
  var recorder = punching()
  recorder.slicer.clear_punch()
  recorder.record_for(100)
  recorder.slicer.set_loop(0, 200)
  recorder.perform(100)
  recorder.slicer.clear_loop()
  recorder.stop_for(5)
  expect recorder.spans() == [(0, 100), (0, 100)] and recorder.coverages() == [:whole, :partial]
}

// ---- An event leaves the other controls alone ----

test "the range stays through Stop, a jump, a change of loop and the end of a recording" {
  var recorder = punching(reach_back: 0)
  recorder.record_for(10)
  recorder.slicer.stop_recording()
  recorder.stop_for(5)
  recorder.slicer.jump(20)
  recorder.slicer.set_loop(10, 90)
  recorder.slicer.clear_loop()
  recorder.record_for(200)
  recorder.stop_for(5)
  expect recorder.spans() == [(30, 50)] and recorder.coverages() == [:whole]
}

test "a change of latency leaves the playhead, the loop, the range and Record" {
  var recorder = punching()
  recorder.slicer.jump(20)
  recorder.slicer.record()
  recorder.slicer.set_latency(10)
  expect recorder.slicer.position() == 20
  recorder.slicer.play()
  recorder.perform(140)
  recorder.stop_for(100)

  expect recorder.spans() == [(30, 50), (30, 50)] and recorder.input_frames() == [20, 120]
  expect recorder.coverages() == [:whole, :whole]
}

// ---- The latency can't change in play, or so that two passes would share input ----

test "while the song is playing, any latency is refused as busy" {
  var recorder = Recorder(studio)
  recorder.slicer.play()
  recorder.perform(10)
  expect recorder.slicer.set_latency(8) fails :busy
  recorder.record_for(5)
  expect recorder.slicer.set_latency(each(8, 3)) fails :busy
  recorder.perform(5)
  recorder.stop_for(100)
  expect recorder.spans() == [(0, 20)] and recorder.input_frames() == [3]
}

test "a lower latency is refused for just as long as two passes could share input" {
  waited = each(0..=20)
  var recorder = Recorder(Settings { ..mono, latency: 20 })
  recorder.record_for(30)
  recorder.stop_for(waited)
  for latency in 0..20 - waited { expect recorder.slicer.set_latency(latency) fails :busy }
  recorder.slicer.set_latency(20 - waited)
  recorder.record_for(10)
  recorder.stop_for(100)

  expect recorder.spans() == [(0, 30), (30, 40)] and recorder.input_frames() == [20, 50]
  expect recorder.files() == [counting(19, 52), counting(49, 62)]
}

test "a latency that was raised can be put back, but no lower, while a take is on its way in" {
  var recorder = Recorder(studio)
  recorder.record_for(10)
  recorder.slicer.stop()
  recorder.slicer.set_latency(1 << 31)
  expect recorder.slicer.set_latency(2) fails :busy
  recorder.slicer.set_latency(3)
  recorder.record_for(10)
  recorder.stop_for(100)
  expect recorder.spans() == [(0, 10), (10, 20)] and recorder.input_frames() == [3, 13]
}

test "frames that weren't recorded don't hold up a lower latency" {
  var rehearsed = Recorder(studio), punched = punching()
  rehearsed.slicer.play()
  rehearsed.perform(10)
  rehearsed.slicer.stop()
  rehearsed.slicer.set_latency(0)
  rehearsed.record_for(10)
  rehearsed.stop_for(100)
  expect rehearsed.spans() == [(10, 20)] and rehearsed.input_frames() == [10]

  punched.record_for(52)
  punched.slicer.stop()
  expect punched.slicer.set_latency(0) fails :busy
  expect punched.slicer.set_latency(1) succeeds
}

test "passes that only a late Record reached hold up a lower latency, and keep their own" {
  var recorder = Recorder(studio)
  recorder.slicer.set_latency(25)
  recorder.slicer.set_loop(-10, 0)
  recorder.slicer.set_punch(-8, -3)
  recorder.slicer.jump(-10)
  recorder.slicer.play()
  recorder.perform(25)
  recorder.slicer.record()
  recorder.slicer.stop()
  expect recorder.slicer.set_latency(24) fails :busy
  recorder.slicer.set_latency(30)
  recorder.perform(27)

  expect recorder.spans() == [(-8, -3), (-8, -3), (-8, -5)]
  expect recorder.input_frames() == [27, 37, 47]
  expect recorder.coverages() == [:whole, :whole, :partial]
  expect recorder.files() == [counting(26, 34), counting(36, 44), counting(46, 52)]
}

test "once the input has finished, a lower latency is accepted, and adds nothing to a take" {
  var recorder = Recorder(studio)
  recorder.slicer.set_loop(0, 10)
  recorder.record_for(21)
  recorder.slicer.finish()
  recorder.slicer.set_latency(0)
  recorder.drain()
  expect recorder.spans() == [(0, 10), (0, 8)]
  expect recorder.input_frames() == [3, 13] and recorder.start is none
}

// ---- Any other mistake is refused, and changes nothing ----

test "a block that's refused can be pushed after reading" {
  var recorder = Recorder(mono)
  recorder.slicer.record()
  recorder.slicer.play()
  recorder.push(counting(1, 3))
  expect recorder.push(counting(4, 5)) fails :backlog_full
  expect recorder.slicer.position() == 3

  recorder.drain()
  recorder.push(counting(4, 7))
  recorder.slicer.finish()
  recorder.drain()
  expect recorder.saved[0].samples == counting(2, 7)
}

test "bad arguments are refused" {
  var slicer = Slicer(Settings { ..mono, channels: 2 }), buffer = [F32(0)]
  expect slicer.push(counting(1, 3)) fails :partial_frame
  expect slicer.read(edit buffer) fails :no_room
  expect slicer.set_loop(5, each(4, 5)) fails :empty_loop
  expect slicer.set_loop(0, Int.max_value()) fails :bad_position
  expect slicer.set_loop(Int.min_value(), 0) fails :bad_position
  expect slicer.jump(each(Int.min_value(), Int.max_value())) fails :bad_position
}

test "a span's limits are checked before its order, and one that's refused changes nothing" {
  var recorder = punching()
  for (start, end) in [((1 << 60) + 1, 0), (0, -(1 << 60) - 1)] {
    expect recorder.slicer.set_loop(start, end) fails :bad_position
    expect recorder.slicer.set_punch(start, end) fails :bad_position
  }

  expect recorder.slicer.set_loop(1 << 60, 0) fails :empty_loop
  expect recorder.slicer.set_punch(1 << 60, 0) fails :empty_range
  recorder.record_for(160)
  recorder.stop_for(10)

  expect recorder.spans() == [(30, 50), (30, 50)] and recorder.input_frames() == [33, 133]
  expect recorder.coverages() == [:whole, :whole]
}

test "the settings' limits are accepted, and nothing beyond them" {
  expect Slicer(Settings { ..mono, channels: 4096, latency: 1 << 31, silence_level: 0.0 }) succeeds
  expect Slicer(Settings { ..mono, channels: 4097 }) fails :bad_settings
  expect Slicer(Settings { ..mono, latency: (1 << 31) + 1 }) fails :bad_settings

  // The others would take gigabytes to make.
  expect Settings { ..mono, margin: 1 << 31, reach_back: 1 << 31, max_backlog: 1 << 31 }.is_valid()
}

test "bad settings are refused" {
  bad = each(-1, max_setting_frames + 1)
  expect Slicer(Settings { ..mono, channels: each(0, max_channels + 1) }) fails :bad_settings
  expect Slicer(Settings { ..mono, latency: bad }) fails :bad_settings
  expect Slicer(Settings { ..mono, margin: bad }) fails :bad_settings
  expect Slicer(Settings { ..mono, reach_back: bad }) fails :bad_settings
  level: F32 = each(-0.5, F32.nan(), F32.infinity())
  expect Slicer(Settings { ..mono, silence_level: level }) fails :bad_settings
  expect Slicer(Settings { ..mono, max_backlog: each(0, bad) }) fails :bad_settings
}

test "a latency beyond the limits is a bad setting, even while the song is playing" {
  var recorder = Recorder(studio)
  recorder.slicer.set_latency(1 << 31)
  recorder.slicer.set_latency(5)
  expect recorder.slicer.set_latency(-1) fails :bad_settings
  expect recorder.slicer.set_latency((1 << 31) + 1) fails :bad_settings
  recorder.record_for(10)
  expect recorder.slicer.set_latency(-1) fails :bad_settings
  recorder.stop_for(100)
  expect recorder.spans() == [(0, 10)] and recorder.input_frames() == [5]
}
