// Rules about how the recorder uses the slicer. Nothing here is built into the library.

import ./slicer { Settings, Slicer }

// Reads as a recorder does after each push. The claims on `read` say what's true once it gives
// `nothing`, and this shows that it always comes to that.
pub fn drain(edit slicer: Slicer, edit buffer: [F32]) {
  claim terminates

  loop {
    decreases (slicer.frames_unsettled(), slicer.reads_left_in_pass())

    if slicer.read(edit buffer) is :nothing { return }
  }
}

pub type Call =
  | new(Settings)
  | position
  | play
  | stop
  | jump(Int)
  | set_loop(Int, Int)
  | clear_loop
  | set_punch(Int, Int)
  | clear_punch
  | set_latency(Int)
  | record
  | stop_recording
  | finish
  | push
  | read

// README.md promises this. It isn't taken from limits.stet, so lowering that would fail the proof.
const promised_session_samples = 1 << 56

// slicer.stet may call `panic`, and its claims say nothing of a call that does. This shows that no
// export does, in a session of up to that many samples.
pub fn make_call(edit slicer: Slicer, call: Call, edit samples: [F32]) {
  proved require if call is :push {
    slicer.samples_pushed() + samples.size <= promised_session_samples
  }

  claim never panics

  match call {
    :new(settings) => slicer = Slicer(settings)
    :position => _ = slicer.position()
    :play => slicer.play()
    :stop => slicer.stop()
    :jump(position) => slicer.jump(position)
    :set_loop(start, end) => slicer.set_loop(start, end)
    :clear_loop => slicer.clear_loop()
    :set_punch(start, end) => slicer.set_punch(start, end)
    :clear_punch => slicer.clear_punch()
    :set_latency(latency) => slicer.set_latency(latency)
    :record => slicer.record()
    :stop_recording => slicer.stop_recording()
    :finish => slicer.finish()
    :push => slicer.push(samples)
    :read => _ = slicer.read(edit samples)
  }
}
