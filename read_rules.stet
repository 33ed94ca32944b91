// What the claims on `Slicer.read` mean. In each rule, `self` is the slicer after the call, and
// `before` is the slicer before it.

part of slicer

// ---- Any output ----

// One pass is open at a time, from `begin` to its verdict, and a take is the one that began.
spec fn Slicer.is_in_turn(self, output: Output, before: Slicer) -> Bool {
  match output {
    :begin(start) => before.begun is none and @begun == start
    :audio(_) => before.begun is not none and @begun == before.begun
    :keep(cut) =>
      before.begun == Start { position: cut.position, lead_in: cut.lead_in } and @begun is none
    :skip => before.begun is not none and @begun is none
    :nothing => @begun == before.begun and not (@is_finished and @begun is not none)
  }
}

// The recorder's file is what it's been given since `begin`.
spec fn Slicer.has_filed(self, output: Output, buffer: [F32], before: Slicer) -> Bool {
  match output {
    :begin(_) => @file.is_empty()
    :audio(frames) =>
      frames > 0 and identical(@file, before.file + buffer[..frames * @settings.channels])
    :nothing | :keep(_) | :skip => identical(@file, before.file)
  }
}

// A verdict covers the next wanted frames, and only a verdict moves on.
spec fn Slicer.loses_and_shares_nothing(self, output: Output, before: Slicer) -> Bool {
  done = before.timeline.removed_until
  match output {
    :keep(cut) =>
      @has_settled(done, @played_with(cut.input_frame), @played_with(cut.input_frame + cut.frames))
    :skip => before.timeline.first() is some(pass)
      and @has_settled(done, pass.start, min(pass.end, @played_with(@now())))
    :nothing | :begin(_) | :audio(_) => @timeline.removed_until == done
  }
}

// There's less left to read, so a drain ends.
spec fn Slicer.has_progressed(self, before: Slicer) -> Bool {
  @frames_unsettled() < before.frames_unsettled()
    or (@frames_unsettled() == before.frames_unsettled()
      and @reads_left_in_pass() < before.reads_left_in_pass())
}

// Returns how many frames have gone by since the last pass that got its verdict.
pub spec fn Slicer.frames_unsettled(self) -> Int { @now() - @timeline.removed_until }

// Returns a limit on the outputs that can come before the next verdict, if nothing more is pushed.
pub spec fn Slicer.reads_left_in_pass(self) -> Int {
  if @cursor is some(cursor) { @now() - cursor } else { @now() + 1 }
}

// ---- A verdict, which is `keep` or `skip` ----

// Returns the last frame of the pass that has just had its verdict, whether or not it arrived.
spec fn Slicer.last_settled(self) -> Frame { @timeline.history[@timeline.removed_until - 1] }

// Returns the frame of output that this frame of the pass's input was played along with.
// `has_settled` says that all of the pass has the latency of its last frame.
spec fn Slicer.played_with(self, input_frame: Int) -> Int { input_frame - @last_settled().latency }

// The frames from `start` up to `end` were the first wanted ones since `done`, and what's left to
// hand out begins after them. It only begins later if the input finished before the rest arrived.
// All that was settled had been played with one latency.
spec fn Slicer.has_settled(self, done: Int, start: Int, end: Int) -> Bool {
  start < end
    and none_wanted(@timeline.history, done, start)
    and all_wanted(@timeline.history, start, end)
    and has_latency(@timeline.history, start, @timeline.removed_until, @last_settled().latency)
    and (@timeline.removed_until == end
      or (@is_finished and end == @played_with(@now()) and end < @timeline.removed_until))
}

// The verdict covers the wanted frames up to the next break, and none beyond it.
spec fn Slicer.has_settled_one_pass(self, before: Slicer) -> Bool {
  @timeline.breaks_at(@timeline.removed_until)
    and every frame in before.timeline.removed_until + 1..@timeline.removed_until {
      if @timeline.history[frame - 1].is_wanted { not @timeline.breaks_at(frame) }
    }
}

// All that arrived of the pass was silent, outside its margins.
spec fn Slicer.has_settled_only_silence(self, before: Slicer) -> Bool {
  latency = @last_settled().latency
  every frame in before.timeline.removed_until..min(@timeline.removed_until, @played_with(@now())) {
    if @timeline.history[frame].is_wanted {
      is_silence(@input(frame + latency, frame + latency + 1), @settings.silence_level)
    }
  }
}

// ---- A take ----

// The take's file is the input, sample for sample.
spec fn Slicer.is_unaltered(self, cut: Take) -> Bool {
  identical(
    @file,
    @input(cut.input_frame - cut.lead_in, cut.input_frame + cut.frames + cut.lead_out),
  )
}

// A margin is whole, unless the input began or finished there.
spec fn Slicer.has_margins(self, cut: Take) -> Bool {
  cut.lead_in == min(@settings.margin, cut.input_frame)
    and if @is_finished {
      cut.lead_out == min(@settings.margin, @now() - cut.input_frame - cut.frames)
    } else {
      cut.lead_out == @settings.margin
    }
}

// The take has sound outside its margins.
spec fn Slicer.is_audible(self, cut: Take) -> Bool {
  not is_silence(@input(cut.input_frame, cut.input_frame + cut.frames), @settings.silence_level)
}

// Returns the frames of output that a take was played along with, without its margins.
spec fn Slicer.played_for(self, cut: Take) -> [Frame] {
  first = @played_with(cut.input_frame)
  @timeline.history[first..first + cut.frames]
}

// Each frame of the take is at the position that the musician was hearing, by the latency that was
// set at that time.
spec fn Slicer.is_in_place(self, cut: Take) -> Bool {
  every offset, frame in @played_for(cut) {
    frame.position == cut.position + offset and frame.latency == @last_settled().latency
  }
}

// The take has no frame that was played outside the punch range of its time.
spec fn Slicer.is_in_range(self, cut: Take) -> Bool {
  every frame in @played_for(cut) { frame.is_recordable }
}

// The take is whole if it reaches both ends of the passage of its pass's last frame.
spec fn Slicer.has_right_coverage(self, cut: Take) -> Bool {
  passage = @last_settled().passage else return cut.coverage is :free
  if cut.position <= passage.start and passage.end <= cut.position + cut.frames {
    cut.coverage is :whole
  } else {
    cut.coverage is :partial
  }
}

spec fn has_every_position(played: [Frame], passage: Span) -> Bool {
  every position in passage.start..passage.end {
    any frame in played { frame.position == position }
  }
}

// ---- The end of a drain, which is `nothing` ----

// The input has finished, or recording has ended and all of it came in at least a margin ago.
spec fn Slicer.has_run_out(self) -> Bool {
  is_rolling = @timeline.is_playing and @timeline.is_recording
  @is_finished or (not is_rolling and @arrive_before(@now(), @now() - @settings.margin))
}

// Every wanted frame that arrived has its verdict, so stopping keeps what was played.
spec fn Slicer.has_settled_all_that_arrived(self) -> Bool {
  every frame in @timeline.removed_until..@now() {
    if @timeline.arrival(frame) < @now() { not @timeline.history[frame].is_wanted }
  }
}

// Every pass whose lead-out is in has its verdict, even if recording goes on.
spec fn Slicer.is_on_time(self) -> Bool {
  done = @timeline.removed_until
  every end in done + 1..=@now() {
    if @timeline.breaks_at(end) and @timeline.arrival(end - 1) + @settings.margin < @now() {
      none_wanted(@timeline.history, done, end)
    }
  }
}
