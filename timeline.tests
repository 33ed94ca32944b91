// Stops, and returns each recorded pass as its start, end and position.
fn Timeline.passes(edit self) -> List<(Int, Int, Int)> {
  @stop()
  var passes = List<(Int, Int, Int)>()
  while @first() is some(pass) {
    passes.push((pass.start, pass.end, pass.position))
    @remove_first()
  }

  passes
}

// Stops, and returns where each recorded pass starts and ends in the input.
fn Timeline.inputs(edit self) -> List<(Int, Int)> {
  @stop()
  @recorded.map(pass => (pass.input_start(), pass.input_end()))
}

fn recording_from(position: Position) -> Timeline {
  var timeline = Timeline(reach_back: 0, latency: 0)
  timeline.jump(position)
  timeline.record()
  timeline.play()
  timeline
}

test "each time round the loop is a pass, and the last ends at Stop" {
  var timeline = recording_from(96)
  timeline.set_loop(Span { start: 100, end: 110 })
  timeline.advance(27)
  expect timeline.passes() == [(0, 14, 96), (14, 24, 100), (24, 27, 100)]
}

test "stopping on the seam leaves no empty pass" {
  var timeline = recording_from(100)
  timeline.set_loop(Span { start: 100, end: 110 })
  timeline.advance(20)
  expect timeline.passes() == [(0, 10, 100), (10, 20, 100)]
}

test "a jump starts a pass, unless it goes nowhere" {
  var timeline = recording_from(0)
  timeline.advance(5)
  timeline.jump(5)
  timeline.advance(5)
  timeline.jump(-40)
  timeline.advance(5)
  expect timeline.passes() == [(0, 10, 0), (10, 15, -40)]
}

test "Record waits for Play, and Stop ends it" {
  var timeline = Timeline(reach_back: 0, latency: 0)
  timeline.record()
  timeline.advance(7)
  timeline.play()
  timeline.advance(3)
  timeline.stop()
  timeline.play()
  timeline.advance(3)
  expect timeline.passes() == [(7, 10, 0)]
}

test "a pass is visible while it grows, and a second Record changes nothing" {
  var timeline = recording_from(0)
  expect timeline.first() is none
  timeline.advance(4)
  timeline.record()
  timeline.advance(4)
  expect timeline.first() == Pass { start: 0, end: 8, position: 0, latency: 0 }
  expect not timeline.is_first_over()
  timeline.stop_recording()
  expect timeline.is_first_over()
}

// Plays a loop of ten frames for a while, and then presses Record.
fn pressed_late(after: Size, reach_back: Size) -> Timeline {
  var timeline = Timeline(reach_back, latency: 0)
  timeline.advance(50)
  timeline.set_loop(Span { start: 0, end: 10 })
  timeline.play()
  timeline.advance(after)
  timeline.record()
  timeline
}

test "a late Record reaches back, but not to before Play" {
  var far = pressed_late(after: 7, reach_back: 30), near = pressed_late(after: 7, reach_back: 4)
  far.advance(1)
  near.advance(1)
  expect far.passes() == [(50, 58, 0)]
  expect near.passes() == [(53, 58, 3)]
}

test "a late Record reaches across the loop's seam" {
  var timeline = pressed_late(after: 32, reach_back: 15)
  expect timeline.passes() == [(67, 70, 7), (70, 80, 0), (80, 82, 0)]
}

test "a late Record doesn't take again what's already recorded" {
  var timeline = pressed_late(after: 3, reach_back: 30)
  timeline.stop_recording()
  timeline.advance(2)
  timeline.record()
  expect timeline.passes() == [(50, 53, 0), (53, 55, 3)]
}

test "Record doesn't reach across Stop" {
  var timeline = Timeline(reach_back: 30, latency: 0)
  timeline.play()
  timeline.advance(5)
  timeline.jump(0)
  timeline.advance(5)
  timeline.stop()
  timeline.play()
  timeline.advance(2)
  timeline.record()
  expect timeline.passes() == [(10, 12, 5)]
}

test "passes that are out of reach are forgotten" {
  var timeline = Timeline(reach_back: 25, latency: 0)
  timeline.set_loop(Span { start: 0, end: 10 })
  timeline.play()
  timeline.advance(10_000)
  expect timeline.recent.size == 2
}

test "only the frames in the punch range are in a pass" {
  var timeline = recording_from(0)
  timeline.set_loop(Span { start: 0, end: 10 })
  timeline.set_punch(Span { start: 3, end: 5 })
  timeline.advance(24)
  expect timeline.playhead.position == 4
  expect timeline.passes() == [(3, 5, 3), (13, 15, 3), (23, 24, 3)]
}

test "a change of range at the range's end only cuts a pass if it leaves a frame out" {
  start = each(5, 6)
  var timeline = recording_from(0)
  timeline.set_punch(Span { start: 3, end: 5 })
  timeline.advance(5)
  timeline.set_punch(Span { start, end: 8 })
  timeline.advance(5)

  expected: List<(Int, Int, Int)> = if start == 5 { [(3, 8, 3)] } else { [(3, 5, 3), (6, 8, 6)] }
  expect timeline.passes() == expected
}

test "a late Record finds no frame that was out of range, even once the range is cleared" {
  var timeline = Timeline(reach_back: 30, latency: 0)
  timeline.set_punch(Span { start: 3, end: 5 })
  timeline.play()
  timeline.advance(8)
  timeline.set_punch(none)
  timeline.advance(2)
  timeline.record()
  expect timeline.passes() == [(3, 5, 3), (8, 10, 8)]
}

test "a rehearsal with a range keeps only the passes that are in reach" {
  var timeline = Timeline(reach_back: 25, latency: 0)
  timeline.set_loop(Span { start: 0, end: 10 })
  timeline.set_punch(Span { start: 3, end: 5 })
  timeline.play()
  timeline.advance(10_000)
  expect timeline.recent.size == 2

  // They're forgotten even if the song never comes into the range again.
  timeline.set_punch(Span { start: 50, end: 60 })
  timeline.advance(25)
  expect timeline.recent.is_empty()

  timeline.record()
  timeline.advance(10_000)
  expect timeline.recent.is_empty() and timeline.first() is none
}

test "each pass has the latency, whether it follows a stop or a jump" {
  var timeline = Timeline(reach_back: 30, latency: 7)
  timeline.advance(2)
  timeline.play()
  timeline.advance(3)
  timeline.jump(50)
  timeline.advance(4)
  timeline.record()
  expect timeline.inputs() == [(9, 12), (12, 16)]
}
