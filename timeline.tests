// Stops, and returns each recorded pass as its start, end and position.
fn Timeline.passes(edit self) -> List<(Int, Int, Int)> {
  @stop()
  var passes = List<(Int, Int, Int)>()
  while @first() is some(pass) {
    passes.push((pass.start, pass.end, pass.position))
    @remove_first()
  }

  passes
}

fn recording_from(position: Position) -> Timeline {
  var timeline = Timeline()
  timeline.jump(position)
  timeline.record()
  timeline.play()
  timeline
}

test "each time round the loop is a pass, and the last ends at Stop" {
  var timeline = recording_from(96)
  timeline.set_loop(Loop { start: 100, end: 110 })
  timeline.advance(27)
  expect timeline.passes() == [(0, 14, 96), (14, 24, 100), (24, 27, 100)]
}

test "stopping on the seam leaves no empty pass" {
  var timeline = recording_from(100)
  timeline.set_loop(Loop { start: 100, end: 110 })
  timeline.advance(20)
  expect timeline.passes() == [(0, 10, 100), (10, 20, 100)]
}

test "a jump starts a pass, unless it goes nowhere" {
  var timeline = recording_from(0)
  timeline.advance(5)
  timeline.jump(5)
  timeline.advance(5)
  timeline.jump(-40)
  timeline.advance(5)
  expect timeline.passes() == [(0, 10, 0), (10, 15, -40)]
}

test "Record waits for Play, and Stop ends it" {
  var timeline = Timeline()
  timeline.record()
  timeline.advance(7)
  timeline.play()
  timeline.advance(3)
  timeline.stop()
  timeline.play()
  timeline.advance(3)
  expect timeline.passes() == [(7, 10, 0)]
}

test "a pass is visible while it grows, and a second Record changes nothing" {
  var timeline = recording_from(0)
  expect timeline.first() is none
  timeline.advance(4)
  timeline.record()
  timeline.advance(4)
  expect timeline.first() == Pass { start: 0, end: 8, position: 0 }
  expect not timeline.is_first_over()
  timeline.stop_recording()
  expect timeline.is_first_over()
}
