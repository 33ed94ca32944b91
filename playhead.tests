fn looping_at(position: Int) -> Playhead {
  Playhead { position, loop_span: Span { start: 10, end: 20 } }
}

test "without a loop it plays straight on" {
  var playhead = Playhead { position: -3 }
  expect playhead.advance(8) == 8 and playhead.position == 5
}

test "it goes back as soon as the loop's last frame is played" {
  var playhead = looping_at(12)
  expect playhead.advance(7) == 7 and playhead.position == 19
  expect playhead.advance(each(1, 50)) == 1 and playhead.position == 10
}

test "it runs into a loop from before its start" {
  var playhead = looping_at(4)
  expect playhead.advance(50) == 16 and playhead.position == 10
}

test "a loop that's already behind it is ignored" {
  start = each(20, 21)
  var playhead = looping_at(start)
  expect playhead.advance(50) == 50 and playhead.position == start + 50
}

test "a span's edges are at its start and its end" {
  span = Span { start: 10, end: 20 }
  expect [9, 10, 19, 20].map(position => span.has(position)) == [false, true, true, false]
  expect [9, 10, 19, 20].map(position => span.frames_until_edge(position, 50)) == [1, 10, 1, 50]
  expect span.frames_until_edge(each(0, 10), 3) == 3
}
