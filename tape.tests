type Few = Int where 0 <= it <= 7

test "all that's recent can be read back" (spare: Few, blocks: List<Few>) {
  var tape = Tape(7 + spare)
  for size in blocks {
    tape.write(List.filled_by(size, i => F32(tape.written + i)))
    for start in max(0, tape.written - tape.capacity())..=tape.written {
      var samples = List.filled(tape.written - start, F32(-1))
      tape.read(start, edit samples)
      expect samples == List.filled_by(samples.size, i => F32(start + i))
    }
  }
}

test "odd floats keep their bits" {
  // Both zeros, the smallest denormal, infinity and NaN. Only C++ can see a NaN's payload.
  patterns: List<u32> = [0, 0x8000_0000, 1, 0x7f80_0000, 0x7fc0_0000]
  var tape = Tape(6), samples = List.filled(5, F32(0))
  tape.write([F32(9); 3])
  tape.write(patterns.map(bits => F32.from_bits(bits)))
  tape.read(3, edit samples)
  expect samples.map(sample => sample.bits()) == patterns
}
