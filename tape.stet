// Remembers the most recent samples of the input, in a fixed amount of memory.

import ./limits { max_session_samples }

// Samples are numbered from 0, in the order they were written.
pub type Tape {
  ring: List<F32>,
  next_slot: Size = 0,
  pub readonly written: Size = 0,

  // Every sample that was ever written.
  pub readonly input: ProofOnly<List<F32>> = proof_only([]),
}
  claim @next_slot < @ring.size and @input.size == @written

  claim every index in max(0, @written - @ring.size)..@written {
    identical(@ring[slot_behind(@next_slot, @written - index, @ring.size)], @input[index])
  }

fn slot_behind(slot: Size, distance: Size, capacity: Size) -> Int {
  if distance <= slot { slot - distance } else { slot - distance + capacity }
}

pub fn Tape.new(capacity: Size) -> Tape {
  require capacity > 0
  claim result.capacity() == capacity and result.written == 0

  Tape { ring: List.filled(capacity, F32(0)) }
}

// Returns how many of the latest samples can still be read.
pub fn Tape.capacity(self) -> Size { @ring.size }

pub fn Tape.write(edit self, samples: [F32]) {
  require samples.size <= @capacity(), @written + samples.size <= max_session_samples
  claim identical(@input, old @input + samples)
  claim @written == old @written + samples.size and @capacity() == old @capacity()

  room = @ring.size - @next_slot
  if samples.size < room {
    @ring[@next_slot..@next_slot + samples.size].copy_from(samples)
    @next_slot += samples.size
  } else {
    @ring[@next_slot..].copy_from(samples[..room])
    @next_slot = samples.size - room
    @ring[..@next_slot].copy_from(samples[room..])
  }

  @written += samples.size
  @input = proof_only(@input + samples)
}

// Fills `into` with the samples from number `start` on.
pub fn Tape.read(self, start: Size, edit into: [F32]) {
  require @written - @capacity() <= start, start + into.size <= @written
  claim identical(into, @input[start..start + into.size])

  slot = slot_behind(@next_slot, @written - start, @ring.size)
  before_seam = min(into.size, @ring.size - slot)
  into[..before_seam].copy_from(@ring[slot..slot + before_seam])
  into[before_seam..].copy_from(@ring[..into.size - before_seam])
}
