// Rules that take several calls to state. Nothing here is built into the library.

import ./slicer { Slicer }

// Reads as a recorder does after each push. The claims on `read` say what's true once it gives
// `nothing`, and this shows that it always comes to that.
pub fn drain(edit slicer: Slicer, edit buffer: [F32]) {
  claim terminates

  loop {
    decreases (slicer.frames_unsettled(), slicer.reads_left_in_pass())

    if slicer.read(edit buffer) is :nothing { return }
  }
}
