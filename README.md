# Loop Recording Take Slicer

Musicians often loop a passage and play it many times without stopping. This library cuts that
continuous input into takes, and puts each on its exact sample in the song. It allows for the
equipment's delay, reaches back when Record comes late, and skips silence. It's written in Stet, for
a recorder in C++ that keeps the sound device and the disk.

## Run the demo
You need `stet` and a C++20 compiler.

    stet build --lib c slicer.stet -o dist/c
    c++ -std=c++20 -O2 -iquote dist/c hosts/cpp/demo.cpp dist/c/libslicer.a -pthread -o dist/demo
    dist/demo dist/takes

A simulated musician loops two bars. Record comes three beats late, the second time round is silent,
and Stop comes halfway through the fourth. The demo saves WAV files in dist/takes, and prints:

    take-1.wav: 192000 frames at 384000, with margins of 480 and 480
    skipped a silent pass
    take-2.wav: 192000 frames at 384000, with margins of 480 and 480
    take-3.wav: 96000 frames at 384000, with margins of 480 and 480

## Call it from your recorder
Your recorder *pushes* its input into a slicer, as interleaved floats, and reports events such as
Play and Record. A *frame* is one sample for each channel, and every time and length counts frames.

The slicer cuts what's recorded into *passes*. A pass covers consecutive positions of the song, such
as one time round the loop. After each push, you *drain* the slicer into a *sink*, which is your
object that saves audio. The sink is given each pass as a `begin`, its audio, and a *verdict*. That's
`skip` if the pass was silent, and otherwise `keep`, which makes it a *take*. A take has a *margin* of
extra audio at each end for fades, called its lead-in and its lead-out.

```cpp
#include <iostream>
#include "take_slicer.hpp"

struct Disk : takes::Sink {
  void begin(const takes::Start &) override {}    // Open a file.
  void audio(std::span<const float>) override {}  // Append to it.
  void skip() override {}                         // The pass was silent, so delete it.
  void keep(const takes::Take &take) override {   // Close it, and put it in the song.
    std::cout << take.frames << " frames at " << take.position << "\n";
  }
};

int main() {
  takes::Slicer slicer({
      .channels = 2,
      .latency = 300,           // The equipment's delay, from output back to input.
      .margin = 100,
      .reach_back = 96000,      // How late Record may be.
      .silence_level = 0.001f,  // A pass with no sample beyond this is silent.
      .max_backlog = 500,       // The most that may be pushed between drains.
  });
  Disk disk;
  auto run = [&](int blocks) {
    for (int i = 0; i < blocks; i++) {
      slicer.push(std::vector<float>(2 * 500, 0.5f));  // A block from the sound device.
      slicer.drain(disk);
    }
  };

  slicer.set_loop(0, 4000);
  slicer.play();
  run(3);
  slicer.record();  // This is late, but the take still starts at 0.
  run(7);
  slicer.stop();
  run(1);  // The last of the take is still on its way in.
  slicer.finish();
  slicer.drain(disk);
}
```

Save that as dist/example.cpp, and run it:

    c++ -std=c++20 -iquote dist/c -iquote hosts/cpp dist/example.cpp dist/c/libslicer.a -pthread -o dist/example
    dist/example

It prints:

    4000 frames at 0
    1000 frames at 0

To ship the library, build it with `stet release` in place of `stet build`.

## What's proved
These rules hold for any input and any order of events. The claims are in slicer.stet,
read_rules.stet and proved.stet.

- **A take's audio is the input,** sample for sample. Its margins have their full length unless the
  input began or finished there.
- **Each frame of a take is in its place,** at the song position that was played `latency` frames
  before it arrived, by the latency that was set when it was played.
- **The right frames are recorded.** They're those played while recording, and the last `reach_back`
  before Record, apart from any before Play or outside the punch range of their time.
- **No frame is lost or shared.** Outside their margins, passes cover the recorded frames in order,
  and share no input, however the latency changes. A pass is cut just where a recording ended, or
  the song went somewhere else or left the punch range.
- **Stopping keeps what was played.** Once recording has ended and `latency + margin` more frames
  have come, or the input has finished, a drain keeps or skips every recorded frame that arrived.
- **A pass is skipped if it's silent** outside its margins, and kept otherwise.
- **A take is rightly called whole, partial or free,** as "Punch in and out" defines those.
- **Passes come one at a time,** each as `begin`, its audio and one verdict. `keep` has the position
  and lead-in that `begin` gave.
- **Verdicts come on time.** A drain keeps or skips every pass whose lead-out has arrived, even
  while recording goes on, and after `finish` it leaves none. With no latency and no margin, a pass
  that ends at the loop's end, a jump or the range's end needs one more frame.
- **Each event does its own job and no other,** except that `stop` and `finish` end both the song
  and the recording. A new slicer has its settings, and is stopped at 0, with no loop, range or
  recording. While the song plays, it moves on by one for each frame that's pushed, and round the loop.
- **A valid call is accepted, and a refused one changes nothing.** Any position within 2^60 of 0
  is accepted, and so is any loop or range of those that isn't empty or backward. After a drain, so
  is a push of up to `max_backlog` whole frames, until `finish`. `set_latency` is refused in just
  the three cases under "Change the latency".
- **A drain always ends,** and so do `push` and `record`.
- **The library's own code never panics** in a session of up to 2^56 samples. That limit is checked
  on every push, which panics beyond it.

These rules only cover audio that arrives before `finish`. A pass that's still on its way in is cut
short there, and kept or skipped by the part that arrived. If none did, it isn't reported.

The proofs stop at the library's C interface, where a drain means calling `read` until it gives
`nothing`. They take the recorder's word for the latency and for when each event happened, and they
don't cover running out of memory.

## What's only tested
- The C++ wrapper and the demo are only tested. That covers each call reaching the right function,
  and a sink being given everything once, even if it throws or calls the slicer. Nothing checks that
  your own sink undoes half a write.
- So is the folder sink: one pass never deletes or changes the file of another, and a take that's
  reported as saved is all in the file that's named. Random sessions check every file and the report
  while they change sinks, drop slicers, move files and fill the disk. A failed close is only simulated.
- Only tests show which settings are accepted, which problem a refusal names, that a slicer which is
  too big for memory throws, that a NaN keeps its payload bits, and that passes which a late Record
  can no longer reach are forgotten.

The tests also compare generated sessions with a frame-by-frame model, and run the built library
through the example above, a loopback, and sessions of up to seven hours. To check everything, run
`stet prove --thorough` and then `stet test --thorough --scripts`.

## Rules for your recorder
hosts/cpp/take_slicer.hpp wraps the generated C header, dist/c/slicer.h, and needs pass_slot.hpp
beside it. A call that's refused throws `takes::Refused`, whose `problem` says why.

- **Push one frame of input for each frame that the device plays,** even while the song is stopped.
  If the device drops input, push zeros in its place, or everything after it will be out of place.
- **Report each event at the frame where the output changes:** `play`, `stop`, `jump`, `set_loop`,
  `clear_loop`, `set_punch`, `clear_punch`, `record` and `stop_recording`. If that's inside a block,
  push the block in two parts. The library allows for the latency and goes round the loop by itself.
- **After you change the loop, `jump` to the next position that you'll play.** That cuts nothing if
  the library agrees, which it may not at a loop's very end. It goes back as soon as the loop's last
  frame is pushed, so a loop that's cleared then has already gone round, and one that's set to end
  where the playhead is has already been passed.
- **Drain after each push.** A push is refused if it would put more than `max_backlog` frames in
  since the last drain that didn't throw. Keep that block, with any events after it, and push it
  again after a drain. If you drop it, every later take will be out of place.
- **After Stop, keep pushing** for `latency + margin` frames, by the latency that the take was
  played with. When there will be no more input, call `finish` and drain.
- **A take's audio is `lead_in + frames + lead_out` frames long,** so its file starts at
  `position - lead_in` in the song.
- **A whole pass goes to one sink,** though its verdict may come some time after Stop. Between
  passes, you can drain into another.
- **If the sink throws,** so does `drain`, and the next drain repeats that call. The sink has to undo
  any part that it did, such as half a write, or the file will have that part twice.
- **The sink may call the slicer,** but a `drain` from there throws `std::logic_error`.
- **Use a slicer from one thread at a time.** It can allocate, so call it from the thread that writes
  to disk, and have the audio callback queue its blocks and events in order.

A slicer holds `reach_back + 2 * margin + max_backlog` frames of audio, however long a take is. Its
constructor throws `std::bad_alloc` if there's no room, and one that only just runs out can keep that
memory. Passes take memory beyond the audio, which matters with a tiny loop and a long reach. The
system may only supply memory as it fills, and running out then ends the process, so leave room.

## Punch in and out
To mend one phrase, loop a longer stretch and call `set_punch(start, end)` on the phrase. Leave Record
on, and only that range is recorded each time round.

- **The range includes its start and not its end,** and stays until you replace it or call
  `clear_punch`. It may lie anywhere, and never moves the playhead or turns Record on or off. An
  empty or backward one is refused with `slicer_Problem_empty_range`.
- **Each frame is judged by the range that was set when it was played,** even if a late Record
  reaches it after a change. Frames outside the range give neither takes nor skips, but they count
  towards `reach_back`, and a take's margins still come from them.
- **`take.coverage` tells a complete take from a scrap.** A take's passage is the range that was set
  when the last frame of its pass was played, or else the loop of that time. The take is `whole` if
  it holds every position of that, not counting its margins, `partial` if it doesn't, and `free` if
  it has no passage. A partial take is kept like any other.

## Change the latency
When the equipment's delay changes, call `set_latency` while the song is stopped. The new latency
places all that's played after the call, and an earlier take keeps its own, even if it's still on its
way in. The playhead, the loop, the punch range, Record, the count of input frames and the amount of
audio that's held stay as they were. The other settings are fixed for a slicer's life.

- **A latency below 0 or above 2^31 is refused** with `slicer_Problem_bad_settings`, before any
  other reason.
- **While the song is playing, any other is refused** with `slicer_Problem_busy`.
- **Just after Stop, a lower latency is refused as busy** if a pass begun now would start to arrive
  before the last one is all in, not counting its lead-out. That doesn't apply after `finish`. Keep
  pushing, and try again before Play. The wait is at most that pass's latency less the new one. It
  counts input frames and not time, so let the last take arrive before you close the device.

## Save to a folder
The demo's sink is `TakeFolder`, in hosts/cpp/take_folder.hpp. It writes each pass to a new mono WAV
file as it arrives, and adds a line to its report for each verdict.

- **It refuses the rest of a pass that it didn't begin.** Each such drain throws
  `std::system_error`, touches no file and reports nothing. Drain into the first sink to complete
  the pass.
- **A take is only reported as saved if its name leads to all of its audio.** If it doesn't, as when
  the file was deleted, renamed or replaced, or if the file fails to close, the take's line begins
  with `not saved as `. That drain throws a `std::system_error` that names the file, and no file is
  removed. The next drain goes on to later passes, in this sink or another.
- **A skip removes only its own pass's file,** and leaves that too if it has been moved.
- **An unfinished take stays as it is, and isn't reported.** If you drop a slicer without `finish`
  and use its sink for a new one, the next pass gets its own file.
- **A relative folder means what it did when the sink was made.**
- **A write that fails can be repeated** by draining again, with nothing lost and no extra file.

It has these limits:
- It saves stereo as mono of twice the length, with no error.
- It doesn't flush a saved take's line, and its files hold no position, so an interrupted demo can
  lose where its takes go.
- It gives a name out again once its latest take is renamed or deleted, whether or not that take was
  reported as saved.
- A take that's too long for WAV (about 6 h 13 min at 48 kHz) fails every drain into that sink.
- It may not notice another program writing inside its file, or a file that's changed in the very
  instant of a verdict.
- It may not notice two live slicers sharing it, so give each its own sink. They can share a folder.
- It tells passes apart by the drain that's running on its thread. So if a sink of your own passes
  calls on to it, do that during each call.
- It needs POSIX, and its tests need a linker with `--wrap`.
