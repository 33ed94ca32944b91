# Loop Recording Take Slicer

A library for a recorder in C++. It cuts a studio's continuous input into takes that sit correctly
on the song's timeline. It allows for the equipment's delay, makes a take of each pass round a loop,
reaches back when Record comes late, skips silent passes, and adds audio at both ends for fades.
It can punch in and out on a range of the song, and says which takes are whole. The delay can be
changed between takes. The recorder keeps the sound device and the disk.

## Build it, and run the demo
    stet build --lib c slicer.stet -o dist/c
    c++ -std=c++20 -O2 -iquote dist/c hosts/cpp/demo.cpp dist/c/libslicer.a -pthread -o dist/demo
    dist/demo dist/takes

A simulated musician loops two bars. Record comes three beats late, the second pass is silent, and
Stop comes halfway through the fourth. The demo saves WAV files in dist/takes, and prints:

    take-1.wav: 192000 frames at 384000, with margins of 480 and 480
    skipped a silent pass
    take-2.wav: 192000 frames at 384000, with margins of 480 and 480
    take-3.wav: 96000 frames at 384000, with margins of 480 and 480

To ship the library, write `release` in place of `build`. test/hosts.sh runs the C++ tests.

## Call it
hosts/cpp/take_slicer.hpp wraps the generated C header, dist/c/slicer.h. Samples are interleaved
floats, a frame is one sample for each channel, and every time and length counts frames.

```cpp
#include <iostream>
#include "take_slicer.hpp"

struct Disk : takes::Sink {
  void begin(const takes::Start &) override {}    // Open a file.
  void audio(std::span<const float>) override {}  // Append to it.
  void skip() override {}                         // The pass was silent, so delete it.
  void keep(const takes::Take &take) override {   // Close it, and put it in the song.
    std::cout << take.frames << " frames at " << take.position << "\n";
  }
};

int main() {
  takes::Slicer slicer({.channels = 2, .latency = 300, .margin = 100, .reach_back = 96000,
                        .silence_level = 0.001f, .max_backlog = 500});
  Disk disk;
  auto run = [&](int blocks) {
    for (int i = 0; i < blocks; i++) {
      slicer.push(std::vector<float>(2 * 500, 0.5f));  // A block from the sound device.
      slicer.drain(disk);
    }
  };

  slicer.set_loop(0, 4000);
  slicer.play();
  run(3);
  slicer.record();
  run(7);
  slicer.stop();
  run(1);  // The last of the take is still on its way in.
  slicer.finish();
  slicer.drain(disk);  // By now it has printed "4000 frames at 0" and "1000 frames at 0".
}
```

- **Push one frame of input for each frame that the device plays,** even while the song is stopped.
  If the device drops input, push zeros in its place, or everything after it will be out of place.
- **Report each event at the frame where the output changes:** `play`, `stop`, `jump`, `set_loop`,
  `clear_loop`, `set_punch`, `clear_punch`, `record` and `stop_recording`. If that's inside a block,
  push the block in two parts. Don't allow for the latency yourself. The library goes round the loop
  by itself.
- **After you change the loop, `jump` to the next position that you'll play.** That cuts nothing if
  the library agrees, and it may not if the change comes exactly at a loop's end. It goes back as
  soon as the loop's last frame is pushed, so a loop that's cleared then has already gone round, and
  one that's set to end where the playhead is has already been passed.
- **Drain after each push.** A push is refused if it would put more than `max_backlog` frames in
  since the last drain, so audio is never overwritten before it's saved. A drain that throws doesn't
  count. Keep a block that's refused, with any events after it, and push it again after a drain. If
  you drop it, every later take will be out of place.
- **If the sink throws,** so does `drain`, and the next drain repeats that call, so nothing is lost.
  Before it throws, the sink has to undo any part that it did, such as half a write, or the file
  will have that part twice. hosts/cpp/take_folder.hpp shows a way to do that.
- **A whole pass goes to one sink,** from its `begin` to its verdict, which may come some time after
  Stop. Between passes, you can drain into another.
- **The sink may call the slicer,** as to stop the song, but a `drain` from there throws
  `std::logic_error`. It isn't needed, since the running drain goes on until nothing is left.
- **A take's audio is `lead_in + frames + lead_out` frames long,** so its file starts at
  `position - lead_in` in the song.
- **After Stop, keep pushing** for `latency + margin` frames, by the latency that the take was
  played with. When there will be no more input, call `finish` and drain.
- **Use a slicer from one thread at a time.** Its queue of passes can allocate, so call it from the
  thread that writes to disk, and have the audio callback queue its blocks and events in order.

A call that's refused throws `takes::Refused`, and changes nothing. The audio that's held is
`reach_back + 2 * margin + max_backlog` frames, however long a take is. It's allocated at the start,
and the constructor throws `std::bad_alloc` if it can't be. But the system may only supply that
memory as it fills, and running out later ends the process, so keep it well within what's free.
Eight channels at 96 kHz run at some hundreds of times real time.

## Save to a folder
The demo's sink is `TakeFolder`, in hosts/cpp/take_folder.hpp. It writes each pass to a new mono WAV
file as it arrives, and adds a line to its report for each verdict.

- **It refuses the rest of a pass that it didn't begin.** Each such drain throws
  `std::system_error`, touches no file and reports nothing. Drain into the first sink to complete
  the pass, so when you change folder, hold on to that sink until then.
- **A take is only reported as saved if its name leads to all of its audio.** If it doesn't when the
  take is kept, as when the file was deleted, renamed or replaced, or if the file fails to close,
  the report gets the take's usual line, begun with `not saved as `. That drain then throws a
  `std::system_error` that names the file. No file is removed, so look for what's left of the take.
  The next drain goes on to later passes, in this sink or another.
- **A skip removes only its own pass's file.** If that's no longer under its name, the skip is
  reported as usual, and the silent file stays where it went.
- **An unfinished take stays as it is, and isn't reported.** If you drop a slicer without `finish`
  and use its sink for a new one, the next pass gets its own file.
- **A relative folder means what it did when the sink was made.**
- **A write that fails can be repeated** by draining again, with nothing lost and no extra file.

It has these limits:
- It may not notice a file that's changed in the very instant of a verdict.
- It may not notice another program writing inside its file.
- It may not notice two live slicers sharing it, so give each its own sink. They can share a folder.
- It tells passes apart by the drain that's running on its thread. So if a sink of your own passes
  calls on to it, do that during each call.

## Punch in and out
To mend one phrase, loop a longer stretch and set a punch range on the phrase. Leave Record on, and
only the range is recorded each time round. Here the loop is 8 s, and the phrase is seconds 3 to 5.

```cpp
#include <iostream>
#include "take_slicer.hpp"

struct Disk : takes::Sink {
  void begin(const takes::Start &) override {}
  void audio(std::span<const float>) override {}
  void skip() override {}
  void keep(const takes::Take &take) override {
    std::cout << take.frames << " frames at " << take.position;
    switch (take.coverage) {
      case slicer_Coverage_whole: std::cout << ", whole\n"; break;
      case slicer_Coverage_partial: std::cout << ", partial\n"; break;
      case slicer_Coverage_free: std::cout << ", free\n"; break;
    }
  }
};

int main() {
  const int64_t second = 48000;
  takes::Slicer slicer({.channels = 1, .latency = 300, .margin = 100, .reach_back = 4 * second,
                        .silence_level = 0.001f, .max_backlog = 480});
  Disk disk;
  auto run = [&](int seconds) {
    for (int i = 0; i < 100 * seconds; i++) {
      slicer.push(std::vector<float>(480, 0.5f));
      slicer.drain(disk);
    }
  };

  slicer.set_loop(0, 8 * second);
  slicer.set_punch(3 * second, 5 * second);
  slicer.record();
  slicer.play();
  run(20);  // Twice round, and halfway through the phrase again.
  slicer.stop();
  run(1);
  slicer.finish();
  slicer.drain(disk);
}
```

It prints:

    96000 frames at 144000, whole
    96000 frames at 144000, whole
    48000 frames at 144000, partial

- **The range includes its start and not its end.** It stays until you replace it or call
  `clear_punch`. It may lie anywhere, and never moves the playhead or turns Record on or off. An
  empty or backward one is refused with `slicer_Problem_empty_range`.
- **Each frame is judged by the range that was set when it was played,** even if a late Record
  reaches it after a change. Frames outside the range give neither takes nor skips, but they count
  towards `reach_back`, and a take's margins still come from them.
- **`take.coverage` tells a complete take from a scrap.** A take's passage is the range that was set
  when the last frame of its pass was played, or else the loop of that time. It's `whole` if it
  holds every position of that, not counting its margins, and `partial` if it doesn't. It's `free`
  if there was neither a range nor a loop. A partial take is kept like any other.

## Change the latency
When the equipment's delay changes, as with another buffer size, call `set_latency` while the song
is stopped. Here it goes from 300 frames to 120 between two takes.

```cpp
#include <iostream>
#include "take_slicer.hpp"

struct Disk : takes::Sink {
  void begin(const takes::Start &) override {}
  void audio(std::span<const float>) override {}
  void skip() override {}
  void keep(const takes::Take &take) override {
    std::cout << take.frames << " frames at " << take.position << ", from input frame "
              << take.input_frame << "\n";
  }
};

int main() {
  takes::Slicer slicer({.channels = 1, .latency = 300, .margin = 100, .reach_back = 0,
                        .silence_level = 0.001f, .max_backlog = 500});
  Disk disk;
  auto run = [&](int blocks) {
    for (int i = 0; i < blocks; i++) {
      slicer.push(std::vector<float>(500, 0.5f));
      slicer.drain(disk);
    }
  };
  auto record_take = [&] {
    slicer.record();
    slicer.play();
    run(3);
    slicer.stop();
    run(1);  // Once the take is all in, any latency within the limits is accepted.
  };

  record_take();
  slicer.set_latency(120);
  record_take();
}
```

It prints:

    1500 frames at 0, from input frame 300
    1500 frames at 1500, from input frame 2120

- **The new latency places all that's played after the call,** until you change it again. A take
  that was played before keeps its own, even if it's still on its way in or hasn't been drained.
- **Nothing else changes.** The playhead, the loop and the punch range stay, and so does a Record
  that's waiting for Play. Input frames are still counted from the slicer's start, and no more audio
  is held. The other settings are fixed for a slicer's life.
- **A latency below 0 or above 2^31 is refused** with `slicer_Problem_bad_settings`, before any
  other reason.
- **While the song is playing, it's refused** with `slicer_Problem_busy`, recording or not.
- **Just after Stop, a lower latency may be refused as busy too,** since the next take could start
  on input that belongs to the last one. That lasts until the end of the last pass is due within the
  new latency. Keep pushing, and try again before Play. The wait from Stop is at most that pass's
  latency less the new one. Until the call is accepted, the old latency holds.
- **That wait counts input frames, not time,** so it doesn't pass while the device is closed. Let
  the last take arrive before you close the device.

## What's proved
These hold for any input and any order of events. The claims are in slicer.stet and proved.stet.

The events:
- A new slicer has the settings that it was given, and is stopped at 0, with no loop, punch range
  or recording.
- Each event does its own job and no other. `play` and `stop` start and stop the song, `record` and
  `stop_recording` the recording, `jump` moves the playhead, `set_loop` and `clear_loop` change the
  loop, and `set_punch` and `clear_punch` the range. `stop` and `finish` end both the song and the
  recording.
- Only `set_latency` changes the latency. It leaves the playhead, the loop, the punch range, Record,
  the count of input frames and the amount of audio that's held as they were.
- `set_latency` is refused in just three cases: the value is outside 0 to 2^31, the song is playing,
  or the value is so low that a pass begun now would start to arrive before the last one is all in.
  The third doesn't apply after `finish`.
- While the song plays, positions go up by one for each frame that's pushed, and round the loop.
- The frames that are recorded are those played while recording. Record also adds the last
  `reach_back` frames, apart from any before Play. Both leave out just the frames that were outside
  the punch range that was set when they were played.

The takes:
- A take's audio is the input, sample for sample. Its margins have their full length unless the
  input began or finished there.
- Each frame of a take is at the song position that was played `latency` frames before it arrived.
  Here and below, that's the latency that was set when the frame was played.
- Outside their margins, passes cover the recorded frames in order, leave none out, and share no
  frame of input, however the latency changes.
- A pass is cut wherever a recording ended, or the song went somewhere else or left the punch range,
  and nowhere else.
- A pass is skipped if it's silent outside its margins, and kept otherwise.
- A take is whole if it holds every position of its passage (the punch range, or else the loop),
  partial if it lacks one, and free if it has no passage. Its margins don't count.
- These rules only cover audio that arrives before `finish`. A pass that's still on its way in is
  cut short there, and kept or skipped by the part that arrived. If none did, it isn't reported.

Draining:
- Passes come one at a time, each as `begin`, its audio and one verdict. `keep` has the position and
  lead-in that `begin` gave, and a drain after `finish` leaves no pass open.
- A drain keeps or skips every pass whose lead-out has arrived, even while the loop is still being
  recorded. With no latency and no margin, a pass that ends at a seam, a jump or the range's end
  needs one more frame.
- Once recording has ended and `latency + margin` more frames have come, or the input has finished,
  a drain keeps or skips every recorded frame that arrived.
- After a drain, a push of up to `max_backlog` whole frames is accepted, until `finish`.

Any call:
- `jump`, `set_loop` and `set_punch` accept any position within 2^60 of 0, and any loop or range
  that isn't empty or backward. A call that's refused changes nothing.
- A drain always ends, and so do `push` and `record`.
- The library's own code never panics in a session of up to 2^56 samples. That limit is checked on
  every push, which panics beyond it.

The proofs stop at the library's C interface. A drain there means calling `read` until it gives
`nothing`, and a take's audio is what `read` put in the buffer. They take the recorder's word for the
latency and for when each event happened, and they don't cover running out of memory.

## What's only tested
- The C++ wrapper and the demo: that each call reaches the right function, and that a sink which
  throws, or calls the slicer, is given everything once. Undoing half a write is up to your sink,
  and nothing checks it.
- The demo's sink, and all that "Save to a folder" says: that saving or skipping one pass never
  deletes or changes the file of another, and that a take which is reported as saved is all in the
  file that's named. Drawn sessions check every file and the report after each call, while they
  change sinks, drop slicers, move files and fill the disk. A close that fails is only simulated.
- That a slicer which is too big for memory throws, and doesn't end the process.
- That a NaN keeps its payload bits, since the proofs count all NaNs as one value.
- Which settings are accepted, and which problem a refusal names.
- That passes which a late Record can no longer reach are forgotten, so they don't fill memory.

Generated sessions are also compared with a frame-by-frame model, in model.tests. The built library
is run through the examples above, a loopback, a seven-hour take, a one-frame loop, two hours of
punching, and a latency that goes from 2^31 to 0.
