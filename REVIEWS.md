# Reviews
Each review describes the code of its time. The five bugs in the demo's sink have since been fixed,
and the owner has kept the refusal of a lower latency. The wrapper's leak after `bad_alloc` is open.

## 2027-01-08, at dfcbeb6 (a second look at the same code)
I looked where the review below didn't: at the host's side of each call, and at what a recorder does
after a failure. I found no bug in the Stet library. I found two more in the demo's sink,
hosts/cpp/take_folder.hpp, and one in the C++ wrapper. That review's three are still open.

Unless it says otherwise, a case has one channel, latency 300, margin 100, no reach, silence level
0.001, and blocks of 480 frames with a drain after each.

### Bugs, worst first
1. **Draining into a new `TakeFolder` while a pass is open deletes a kept take, or crashes.**
   - Input: folder b has a kept take-1.wav of 48,000 frames. Record 9,600 silent frames into a
     `TakeFolder` on a. Call `finish`, and drain into a new `TakeFolder` on b.
   - Right: b's take stays, since only a silent pass is thrown away (NOTES.md, rule 6). The call may
     be refused. `drain` takes a sink each time, and README.md doesn't say that it has to be the same.
   - Seen: it prints `skipped a silent pass`, with no error, and b is empty. The silent pass is still
     in a. A new `TakeFolder` on the same folder deletes that folder's take-1.wav too.
   - If the pass had sound, it prints `take-1.wav: 9300 frames`, which in b names the older take.
   - If any of its audio is still to come, the process dies with SIGSEGV. I saw that by changing
     folder straight after Stop, and by turning to another folder once a write had failed for lack
     of room.
2. **A take whose file failed to close is reported as saved by the next drain.**
   - Input: record 48,000 frames of 0.5, Stop, and push a block. Have `fclose` fail once, and drain
     again, as README.md says to. I simulated a network disk that's over its quota: a wrapped `fclose`
     cut the file to 1,024 frames, closed it and gave EDQUOT. I had no real disk that does this.
   - Right: the take isn't reported as saved (rule 1). README.md says that the repeat loses nothing.
   - Seen: the first drain throws, as it should. The second returns, and prints `take-1.wav: 48000
     frames at 0`. So it looks like a failure that the repeat mended. The demo itself exits with 1
     at the first throw, so this only reaches a recorder that tries again.
3. **A `takes::Slicer` whose constructor throws `bad_alloc` can keep all of its audio's memory.**
   - Input: limit the address space to 1,000 MiB. With 4,096 channels, no latency or margin, and a
     `max_backlog` of 512, make and destroy a slicer with a reach of 1,000. Then try 62,500, catch the
     `bad_alloc`, and try 1,000 again.
   - Right: the last one is made, as the first was, and as it is after failing at a reach of 70,000.
   - Seen: it throws too. The process has 990 MiB mapped with no slicer alive, and had 5 before.
   - It takes a size that only just fails. With 64 channels, lowering the reach by 480 frames until
     it fits hit that, and then nothing fitted. With 2 or 8 channels it didn't.

Bug 1 of the review below also happens with no file moved. I gave the sink the relative folder a, and
called `chdir("o")` during a silent pass. The skip deleted o/a/take-1.wav, which was a kept take.

### For the owner to decide
These are all in the demo's sink. README.md and NOTES.md name none of them.
- **An interrupted demo loses where its takes go.** With its report sent to a file, SIGINT or SIGTERM
  during the third take left two complete takes and an empty report. The WAV files have no position.
- **A take too long for a WAV file stops the slicer for good.** At 6 h 13 min of 48 kHz, the sink
  throws, and then does so at every drain, even after Stop and `finish`. Pushes are soon refused, and
  the 4 GiB on disk is never reported. Should a recorder have a way to give up on one pass?
- **A take's name is given out again.** I renamed take-1.wav after the first take, and deleted it
  after the second. The report had three takes called take-1.wav, at three positions.
- **Stereo is saved as mono, with no error.** Only the header's comment says that the sink is mono,
  and README.md's first example has two channels. 48,200 frames became a mono file of 96,400.

### Tried, with no fault
- 32 floating-point modes of the caller (flush to zero, denormals as zero, each rounding, traps on),
  each with 10 silence levels and 15 samples at the edges. Every verdict and bit was right, and the
  caller and the sink kept their mode, even after `bad_alloc`.
- The C interface without the wrapper: 351,648 passes, with one click at each sample in and around
  them, 1 to 17 channels, and buffers that aren't whole frames and end at an unmapped page.
- Eight threads at once, each with slicers that are made on one thread and drained on another, among
  constructors that fail.
- Those three again with the release, in a plug-in built with `-ffast-math -flto` and loaded by `dlopen`.
- A late Record that reaches back over 2^31 samples (64 channels, 9 GB), checking every sample.
- Twelve hours of punching with a jump every 64 frames. Memory stayed at 3 MB.
- The demo with its standard streams closed, and in a folder of 100,000 takes' names, among them a
  pipe and a folder.

## 2027-01-07, at 18e2c2c (after `set_latency`)
I found no bug in the library or its C++ wrapper. I found three in the demo's sink,
hosts/cpp/take_folder.hpp, which README.md offers as a pattern. Each loses audio with no warning.

### Bugs, worst first
1. **Skipping a silent pass can delete another session's kept take.**
   - Input: start `demo takes`, and pause it (SIGSTOP) while its silent pass is going into
     take-2.wav. Run `mv takes old`, run a second `demo takes` to its end, and resume the first.
   - Right: the six takes that are reported are all on disk. A pass is only thrown away if it was
     silent (NOTES.md, rule 6), and README.md says that this sink overwrites no take.
   - Seen: both exit with 0, and five takes are left. The second session's take-2.wav is gone, and a
     take of the first has its name. The silent pass is still there, as old/take-2.wav.
   - Also seen with two `TakeFolder`s on one folder: delete A's take-1.wav during its silent pass,
     let B keep 48,000 frames, and stop A. The folder is then empty.
2. **A take whose file is replaced while it's recorded is reported as saved in full.**
   - Input: start `demo takes`, and pause it early in take-1.wav. Copy that file, and rename the
     copy over it, as a program that syncs or tags files may. Resume the demo.
   - Right: take-1.wav has the whole take (rule 1), or the demo says that it couldn't save it.
   - Seen: it prints `take-1.wav: 192000 frames at 384000` and exits with 0. The file has 1,024
     frames, and the rest is nowhere.
3. **A sink that's used for a second slicer writes over the first one's unfinished take.**
   - Input: with one channel, latency 300 and margin 100, record 48,000 frames of 0.5 into a
     `TakeFolder`, Stop and drain. take-1.wav plays, and has 47,800 frames. Destroy the slicer without
     `finish`, as when an exception for a lost device unwinds it. With a new slicer (no latency or
     margin) and the same sink, record 1,000 frames of 0.25, finish and drain.
   - Right: the new take gets its own file, or is refused. README.md does ask for `finish`, but the
     first pass had sound, was already on disk and was never skipped (rules 4 and 6).
   - Seen: no error. There's only take-1.wav, and it now plays the 1,000 frames of 0.25.

### For the owner to decide
README.md or NOTES.md names each of these gaps. I tried them, and each could hurt a user.
- **A lower latency is refused just after Stop** (the open question in NOTES.md). The wait counts
  input frames, so it never ends while the device is closed to change its buffer size. After a take
  at 1,024, setting 128 was refused until 896 more frames were pushed. If Play comes first, the whole
  next take is placed by 1,024, so it's 896 frames out. A silent pass holds it up too: after one at a
  mistyped 4,800,000, setting 480 took 100 s of input at 48 kHz.
- **`finish` straight after Stop drops what's still on its way in.** At a latency of 1,024, a pass of
  48,000 frames gave a `free` take of 46,976, and only its lead-out of 0 shows the loss. A pass of
  1,000 frames gave neither a take nor a skip. Should the recorder be told?
- **A refused block that's dropped misplaces all that follows.** With a `max_backlog` of one block,
  as in README.md's examples, one throw from the sink gets the next push refused. Dropping that
  block left the playhead at 512 after 768 frames. Should the examples leave more room?
- **Passes take memory beyond the audio, and running out ends the process.** It takes an extreme
  loop to matter: one frame, with a reach of 2,880,000, peaked at 490 MB for 12 MB of audio.

These three were settled in the ticket on punching, and still behave as NOTES.md says:
- A loop that's cleared exactly at its end, with no `jump`, put the next take at 0 and not at 100.
- A sink that threw without undoing half a write kept a take of 10 frames with 15 in its file.
- Record after Stop recovered nothing.

### Tried, with no fault
- 200,000 random sessions from C++, against my own frame-by-frame model, in both the plain build and
  the release: 812,276 takes, 807,052 skips and 1.4 million changes of latency, 200,779 of them with
  a take on its way in. Every sample, position, margin, coverage, refusal and time of verdict agreed.
  They had many events on one frame, settings of 0, empty pushes, late drains, a sink that throws,
  random sample bits, samples at the silence level, positions near 2^60, and calls after `finish`.
  valgrind found nothing in 1,000 of them.
- The limits: 4,096 channels, every length at 2^31 (`bad_alloc`), and the least and greatest int64
  as a latency and a position.
- Changing just the latency, the reach or the margin of a two-minute session. The slowest took 1.1 s.
- The demo twice in one folder, with an accent and a space in its name, with an empty name, and with
  a file in place of the folder.
