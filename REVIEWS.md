# Reviews

## 2027-01-07, at 18e2c2c (after `set_latency`)
I found no bug in the library or its C++ wrapper. I found three in the demo's sink,
hosts/cpp/take_folder.hpp, which README.md offers as a pattern. Each loses audio with no warning.

### Bugs, worst first
1. **Skipping a silent pass can delete another session's kept take.**
   - Input: start `demo takes`, and pause it (SIGSTOP) while its silent pass is going into
     take-2.wav. Run `mv takes old`, run a second `demo takes` to its end, and resume the first.
   - Right: the six takes that are reported are all on disk. A pass is only thrown away if it was
     silent (NOTES.md, rule 6), and README.md says that this sink overwrites no take.
   - Seen: both exit with 0, and five takes are left. The second session's take-2.wav is gone, and a
     take of the first has its name. The silent pass is still there, as old/take-2.wav.
   - Also seen with two `TakeFolder`s on one folder: delete A's take-1.wav during its silent pass,
     let B keep 48,000 frames, and stop A. The folder is then empty.
2. **A take whose file is replaced while it's recorded is reported as saved in full.**
   - Input: start `demo takes`, and pause it early in take-1.wav. Copy that file, and rename the
     copy over it, as a program that syncs or tags files may. Resume the demo.
   - Right: take-1.wav has the whole take (rule 1), or the demo says that it couldn't save it.
   - Seen: it prints `take-1.wav: 192000 frames at 384000` and exits with 0. The file has 1,024
     frames, and the rest is nowhere.
3. **A sink that's used for a second slicer writes over the first one's unfinished take.**
   - Input: with one channel, latency 300 and margin 100, record 48,000 frames of 0.5 into a
     `TakeFolder`, Stop and drain. take-1.wav plays, and has 47,800 frames. Destroy the slicer without
     `finish`, as when an exception for a lost device unwinds it. With a new slicer (no latency or
     margin) and the same sink, record 1,000 frames of 0.25, finish and drain.
   - Right: the new take gets its own file, or is refused. README.md does ask for `finish`, but the
     first pass had sound, was already on disk and was never skipped (rules 4 and 6).
   - Seen: no error. There's only take-1.wav, and it now plays the 1,000 frames of 0.25.

### For the owner to decide
README.md or NOTES.md names each of these gaps. I tried them, and each could hurt a user.
- **A lower latency is refused just after Stop** (the open question in NOTES.md). The wait counts
  input frames, so it never ends while the device is closed to change its buffer size. After a take
  at 1,024, setting 128 was refused until 896 more frames were pushed. If Play comes first, the whole
  next take is placed by 1,024, so it's 896 frames out. A silent pass holds it up too: after one at a
  mistyped 4,800,000, setting 480 took 100 s of input at 48 kHz.
- **`finish` straight after Stop drops what's still on its way in.** At a latency of 1,024, a pass of
  48,000 frames gave a `free` take of 46,976, and only its lead-out of 0 shows the loss. A pass of
  1,000 frames gave neither a take nor a skip. Should the recorder be told?
- **A refused block that's dropped misplaces all that follows.** With a `max_backlog` of one block,
  as in README.md's examples, one throw from the sink gets the next push refused. Dropping that
  block left the playhead at 512 after 768 frames. Should the examples leave more room?
- **Passes take memory beyond the audio, and running out ends the process.** It takes an extreme
  loop to matter: one frame, with a reach of 2,880,000, peaked at 490 MB for 12 MB of audio.

These three were settled in the ticket on punching, and still behave as NOTES.md says:
- A loop that's cleared exactly at its end, with no `jump`, put the next take at 0 and not at 100.
- A sink that threw without undoing half a write kept a take of 10 frames with 15 in its file.
- Record after Stop recovered nothing.

### Tried, with no fault
- 200,000 random sessions from C++, against my own frame-by-frame model, in both the plain build and
  the release: 812,276 takes, 807,052 skips and 1.4 million changes of latency, 200,779 of them with
  a take on its way in. Every sample, position, margin, coverage, refusal and time of verdict agreed.
  They had many events on one frame, settings of 0, empty pushes, late drains, a sink that throws,
  random sample bits, samples at the silence level, positions near 2^60, and calls after `finish`.
  valgrind found nothing in 1,000 of them.
- The limits: 4,096 channels, every length at 2^31 (`bad_alloc`), and the least and greatest int64
  as a latency and a position.
- Changing just the latency, the reach or the margin of a two-minute session. The slowest took 1.1 s.
- The demo twice in one folder, with an accent and a space in its name, with an empty name, and with
  a file in place of the folder.
