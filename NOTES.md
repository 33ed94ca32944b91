# Notes

## Open questions about the spec
None.

## Rules that must always hold
1. What I played is what's in the take. Kept audio is never altered.
2. My take sits on the exact sample of the song that I was hearing, once the stated delay is
   allowed for.
3. From one pass to the next, no sample that I record is lost and none is in both, outside their
   fade margins.
4. If I stop in the middle of a pass, I keep what I played, including what was still on its way in.
5. If Record comes late, the take still has what I'd just played, inside the range if I was
   punching.
6. A pass is only thrown away if it was silent.
7. When I punch, every frame that I record inside the range is in exactly one pass, and no frame
   from outside it is in any, apart from margins.
8. A take that's called whole has every sample of its passage, and one that's called partial lacks
   some.
9. A punched take is still my unaltered audio, on the exact sample of the song that I was hearing.
10. What I play after a change of latency is placed by the new latency.
11. A change of latency leaves my playhead, loop, punch range and Record as they were.
12. Saving or skipping one pass never deletes or changes the file of another.
13. If the report says that my take was saved, the file that it names held all of it at that time.

## Other rules that a user would notice
- A pass is a stretch of recording over consecutive song positions. So a run-in from before the loop
  is part of the first pass, and a jump to where the playhead already is cuts nothing.
- A pass is kept or skipped by the first drain after its lead-out has arrived, even while the loop
  is still being recorded. If `latency + margin` is 0, one that ends at a seam, a jump or the punch
  range's end waits for the next frame, since only that shows it's over.
- Every pass is streamed to the recorder, even a silent one, and ends with a verdict: keep it as a
  take, or skip it.
- A pass is silent if no sample of any channel is beyond `silence_level`. One click keeps it.
- A loop includes its start and not its end. The playhead goes back as soon as the loop's last frame
  is played, before any change to the loop at that frame. A recorder that does it the other way has
  to `jump` after the change. A playhead that's already at or past the end plays on.
- Record acts as if it had been pressed `reach_back` frames earlier, even across a seam or a jump.
  That counts frames played, in the punch range or not. It doesn't reach across Stop, so Record
  pressed after Stop recovers nothing.
- Stop also ends recording, and leaves the playhead where it is. Record while stopped waits for Play.
- Ending a recording and starting another always makes two takes. The second reaches back no
  further than the end of the first.
- A margin is real input, and is never padded or faded. Sound in a margin doesn't keep a pass.
- A sample that's NaN counts as sound.
- If the input finishes early, a pass keeps the part that arrived. One of which nothing arrived
  isn't reported.
- A sink that throws has to undo half a write itself, or the take is kept with that part twice.
- Every setting but the latency is fixed for a slicer's life.
- Song positions may be negative. To keep arithmetic from overflowing, a position that's given is
  within 2^60 of 0, there are at most 4,096 channels, and each length in the settings is at most 2^31.

Punching:
- A punch range includes its start and not its end. One that's empty or backward is refused, with a
  reason of its own. A new slicer has none.
- The range stays until it's replaced or cleared. It may lie anywhere, and never moves the playhead
  or turns Record on or off.
- While there's a range, frames outside it are in no pass, so they give neither takes nor skips.
  Margins still reach outside it.
- Each frame is judged by the range that was set when it was played, even if that changes before
  its audio arrives, or before a late Record reaches it.
- A pass also ends where the song leaves the range. A change of range that leaves no frame out cuts
  nothing.
- A take's passage is the range that was set when the last frame of its pass was played, whether or
  not that frame arrived, or else the loop of that time. The take is whole if it holds every
  position of its passage outside its margins, partial if it doesn't, and free if it has no passage.
  A partial take is kept like any other.

Changing the latency:
- A new latency takes effect at once, and stays until it's changed again. Input frames go on being
  counted from the slicer's start, and no more audio is held.
- A pass keeps the latency that it was played with, for its place and for the time of its verdict,
  even if that changes before its audio has arrived or been drained.
- A latency outside the settings' limits is refused as a bad setting, before any other reason. Any
  other, even the present one, is refused as busy while the song is playing.
- While the song is stopped, a latency is refused as busy only if it's less than the number of input
  frames that have yet to come before the last recorded pass is all in, not counting its lead-out.
  After `finish`, none are to come.

Saving to a folder:
- A pass belongs to the sink whose `begin` succeeded. A `begin` that fails leaves no file, so its
  repeat may go to another sink.
- A take counts as saved if its name is a link to its file, or a copy that has every byte of it. A
  skip leaves such a link or copy alone.
- A take is reported as not saved if some of its audio was drained into a recorder's own sink.
- If a take's name is free again when the next pass begins, that pass gets it, even if the take was
  reported as not saved.
- A folder that's moved or deleted isn't made again. No pass can begin in it until it's back.
