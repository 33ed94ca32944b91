# Notes

## Open questions about the spec
- **How far does a late Record reach?** The spec says "recent audio". Here Record acts as if it had
  been pressed `reach_back` frames earlier, even across a loop's seam or a jump, since a spare
  fragment is cheaper than a lost performance. It doesn't reach across Stop, so Record pressed
  after Stop recovers nothing.
- **May the recorder see a silent pass at all?** Nobody knows that a pass is silent until it's over,
  and holding it back would need memory without limit. So every pass is streamed to the recorder's
  disk, and ends with a verdict: keep it as a take, or skip it.
- **What is silence?** Here, a pass in which no sample of any channel is beyond `silence_level`.
  One click is enough to keep a pass.
- **Which comes first at a loop's end, going round or a change to the loop?** Here, going round. A
  recorder that does it the other way has to `jump` after the change, as README.md says, or its
  takes are out of place with no warning. `set_loop` and `clear_loop` could require the position.
- **Should the library help a sink to repeat a write?** Here the sink has to undo half a write
  itself, or the take is kept with that part twice. `Sink::audio` could be given the block's offset.

## Rules that must always hold
1. What I played is what's in the take. Kept audio is never altered.
2. My take sits on the exact sample of the song that I was hearing, once the stated delay is
   allowed for.
3. From one pass to the next, no sample is lost and none is in both, outside their fade margins.
4. If I stop in the middle of a pass, I keep what I played, including what was still on its way in.
5. If Record comes late, the take still has what I'd just played.
6. A pass is only thrown away if it was silent.

## Other rules that a user would notice
- A pass is a stretch of recording over consecutive song positions. So a run-in from before the loop
  is part of the first pass, and a jump to where the playhead already is cuts nothing.
- A pass is kept or skipped by the first drain after its lead-out has arrived, even while the loop
  is still being recorded. If `latency + margin` is 0, one that ends at a seam or a jump waits for
  the next frame, since only that shows it's over.
- A loop includes its start and not its end. The playhead goes back as soon as the loop's last frame
  is played. A playhead that's already at or past the end plays on.
- Stop also ends recording, and leaves the playhead where it is. Record while stopped waits for Play.
- Ending a recording and starting another always makes two takes. The second reaches back no
  further than the end of the first.
- A margin is real input, and is never padded or faded. Sound in a margin doesn't keep a pass.
- A sample that's NaN counts as sound.
- If the input finishes early, a pass keeps the part that arrived. One of which nothing arrived
  isn't reported.
- Settings are fixed for a slicer's life. For another latency, finish it and make a new one.
- Song positions may be negative. To keep arithmetic from overflowing, a position that's given is
  within 2^60 of 0, there are at most 4,096 channels, and each length in the settings is at most 2^31.
