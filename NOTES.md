# Notes

## Open questions about the spec
- **How far does a late Record reach?** The spec says "recent audio". Here Record acts as if it had
  been pressed `reach_back` frames earlier, even across a loop's seam or a jump, since a spare
  fragment is cheaper than a lost performance. It doesn't reach across Stop, so Record pressed
  after Stop recovers nothing.
- **May the recorder see a silent pass at all?** Nobody knows that a pass is silent until it's over,
  and holding it back would need memory without limit. So every pass is streamed to the recorder's
  disk, and ends with a verdict: keep it as a take, or skip it.
- **What is silence?** Here, a pass in which no sample of any channel is beyond `silence_level`.
  One click is enough to keep a pass.

## Rules that must always hold
1. What I played is what's in the take. Kept audio is never altered.
2. My take sits on the exact sample of the song that I was hearing, once the stated delay is
   allowed for.
3. From one pass to the next, no sample is lost and none is in both, outside their fade margins.
4. If I stop in the middle of a pass, I keep what I played, including what was still on its way in.
5. If Record comes late, the take still has what I'd just played.
6. A pass is only thrown away if it was silent.
