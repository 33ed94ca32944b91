# Notes

## Rules that must always hold
1. What I played is what's in the take, punched or not. Kept audio is never altered.
2. My take, punched or not, sits on the exact sample of the song that I was hearing, once the
   latency that was set when I played it is allowed for.
3. Fade margins aside, every frame that I record is in exactly one pass, so none is lost or shared.
   When I punch, no frame from outside the range is in any.
4. If I stop in the middle of a pass, I keep what I played, including what was still on its way in.
5. If Record comes late, the take still has what I'd just played, inside the range if I was
   punching.
6. A pass is only thrown away if it was silent.
7. A take that's called whole has every sample of its passage, and one that's called partial lacks
   some.
8. A change of latency leaves my playhead, loop, punch range and Record as they were.
9. Saving or skipping one pass never deletes or changes the file of another.
10. If the report says that my take was saved, the file that it names held all of it at that time.

## Other rules that a user would notice
- A run-in from before the loop is part of the first pass.
- A loop includes its start and not its end. A playhead that's already past the end plays on.
- One sample of any channel keeps a pass if it's beyond `silence_level`, or is NaN.
- A late Record reaches back across the loop's end or a jump, but not across Stop. So Record pressed
  after Stop recovers nothing, and waits for Play.
- Ending a recording and starting another always makes two passes. The second reaches back no
  further than the end of the first.
- A take's passage is that of its pass's last frame, even if the input finished before that arrived.
- There are at most 4,096 channels, and each length in the settings is at most 2^31.
- A position that's further than 2^60 from 0 is refused as `bad_position`, even in a loop or a range
  that's also backward.

Saving to a folder:
- A pass belongs to the sink whose `begin` succeeded. A `begin` that fails leaves no file, so its
  repeat may go to another sink.
- A take counts as saved if its name is a link to its file, or a copy that has every byte of it. A
  skip leaves such a link or copy alone.
- A skip is reported as usual even if its file is no longer under its name.
- A take is reported as not saved if some of its audio was drained into a recorder's own sink.
- The line for a take that isn't saved is flushed before the drain throws.
- A folder that's moved or deleted isn't made again. No pass can begin in it until it's back.
