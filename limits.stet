// The library's limits, which are far beyond any studio's needs. That of a position is in
// playhead.stet, beside its type.

// With `max_setting_frames`, this keeps the count of samples that are held from overflowing.
export const max_channels = 4096

// The longest that any length in the settings may be, including a latency that's set later.
export const max_setting_frames = 1 << 31

pub type Latency = Int where 0 <= it <= max_setting_frames

// The most samples that a session may have, which is all that a Size can count. A frame has at
// least one, so this limits the frames too.
pub const max_session_samples = 1 << 56
