// Cuts a studio's continuous input into takes that sit correctly on the song's timeline.

pub module
