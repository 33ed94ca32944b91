# Loop Recording Take Slicer

A library for a recorder in C++. It cuts a studio's continuous input into takes that sit correctly
on the song's timeline. NOTES.md has its rules.
