# Notes

## Open questions
- Is the chart in concert pitch? A saxophonist's book may be in B flat or E flat. The spec doesn't
  say, so the bass plays the chords as they're typed.
- Should the track end on an added tonic bar? That would be a bar that the chart doesn't have, so
  the track stops with the chart's last beat, and lets that note ring.
- The spec says "writes and plays", and also "prints or saves". The command saves a WAV for any
  player, and doesn't open a sound device.

## Rules that must always hold
1. Every bar has exactly its number of beats, with one note on each.
2. Repeats and endings are taken in order, in every chorus.
3. Each chord begins on one of its own notes, or on its written bass note.
4. The line stays in the bass's range.
5. Every approach note resolves by a half step to its target, on the next beat.
6. No chorus takes the same route as the one before.
7. What I hear is what the listing says, at a tempo that never drifts.
