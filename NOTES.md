# Notes

## Open questions
None.

## Rules that must always hold
1. Every bar has exactly its number of beats, with one note on each.
2. Repeats and endings are taken in order, in every chorus. Where there are endings, each pass has
   exactly one.
3. Each chord begins on one of its own notes, or on its written bass note.
4. The line stays in the bass's range.
5. Every approach note resolves by a half step to its target, on the next beat.
6. No chorus takes the same route as the one before.
7. What I hear is what the listing says, at a tempo that never drifts.
8. The track never replaces a file of mine that has anything in it but a WAV.
9. Every bar that I write is played, or the chart is refused.
10. A scale step never contradicts the chord's symbol, nor adds a third that the symbol took away.
11. Every chord sounds in its chorus's key: what I read, played on my horn, fits the bass.
12. Every rule of the line holds in every key, and across each change of key.
13. No track has a note below the lowest that I asked for.
14. Without `--lowest`, or with `--lowest E1`, the listing and the track are the same as if there
    were no such option, and come as quickly.
15. Repeats, endings and meters are played as I wrote them, or the chart is refused.
16. No scale step contradicts a written bass that's the chord's 7th, however I spell it.
17. Every symbol that a listing shows can be typed back in, and means the same chord.

## Other rules
- A slash chord always begins on its bass note. Other chords usually begin on the root, and
  otherwise on another of their notes. Ninths and above are only passed through.
- A chord that's held over a barline begins again there, so every downbeat is a chord note.
- The chords on either side, long ones included, settle the scale notes that a symbol leaves open.
- A slash bass settles such a note ahead of them, by its sound, so Db/B has the scale of Db/Cb. Over
  a bass that's the flat or major 7th, the other 7th is no scale step, so C+/B has no Bb. It's still
  played where it's a note of the chord, as in C7/B.
- A chord that fills four or more whole bars in a row, as they're played within one chorus,
  takes the scale that it would have alone in a chart. That goes for its whole stretch, with any
  part of a bar at either end. Another spelling, such as D-7 after Dm7, carries the stretch on, and
  another bass note or extension breaks it.
- C11 is played as C9sus4, and an alt chord has no fifth. Cb5 is C flat with no third, so write
  C(b5) for the other meaning.
- Under a sus, 5 or no3 chord, or one that's played as a sus, no scale step is a major or minor
  third, unless the symbol spells that note, as Cm7sus4, Cm(no3) and C7sus4(#9) do. A half-step
  approach may be any note.
- A note that a symbol spells out and then displaces is still passed through, so Cm7sus4 has an Eb
  in its scale, and no E. Cm(maj) is Cm(maj7).
- Gsus7, Gsus9, Gsus11 and Gsus13 are G7sus4, G9sus4, G11 and G13sus4. Gsus2 and Gsus4(9) have no
  seventh.
- C6-9 is C6/9, and Cm6-9 is Cm6/9. C7-9 and C6(-9) have a flat 9th.
- Cmi(ma7) and CMI(MA7) are Cm(maj7). Cm9(maj7) is Cm(maj9), and likewise with 11 or 13. CMadd9 is
  Cadd9. Every symbol is listed as it was typed, unless its chorus is moved.
- A bar whose chords and slashes don't divide its beats evenly is refused. N.C. is refused too,
  since every beat has a note.
- An ending's number is part of its barline, so `:|2. | C` has an empty bar. So has `|| :|:`, since
  its gap is inside the repeat. `||:` and `:||:` are single barlines.
- A meter by itself isn't a bar after `:|`, `||` or `|]`, or before `|:`. Between other barlines
  it's an empty one.
- A line may end with LF, CR LF, CR or any other of Unicode's line ends.
- A `:|` with no `|:` goes back to the top, or to the end of the last repeat. Repeats don't nest.
- The last ending runs to the next `||`, `|]` or `|:`, or to the end. Every chorus takes every
  repeat and ending.
- An ending takes what `%` and `/` refer to from the last shared bar, and its meter too, unless one
  is written ahead of the first ending's number. `| 3/4 |1.` has an empty bar.
- The first ending may have a meter on both sides of its number, as in `| 3/4 1. 2/4 G7`. A meter
  with no bar between it and a later ending's number is that ending's own.
- A change of octave is enough to vary a bar. A short tune may repeat an earlier chorus, though not
  the one just before.
- The listing numbers bars as they're written, so a repeated bar keeps its number.
- The count-in has the meter of the first bar that's played, and its first click is louder.
- The cymbal's swung note and the hi-hat go with each even-numbered beat of a bar, except the
  track's last beat. The swing evens out at fast tempos.
- The track ends with the chart's last beat, which is left to ring. No tonic bar is added.
- The command plays by saving a WAV, and opens no sound device.
- The bass is tuned to A at 440 Hz.
- The tempo is a whole number from 1 to 1000, since faster notes are too short to have a pitch. The
  length is limited only by the WAV format, to about 13 and a half hours.
- A file counts as a WAV if it begins with `RIFF`, and its 9th to 12th bytes are `WAVE`. One whose
  start can't be read is left alone, and the command exits with 3.
- The same chart, keys, seed and number of choruses give the same notes, at any tempo. Another
  number of choruses gives another line, from the first chorus on.

## Other rules, for keys and horns
- In every key, each chord's scale has the degrees that it has in the chart as typed. So the chords
  of the next key never settle a scale.
- Where the key changes, no bar has the pitches that it had in the chorus before, nor those pitches
  moved by the step, unless `--lowest` leaves it no choice. The step is exactly N, so after
  `--step 7` a bar may be the earlier one down 5. Counted in degrees, choruses differ about as much
  as they do in one key.
- A run that stays in one key makes the same track as the chart retyped in the sounding key, where
  that has the same scales. Retyped means spelled as a concert listing of that key would be.
- A chorus's heading gives its distance from the typed chart, from down 5 to up 6. At no distance,
  the heading says nothing of it, and the symbols are as typed.
- In a moved chorus, all roots and basses move by one interval. It's the one that gives the chords'
  own notes the fewest sharps and flats, counted on every beat that's played, with a double as two.
  On a tie, it's the flatter. Then a root or bass that's Cb, Fb, E#, B#, a double or a triple takes
  its simpler name, so Cb is B and E## is F#. A slash bass, a 9th, an 11th and a 13th aren't counted.
- A moved root or bass is written with b or #, even if it was typed with ♭ or ♯.
- The rest of a symbol stays as typed, in brackets if the command would misread or refuse it. So
  Bb#11/D up 2 is C(#11)/E, and up 5 is Eb#11/G. F#b9 up 4 is Bb(b9).
- Notes are named under the chord as it's listed. A horn's names have no octave, and `sounds` names
  the black keys as flats.

## Other rules, for the lowest note
- The note is written as in a concert listing, so `c2`, `C02`, `C##2` and `D♭2` are refused.
- The line's climbs and descents shrink to fit the range. With `--lowest C2`, the sample blues moves
  by step, and meets new chords on their roots, nearly as often as it does without.
- From `--lowest A1` up, some notes have only one octave left. A slash chord still begins on its bass
  note, however far the leap. A bar still varies, on another beat if its second can't.
- A bar may repeat, as it was or moved by the step, only if each of its beats starts a slash chord or
  has a chord of fewer than three notes. A bar of slash chords alone repeats only if no choice of
  octaves would vary it in every chorus.
- If a whole chorus would repeat the one before in that way, the command exits with 2, names
  `--lowest` and saves nothing. With `--step`, that can happen though some other line would have
  done, since each bar is varied by itself, and only bars of slash chords look ahead.
