# Notes

## Open questions
None.

## Rules that must always hold
1. Every bar has exactly its number of beats, with one note on each.
2. Every bar, repeat, ending and meter is played as I wrote it, in order and in every chorus, or the
   chart is refused. Where there are endings, each pass has exactly one.
3. Each chord begins on one of its own notes, or on its written bass note.
4. The line stays in the bass's range, and never goes below the lowest note that I asked for.
5. Every approach note resolves by a half step to its target, on the next beat.
6. No chorus takes the same route as the one before.
7. What I hear is what the listing says, at a tempo that never drifts.
8. The track never replaces a file of mine that has anything in it but a WAV.
9. A scale step never contradicts the chord's symbol, nor adds a third that the symbol took away.
   Over a written bass that's the chord's flat 7th or major 7th, however I spell it, it's never the
   other of those two.
10. Every chord sounds in its chorus's key, so what I read, played on my horn, fits the bass. Every
    rule of the line holds in every key, and across each change of key.
11. Every symbol that a listing shows can be typed back in, and means the same chord.

## Other rules
- A chord with no slash usually begins on its root. Ninths and above are only passed through.
- The chords on either side, long ones included, settle the scale notes that a symbol leaves open.
- A slash bass settles such a note ahead of them, by its sound, so Db/B has the scale of Db/Cb. Side
  by side, those two count as one neighbor.
- Rule 9's 7ths are the flat and the major one only. So C+/B has no Bb, but Cdim/A, whose bass is
  the diminished 7th, may get one. The other 7th is still played where it's a note of the chord, as
  in C7/B.
- The four whole bars that give a chord its own scale are counted in a row, as they're played within
  one chorus. The scale goes for its whole stretch, with any part of a bar at either end. Another
  spelling, such as D-7 after Dm7, carries the stretch on, and another bass note or extension breaks
  it.
- C11 is played as C9sus4, and an alt chord has no fifth. Cb5 is C flat with no third, so write
  C(b5) for the other meaning.
- A note that a symbol spells out and then displaces is still passed through, so Cm7sus4 and Cm(no3)
  have an Eb in their scales, and no E. C7sus4(#9) keeps its D# too. A half-step approach may be any
  note, even a third that the symbol took away.
- Gsus7, Gsus9, Gsus11 and Gsus13 are G7sus4, G9sus4, G11 and G13sus4. Gsus2 and Gsus4(9) have no
  seventh.
- C6-9 is C6/9, and Cm6-9 is Cm6/9. C7-9 and C6(-9) have a flat 9th.
- Cm(maj), Cmi(ma7) and CMI(MA7) are Cm(maj7). Cm9(maj7) is Cm(maj9), and likewise with 11 or 13.
  CMadd9 is Cadd9. Every symbol is listed as it was typed, unless its chorus is moved.
- A bar whose chords and slashes don't divide its beats evenly is refused. N.C. is refused too,
  since every beat has a note.
- An ending's number is part of its barline, so `:|2. | C` has an empty bar. So has `|| :|:`, since
  its gap is inside the repeat. `||:` and `:||:` are single barlines.
- A meter by itself isn't a bar after `:|`, `||` or `|]`, or before `|:`. Between other barlines
  it's an empty one, so `| 3/4 |1.` is refused.
- A line may end with LF, CR LF, CR or any other of Unicode's line ends.
- A `:|` with no `|:` goes back to the top, or to the end of the last repeat. Repeats don't nest.
- The last ending runs to the next `||`, `|]` or `|:`, or to the end. Every chorus takes every
  repeat and ending.
- An ending takes what `%` and `/` refer to from the last shared bar.
- The first ending may have a meter on both sides of its number, as in `| 3/4 1. 2/4 G7`. A meter
  with no bar between it and a later ending's number is that ending's own.
- A short tune may repeat an earlier chorus, though not the one just before.
- The listing numbers bars as they're written, so a repeated bar keeps its number.
- The count-in has the meter of the first bar that's played, and its first click is louder.
- The cymbal's swung note and the hi-hat go with each even-numbered beat of a bar, except the
  track's last beat. The swing evens out at fast tempos.
- The track ends with the chart's last beat, which is left to ring. No tonic bar is added.
- The command plays by saving a WAV, and opens no sound device.
- The bass is tuned to A at 440 Hz.
- The tempo is a whole number from 1 to 1000, since faster notes are too short to have a pitch. The
  length is limited only by the WAV format, to about 13 and a half hours.
- A file counts as a WAV if it begins with `RIFF`, and its 9th to 12th bytes are `WAVE`. One whose
  start can't be read is left alone, and the command exits with 3.
- The same chart, keys, seed and number of choruses give the same notes, at any tempo. Another
  number of choruses gives another line, from the first chorus on.

## Other rules, for keys and horns
- In every key, each chord's scale has the degrees that it has in the chart as typed. So the chords
  of the next key never settle a scale.
- A bar only has to differ from the earlier one moved by exactly the step, so after `--step 7` it
  may be that bar down 5. Counted in degrees, choruses differ about as much through the keys as they
  do in one.
- A chart that's retyped in the sounding key only has to make the same track if it's spelled as a
  concert listing of that key would be.
- A chorus's heading gives its distance from the typed chart, from down 5 to up 6. At no distance,
  the heading says nothing of it, and the symbols are as typed.
- In a moved chorus, all roots and basses move by one interval. It's the one that gives the chords'
  own notes the fewest sharps and flats, counted on every beat that's played, with a double as two.
  On a tie, it's the flatter. Then a root or bass that's Cb, Fb, E#, B#, a double or a triple takes
  its simpler name, so Cb is B and E## is F#. A slash bass, a 9th, an 11th and a 13th aren't
  counted.
- A moved root or bass is written with b or #, even if it was typed with ♭ or ♯.
- The rest of a symbol stays as typed, in brackets if the command would misread or refuse it. So
  Bb#11/D up 2 is C(#11)/E, and up 5 is Eb#11/G. F#b9 up 4 is Bb(b9).
- Notes are named under the chord as it's listed. A horn's names have no octave, and `sounds` names
  the black keys as flats.

## Other rules, for the lowest note
- `c2`, `C02`, `C##2` and `D♭2` are refused, since a listing never writes a note that way.
- A slash chord begins on its bass note however far the leap.
- A bar varies on its second beat, or on another if the second has only one note left.
- When a chart is refused for repeating a chorus, the message names `--lowest`, and nothing is
  saved.
