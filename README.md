# walkbass

A bass player to practice with. Give it a chord chart, a tempo and a number of choruses. It saves a
WAV of a plucked walking bass with a light cymbal, and prints a listing of each note's job. The line
steers toward each coming chord, climbs and descends over several bars, and takes a different route
on every chorus.

    stet build -o tmp/walkbass
    tmp/walkbass charts/blues.txt --tempo 140 --choruses 5 --out blues.wav
    echo '|: Dm7 | G7 |1. Cmaj7 | A7 :|2. C6 | % |]' | tmp/walkbass --tempo 132 --choruses 2

The last of those saves practice.wav, and its listing begins:

    2 choruses of 8 bars at tempo 132, with seed 1

    Chorus 1 of 2
    bar beat  chord  note  E1          E2          E3    job
      1    1  Dm7    D2    .         o .           .     root of Dm7
           2         Db2   .        o  .           .     half-step approach down to C2, the flat 7th of Dm7
           3         C2    .       o   .           .     flat 7th of Dm7
           4         Ab1   .   o       .           .     half-step approach down to G1, the root of G7
      2    1  G7     G1    .  o        .           .     root of G7

The defaults are tempo 120 and 3 choruses. `--seed 2`, or any other number, gives another line. The
track starts with a bar of clicks, and a louder cymbal marks the top of each chorus.

It exits with 1 for a mistake in the chart, with 2 for a bad option, an unreadable chart or a track
that's too long, and with 3 if it can't write its output.

## Charts

charts/ has three examples. Put spaces between the signs, and write chords in concert pitch.

    C | Dm7 G7         Two bars. Chords share a bar equally, and a line's end also ends a bar.
    C / / G7           A slash holds the chord, so C has three beats and G7 has one.
    C | %              The bar before, again.
    3/4 C              The meter from here on, in quarter notes. It starts as 4/4.
    |: C | F :|        A repeat. With :| x3 it's played three times.
    |: C |1. F :|2. G  Endings. One that's played on two passes is written 1,2.
    || and |]          Double barlines.
    # Blues in F       A line that starts with # is a comment.

Chords are written the usual ways, such as `Bb`, `F#m7`, `C-7`, `Ebmaj7`, `CΔ`, `Am7b5`, `Aø`,
`Bdim7`, `C+`, `G7sus4`, `C6/9`, `Cm(maj7)`, `D7(b9,#11)`, `G7alt` and `C/E`. D.C., D.S. and codas
have to be written out.

## What's proved, and what's tested

Proved, for any bars, repeats and endings once they've been read:
- Every bar has exactly its number of beats, and each chord in it starts on its own beat.
- Each pass of a repeat is followed by that pass's ending, in order, and no bar is lost.
- Every chorus has one note for each beat, and there's always a note that the rules allow.
- Each chord begins on one of its own notes, and a slash chord on its written bass note.
- Every approach note moves by a half step to its target on the next beat, even into the next
  chorus, and that target is a note of the chord there.
- A note that's planned as a chord's root, 3rd or other degree is that note, and a scale step moves
  on by a half or whole step.
- A bar's second beat (or its only one) is never the same pitch as in the chorus before.
- The sample that's worked out for a beat's start is less than one sample from its true time.

The range, E1 to G3, is part of a pitch's type, so a note outside it can't exist.

Only tested:
- Reading the chart, and which notes a chord symbol means. The order of bars is compared with a
  model of a player's reading, on every short chart and on generated longer ones.
- Taste: the choice of scales, mostly stepwise motion, the mix of jobs, the long climbs and
  descents, and how much choruses differ.
- The listing's words, and the sound. The tests listen to the WAV for each listed pitch on its beat,
  for the cymbal's pattern and for clipping.
- That a failed save never leaves half a track. slow/longest.sh makes the longest track possible.
