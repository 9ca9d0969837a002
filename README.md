# walkbass

A bass player to practice with. Give it a chord chart, a tempo and a number of choruses. It saves a
WAV of a plucked walking bass with a light cymbal, and prints a listing of each note's job. The line
steers toward each coming chord, climbs and descends over several bars, and takes a different route
on every chorus.

    stet build -o tmp/walkbass
    tmp/walkbass charts/blues.txt --tempo 140 --choruses 5 --out blues.wav
    echo '|: Dm7 | G7 |1. Cmaj7 | A7 :|2. C6 | % |]' | tmp/walkbass --tempo 132 --choruses 2

The last of those saves practice.wav, and its listing begins:

    2 choruses of 8 bars at tempo 132, with seed 1

    Chorus 1 of 2
    bar beat  chord  note  E1          E2          E3    job
      1    1  Dm7    D2    .         o .           .     root of Dm7
           2         Db2   .        o  .           .     half-step approach down to C2, the flat 7th of Dm7
           3         C2    .       o   .           .     flat 7th of Dm7
           4         Ab1   .   o       .           .     half-step approach down to G1, the root of G7
      2    1  G7     G1    .  o        .           .     root of G7

The defaults are tempo 120 and 3 choruses. `--seed 2`, or any other number, gives another line. The
track starts with a bar of clicks, and a louder cymbal marks the top of each chorus.

The track only replaces a file that's empty or is a WAV. An interrupted save may leave a hidden,
unfinished file beside the track, until that track is next saved.

It exits with 1 for a mistake in the chart, and with 3 if it can't write its output. It exits with 2
for a bad option, an unreadable chart, a track that's too long, or a file of the track's name that
isn't a WAV.

## Charts

charts/ has three examples. Put spaces between the signs, and write chords in concert pitch.

    C | Dm7 G7         Two bars. Chords share a bar equally, and a line's end also ends a bar.
    C / / G7           A slash holds the chord, so C has three beats and G7 has one.
    C | %              The bar before, again.
    3/4 C              The meter from here on, in quarter notes. It starts as 4/4.
    |: C | F :|        A repeat. With :| x3 it's played three times.
    |: C |1. F :|2. G  Endings. One that's played on two passes is written 1,2.
    || and |]          Double barlines.
    # Blues in F       A line that starts with # is a comment.

Two barlines on one line with only blanks between them, or nothing, enclose an empty bar, which is
refused. The one exception is a `:|`, `||` or `|]` that's followed by `|:` or by an ending's
barline, as in `:| |:` and `:| |2.`. A count isn't a blank, so `:| x3 | F` is fine.

Chords are written the usual ways, such as `Bb`, `F#m7`, `C-7`, `Ebmaj7`, `CΔ`, `Am7b5`, `Aø`,
`Bdim7`, `C+`, `G7sus4`, `C6/9`, `Cm(maj7)`, `D7(b9,#11)`, `G7alt` and `C/E`. A fake book's `Gsus9`,
`C6-9`, `Cmi(ma7)`, `Cm9(maj7)` and `CMadd9` are read too. D.C., D.S. and codas have to be written
out.

## What's proved, and what's tested

Proved, for any bars, repeats and endings once they've been read:
- **Bars.** Every bar has exactly its number of beats. Each chord lasts for its share of the bar,
  and starts on the first beat of that share. Every downbeat starts a chord, and the chord never
  changes without starting.
- **Repeats.** If a repeat has endings, every pass has exactly one, and is followed by it. The
  passes come in order, and no bar is lost.
- **Notes.** Every chorus has one note for each beat, and there's always a note that the rules
  allow. Each chord begins on one of its own notes, and a slash chord on its written bass note.
- **Approaches.** Every approach note moves by a half step to its target on the next beat, even into
  the next chorus, and that target is a note of the chord there, or its written bass.
- **Other jobs.** A note that's planned as a chord's root, 3rd or other degree is that note. A scale
  step is in the scale that was chosen for its beat, and moves on by a half or whole step. It's
  never the root or a tone of the chord, and never contradicts the chord as it was read, as a B
  would under C7. It's never a major or minor third, as an E would be under C7sus4, unless the chord
  as it was read names that note.
- **Variety.** No bar has the same pitches as in the chorus before. They differ on its second beat,
  or its only one, though perhaps only by an octave.
- **Time.** The bass plucks each planned note once, in order, after one bar's count-in, and less
  than one sample from its true time. That proof stops at the mixer, and the samples in the file are
  only tested.
- **Options.** One line is planned, from the chart that was read, with the seed and the number of
  choruses that were given. The track and the listing are given that same line, and the track is
  given the tempo. What they then write is only tested.

The range, E1 to G3, is part of a pitch's type, so a note outside it can't exist. It's also proved
that no text makes the reader's own code overflow, index out of range, or build a bar that its
chords don't divide evenly.

Checked as it runs: that the track fits in a WAV file, before anything is planned or saved. Outside
the reader, an index or a sum that isn't proved safe is checked too, and would stop the command.

Only tested:
- Which bars and repeats a chart's text means. Generated tunes are written out, and have to be
  accepted and read back beat by beat. The order of bars is also compared with a model of a player's
  reading, on every short chart and on generated longer ones. Every two kinds of barline are tried
  side by side, to see that a blank bar is refused.
- Which notes a chord symbol means, and where each letter and degree lies. The proofs take these on
  trust, and the tests compare them with notes that are written out by hand. Each kind of chord is
  tried with every two alterations, to see that the bass heeds all of them, and that a sus or no3
  chord is given no third that it doesn't spell.
- That a chord of four or more whole bars has the scale that it would have alone. Generated charts
  are compared with a model, beat by beat.
- Taste: the choice of scales, mostly stepwise motion, the mix of jobs, the long climbs and
  descents, and how much choruses differ.
- That another seed gives another line, and another tempo the same one.
- The listing. On generated charts, each row's bar, beat, chord, note, plot, job and target are read
  back and compared with the plan. The lines that announce a repeat or an ending have fixed
  examples.
- The sound. The tests listen to the WAV for each listed pitch on its beat, for tuning and for
  clipping, and for each click, cymbal, accent and hi-hat on its exact sample, in meters from 1/4 to
  5/4.
- That a failed save never leaves half a track under the track's name. slow/longest.sh makes the
  longest track possible.
- That the track only replaces an empty file or a WAV. The command looks before it plans, and again
  once the track is written. It can't see a file that another program saves after that, while the
  track is being synced to the disk.
