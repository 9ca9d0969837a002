# walkbass

walkbass is a bass player to practice with. You give it a chord chart, a tempo and a number of
choruses, which are trips through the tune. It saves a WAV file of a plucked walking bass with a
light cymbal, and prints a listing that explains each note's job. The line steers toward each coming
chord, climbs and descends over several bars, and takes a different route on every chorus.

## Making a track

Build the program from this folder, and then give it a chart:

    stet build -o tmp/walkbass
    echo '|: Dm7 | G7 |1. Cmaj7 | A7 :|2. C6 | % |]' | tmp/walkbass --tempo 132 --choruses 2

That saves the track as practice.wav, which you can open in any audio player. The track starts with
a bar of clicks, and a louder cymbal marks the top of each chorus. The listing has a row for each
beat, where the `o` plots the note from low on the left to high on the right. It begins like this:

    2 choruses of 8 bars at tempo 132, with seed 1

    Chorus 1 of 2
    bar beat  chord  note  E1          E2          E3    job
      1    1  Dm7    D2    .         o .           .     root of Dm7
           2         Db2   .        o  .           .     half-step approach down to C2, the flat 7th of Dm7
           3         C2    .       o   .           .     flat 7th of Dm7
           4         Ab1   .   o       .           .     half-step approach down to G1, the root of G7
      2    1  G7     G1    .  o        .           .     root of G7

A chart can also come from a file, and `--out` gives the track another name:

    tmp/walkbass charts/blues.txt --tempo 140 --choruses 5 --out blues.wav

Unless you say otherwise, the tempo is 120 and there are 3 choruses. The same command always gives
the same line, so add `--seed 2`, or any other number, for another. `--help` lists every option.

## Writing a chart

A chart is plain text, and charts/ has four examples. Put spaces between the signs, and write the
chords in concert pitch, unless you name your horn.

    C | Dm7 G7         These are two bars. Chords share a bar equally, and a line's end ends a bar.
    C / / G7           A slash holds the chord, so C has three beats and G7 has one.
    C | %              A percent sign plays the bar before again.
    3/4 C              A meter, in quarter notes, holds from here on. A chart starts in 4/4.
    |: C | F :|        A repeat is played twice, or three times if it ends with :| x3.
    |: C |1. F :|2. G  Endings are numbered. One that's played on two passes is written 1,2.
    || and |]          These are double barlines.
    # Blues in F       A line that starts with # is a comment.

Chords are written the usual ways, such as `Bb`, `F#m7`, `C-7`, `Ebmaj7`, `CΔ`, `Am7b5`, `Aø`,
`Bdim7`, `C+`, `G7sus4`, `C6/9`, `Cm(maj7)`, `D7(b9,#11)`, `G7alt` and `C/E`. A fake book's `Gsus9`,
`C6-9`, `Cmi(ma7)`, `Cm9(maj7)` and `CMadd9` are read too. A letter with two flats or two sharps
after it is refused, so for `Bbb6` write `A6` or `Bb(b6)`. D.C., D.S. and codas have to be written
out.

A line with nothing but one letter from A to G, apart from blanks, is refused if any later line has
a barline outside a comment, since it could be a section's label. Write `# A` for a label, or
`| A |` for a bar. Any other lone letter is a bar.

A repeat needs a bar of its own before its first ending. A meter that's written after the last
shared bar and before the first ending's number, as in `| 3/4 1. G7`, holds for every ending and
from there on. One after a number, as in `|1. 3/4 G7`, doesn't reach the next ending.

Two barlines on one line with only blanks between them, or nothing, enclose an empty bar, which is
refused. The one exception is a `:|`, `||` or `|]` that's followed by `|:` or by an ending's
barline, as in `:| |:` and `:| |2.`. A count isn't a blank, so `:| x3 | F` is fine.

## Horns and keys

If you play a saxophone, you can type the chart as you read it. You can also move the tune to
another key, or through several.

    --horn NAME    This says whose pitch the chart is written in. It's concert (the default), alto
                   or baritone, whose written C sounds as Eb, or tenor or soprano, whose
                   written C sounds as Bb.
    --transpose N  This moves the whole tune N half steps, upward if positive.
    --step N       This moves it N more after each chorus.
    --every K      This takes that step only after every K choruses. It needs --step.

N is from -11 to 11, and K is 1 or more. The options all combine. This takes a blues for alto
round the cycle of fourths, through all twelve keys, with one count-in and no pause:

    tmp/walkbass charts/alto-blues.txt --horn alto --step 5 --choruses 12

    12 choruses of 12 bars at tempo 120, with seed 1, for alto

    Chorus 1 of 12
    bar beat  chord   note  sounds  E1          E2          E3    job
      1    1  G7      G     Bb1     .     o     .           .     root of G7
           2          A     C2      .       o   .           .     scale step (2nd) up to B
           3          B     D2      .         o .           .     3rd of G7
           4          Db    E2      .           o           .     half-step approach down to C, the root of C7
    ...
     12    1  Am7     E     G1      .  o        .           .     5th of Am7
           2          Eb    Gb1     . o         .           .     half-step approach down to D, the root of D7
           3  D7      D     F1      .o          .           .     root of D7
           4          A     C2      .       o   .           .     5th of D7

    Chorus 2 of 12, up 5 half steps
    bar beat  chord   note  sounds  E1          E2          E3    job
      1    1  C7      C     Eb2     .          o.           .     root of C7
           2          G     Bb1     .     o     .           .     5th of C7
           3          D#    Gb1     . o         .           .     half-step approach up to E, the 3rd of C7
    ...

You read it in G, C, F, Bb, Eb, Ab, Db, F#, B, E, A and D. The chords, notes and jobs are what you
read on your horn, in each chorus's key. `sounds` and the plot show the bass's real pitch.

## A small speaker

A phone blurs the deepest notes. `--lowest` names the lowest note that the bass may play, from E1
(the default) to Ab2, so try this:

    tmp/walkbass charts/blues.txt --lowest C2

The note is written as in a concert listing, so Ab2 and G#2 are the same, and Cb2 is B1. It's the
pitch that sounds, on any horn and in every key. The top is still G3, and the line climbs and
descends in the room that's left.

From A1 up, some notes have only one octave left, and a slash chord still begins on its written
bass. So a bar with a slash chord on every beat may have to repeat in the next chorus, as may one
of chords like C5 that have fewer than three notes. If a whole chorus would repeat, the command
exits with 2, and you can ask for a lower note or for one chorus.

## When something goes wrong

The command prints a message, and exits with one of these codes:
- It exits with 1 for a mistake in the chart.
- It exits with 2 for a bad option, a chart that it can't open or read, a track that's too long for
  a WAV file, or a file of the track's name that isn't a WAV. It also exits with 2 if `--lowest`
  leaves so few notes that the line it planned repeats a whole chorus. With `--step`, that can
  happen even though some other line would have varied.
- It exits with 3 if it can't save the track or print the listing.

The track only replaces a file that's empty or is a WAV. An interrupted save may leave a hidden,
unfinished file beside the track, until that track is next saved.

## What's proved, and what's tested

`stet prove` checks the proofs, which cover every input. `stet test --scripts` runs the tests, which
try only some.

### Proved

The proofs begin once the chart has been read, so a "chord" here is the notes that its symbol was
taken to mean. They hold for any bars, repeats and endings, in every key, across each change of key
and with any `--lowest`:
- **Bars.** Every bar has exactly its number of beats. Each chord lasts for its share of the bar,
  and starts on the first beat of that share. Every downbeat starts a chord, and the chord never
  changes without starting.
- **Repeats.** If a repeat has endings, every pass has exactly one, and is followed by it. Every
  pass has a bar before its ending, so no two endings are played in a row. The passes come in order,
  and no bar is lost.
- **Notes.** Every chorus has one note for each beat, and there's always a note that the rules
  allow. Each chord begins on one of its own notes, and a slash chord on its written bass note.
- **Lowest note.** No note of the line is below the lowest one. Which pitch a name such as C2 means
  is only tested.
- **Approaches.** Every approach note moves by a half step to its target on the next beat, even into
  the next chorus, and that target is a note of the chord there, or its written bass.
- **Other jobs.** A note that's planned as a chord's root, 3rd or other degree is that note. A scale
  step is in the scale that was chosen for its beat of the typed chart, and moves on by a half or
  whole step. It's never the root or a tone of the chord.
- **Clashes.** A scale step never contradicts a note of the chord, as a B would under C7. It's never
  a major or minor third that the chord doesn't name, as an E would be under C7sus4. Over a written
  bass that sounds as the flat or major 7th, it's never the other 7th, as a C would be under Db/B.
  This doesn't cover any other slash bass, or a fifth that's left out, so C7(no5) may get a G.
- **Variety.** No bar has the same pitches as in the chorus before, nor those pitches moved by
  `--step`. The difference may be just one note's octave. With `--lowest A1` or higher, this is only
  proved of a bar that has a free beat: one that doesn't start a slash chord, and whose chord has
  three or more notes, not counting a slash bass, 9th, 11th or 13th.
- **Repeated choruses.** A tune is never refused for repeating a chorus if it has a free beat, or if
  the lowest note is below A1. Any other tune may be, and with `--step` that can happen even though
  it could have been varied.
- **Keys.** The first chorus is moved by `--transpose`, and the tune moves by `--step` after every K
  choruses, and at no other time. Every note but an approach fits its chord in your written key,
  once that's moved by your horn's interval. Each horn's interval is only tested, and so is that
  the listing prints those chords.
- **Time.** The bass plucks each planned note once, in order, after one bar's count-in, and less
  than one sample from its true time. The sound that's then made, and its pitch, are only tested.
- **Options.** The line is planned from your chart, with your seed, number of choruses, horn, keys
  and lowest note. The track is made from that line at your tempo, and the listing from the same
  line, for your horn and keys. What they then write is only tested, and so is that every chorus is
  listed.

The range, E1 to G3, is part of a pitch's type, so a note outside it can't exist. It's also proved
that no text makes the reader's own code overflow, index out of range, or build a bar that its
chords don't divide evenly.

### Checked as it runs

Before anything is planned or saved, the command checks that the track fits in a WAV file. Before
the track is saved, it checks that no chorus is the one before, as it was or moved by the step.
Outside the reader, an index or a sum that isn't proved safe is checked too, and would stop the
command.

### Only tested

- **Reading a chart.** Generated tunes are written out, and have to be accepted and read back beat
  by beat, with their bars, meters and repeats. The order of bars is also compared with a model of a
  player's reading, on every short chart and on generated longer ones. Every two kinds of barline
  are tried side by side, to see that a blank bar is refused. Pages of lone letters are generated,
  to see that a label is refused too.
- **Reading a chord.** The proofs take on trust which notes a symbol means, and where each letter
  and degree lies. The tests compare them with notes that are written out by hand. Each kind of
  chord is tried with every two alterations, to see that the bass heeds all of them, and that a sus
  or no3 chord is given no third that it doesn't spell. Every two signs are tried after every
  letter, to see that a double flat or sharp is refused.
- **Scales.** Both spellings of a slash bass give the same scale, on generated roots and neighbors.
  A chord of four or more whole bars has the scale that it would have alone, for which generated
  charts are compared with a model, beat by beat. The choice of other scales has fixed examples.
- **Taste.** Tests measure that the line moves mostly by step, mixes its jobs, makes long climbs and
  descents, and leads into a new key. They also measure how much choruses differ, in one key or
  through several. With `--lowest C2`, the sample blues moves by step and meets new chords on their
  roots within 3 in 100 of as often as it does without.
- **Bars of slash chords.** A bar of nothing but slash chords varies in every chorus, if any choice
  of octaves would do that. Generated bars are compared with a search of all the choices.
- **Moved chords.** Their spelling is compared with a model, on generated charts and in every key,
  and moved symbols have to read back as their chords. A run in one key makes the same track as the
  chart retyped there, if that has the same scales.
- **Seeds and tempos.** Another seed gives another line, and another tempo gives the same one. An
  option that moves nothing, such as `--lowest E1` or `--transpose 0`, changes nothing.
- **The listing.** On generated charts, horns and keys, each row's bar, beat, chord, note, real
  pitch, plot, job and target are read back and compared with the plan. The headings, and the lines
  that announce a repeat or an ending, have fixed examples. Whole listings are compared with those
  in src/command/listings/.
- **The sound.** The tests listen to the WAV for each listed pitch on its beat, for tuning and for
  clipping. They also listen for each click, cymbal, accent and hi-hat on its exact sample, in
  meters from 1/4 to 5/4. Five whole tracks are compared with their checksums.
- **Saving.** A failed save never leaves half a track under the track's name, and slow/longest.sh
  makes the longest track possible. The track only replaces an empty file or a WAV. The command
  looks before it plans, and again once the track is written. It can't see a file that another
  program saves after that, while the track is being synced to the disk.
