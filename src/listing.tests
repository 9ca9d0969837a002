import ./chart
import ./form
import ./note { Job }

fn sample(pitch: Pitch, job: Job) -> Note { Note { pitch, job } }

test "each row names its note and explains its job" {
  beats = form.beats(chart.parse("|: 2/4 C7 |1. D♭/F :|2. G7"))
  first: List<Note> = [
    sample(36, :chord_note(:root)),
    sample(40, :chord_note(:three)),
    sample(41, :bass_note),
    sample(39, :scale_step(:two)),
    sample(40, :chord_note(:three)),
    sample(42, :approach(43)),
    sample(43, :chord_note(:root)),
    sample(37, :approach(36)),
  ]

  expect chorus_text(beats, [first, first], 0) == """

    Chorus 1 of 2
    bar beat  chord  note  E1          E2          E3    job
      1    1  C7     C2    .       o   .           .     root of C7
           2         E2    .           o           .     3rd of C7, stepping up to F2, the written bass of D♭/F
      2    1  D♭/F   F2    .           .o          .     written bass of D♭/F
           2         Eb2   .          o.           .     scale step (2nd) up to E2, the 3rd of C7
        (repeat from bar 1)
      1    1  C7     E2    .           o           .     3rd of C7
           2         F#2   .           . o         .     half-step approach up to G2, the root of G7
        (skip to the ending at bar 3)
      3    1  G7     G2    .           .  o        .     root of G7
           2         Db2   .        o  .           .     half-step approach down to C2, the root of C7

    """
}

test "the last note of all is left to ring" {
  expect chorus_text(form.beats(chart.parse("1/4 C")), [[sample(36, :chord_note(:root))]], 0)
    .ends_with("root of C, left to ring\n")
}
