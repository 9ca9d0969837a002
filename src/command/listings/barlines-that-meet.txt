1 chorus of 10 bars at tempo 120, with seed 1

Chorus 1 of 1
bar beat  chord  note  E1          E2          E3    job
  1    1  C      C2    .       o   .           .     root of C
    (repeat from bar 1)
  1    1  C      E2    .           o           .     3rd of C
    (repeat from bar 1)
  1    1  C      C2    .       o   .           .     root of C
  2    1  A7     A1    .    o      .           .     root of A7
  3    1  Dm7    D2    .         o .           .     root of Dm7, stepping down to C2, the flat 7th of Dm7
    (repeat from bar 3)
  3    1  Dm7    C2    .       o   .           .     flat 7th of Dm7
  4    1  F      F1    .o          .           .     root of F, stepping up to G1, the root of G7
  5    1  G7     G1    .  o        .           .     root of G7, stepping down to F1, the root of F
    (repeat from bar 4)
  4    1  F      F1    .o          .           .     root of F
    (skip to the ending at bar 6)
  6    1  C6     C2    .       o   .           .     root of C6, left to ring
