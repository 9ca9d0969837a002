1 chorus of 5 bars at tempo 120, with seed 1

Chorus 1 of 1
bar beat  chord  note  E1          E2          E3    job
  1    1  C      C2    .       o   .           .     root of C
       2         D2    .         o .           .     scale step (2nd) up to E2
       3         E2    .           o           .     3rd of C
       4         F2    .           .o          .     scale step (4th) up to G2, the root of G7
  2    1  G7     G2    .           .  o        .     root of G7
       2         D2    .         o .           .     5th of G7, stepping down to C2, the root of C
    (repeat from bar 1)
  1    1  C      C2    .       o   .           .     root of C
       2         B1    .      o    .           .     scale step (major 7th) down to A1
       3         A1    .    o      .           .     scale step (6th) down to G1
       4         G1    .  o        .           .     5th of C
    (skip to the ending at bar 3)
  3    1  C6     C2    .       o   .           .     root of C6
       2         D2    .         o .           .     scale step (2nd) up to E2
       3         E2    .           o           .     3rd of C6, stepping up to F2, the root of F
  4    1  F      F2    .           .o          .     root of F
       2         G2    .           .  o        .     scale step (2nd) down to F2
       3         F2    .           .o          .     root of F, left to ring
