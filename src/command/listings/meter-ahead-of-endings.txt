1 chorus of 7 bars at tempo 120, with seed 1

Chorus 1 of 1
bar beat  chord  note  E1          E2          E3    job
  1    1  C      C2    .       o   .           .     root of C
       2         D2    .         o .           .     scale step (2nd) up to E2
       3         E2    .           o           .     3rd of C
       4         Gb2   .           . o         .     half-step approach down to F2, the root of F
  2    1  F      F2    .           .o          .     root of F
       2         C2    .       o   .           .     5th of F
       3         B1    .      o    .           .     scale step (sharp 4th) down to A1
       4         A1    .    o      .           .     3rd of F, stepping down to G1, the root of G7
  3    1  G7     G1    .  o        .           .     root of G7
       2         A#1   .     o     .           .     half-step approach up to B1, the 3rd of G7
       3         B1    .      o    .           .     3rd of G7, stepping up to C2, the root of C
    (repeat from bar 1)
  1    1  C      C2    .       o   .           .     root of C
       2         A1    .    o      .           .     scale step (6th) up to B1
       3         B1    .      o    .           .     scale step (major 7th) up to C2
       4         C2    .       o   .           .     root of C
  2    1  F      F2    .           .o          .     root of F
       2         E2    .           o           .     scale step (major 7th) down to D2
       3         D2    .         o .           .     scale step (6th) down to Db2
       4         Db2   .        o  .           .     half-step approach down to C2, the root of C6
    (skip to the ending at bar 4)
  4    1  C6     C2    .       o   .           .     root of C6
       2         G2    .           .  o        .     5th of C6
       3         E2    .           o           .     3rd of C6, stepping up to F2, the root of F
  5    1  F      F2    .           .o          .     root of F
       2         G2    .           .  o        .     scale step (2nd) down to F2
       3         F2    .           .o          .     root of F, left to ring
