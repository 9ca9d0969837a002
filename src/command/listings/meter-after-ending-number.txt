1 chorus of 4 bars at tempo 120, with seed 1

Chorus 1 of 1
bar beat  chord  note  E1          E2          E3    job
  1    1  C      C2    .       o   .           .     root of C
       2         B1    .      o    .           .     scale step (major 7th) down to A1
       3         A1    .    o      .           .     scale step (6th) down to Ab1
       4         Ab1   .   o       .           .     half-step approach down to G1, the root of G7
  2    1  G7     G1    .  o        .           .     root of G7
       2         A1    .    o      .           .     scale step (2nd) up to B1
       3         B1    .      o    .           .     3rd of G7, stepping up to C2, the root of C
    (repeat from bar 1)
  1    1  C      C2    .       o   .           .     root of C
       2         Ab1   .   o       .           .     half-step approach down to G1, the 5th of C
       3         G1    .  o        .           .     5th of C
       4         B1    .      o    .           .     half-step approach up to C2, the root of C6
    (skip to the ending at bar 3)
  3    1  C6     C2    .       o   .           .     root of C6
       2         A1    .    o      .           .     6th of C6
       3         B1    .      o    .           .     scale step (major 7th) up to C2
       4         C2    .       o   .           .     root of C6, left to ring
