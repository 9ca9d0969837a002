1 chorus of 2 bars at tempo 120, with seed 1

Chorus 1 of 1
bar beat  chord  note  E1          E2          E3    job
  1    1  C      C2    .       o   .           .     root of C
       2         E2    .           o           .     3rd of C
       3         Ab2   .           .   o       .     half-step approach down to G2, the root of G7
  2    1  G7     G2    .           .  o        .     root of G7
       2         D2    .         o .           .     5th of G7
       3         G1    .  o        .           .     root of G7, left to ring
