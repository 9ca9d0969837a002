1 chorus of 4 bars at tempo 120, with seed 3

Chorus 1 of 1, up 6 half steps
bar beat  chord  note  E1          E2          E3    job
  1    1  Gb     Gb2   .           . o         .     root of Gb
       2         F2    .           .o          .     scale step (major 7th) down to Eb2
       3         Eb2   .          o.           .     scale step (6th) up to E2
       4         E2    .           o           .     half-step approach up to F2, the written bass of Db/F
  2    1  Db/F   F2    .           .o          .     written bass of Db/F
       2         Db2   .        o  .           .     root of Db/F
       3         Ab1   .   o       .           .     5th of Db/F
       4         F1    .o          .           .     written bass of Db/F, stepping up to Gb1, the minor 3rd of Ebm7
  3    1  Ebm7   Gb1   . o         .           .     minor 3rd of Ebm7
       2         Ab1   .   o       .           .     scale step (4th) up to Bb1
       3         Bb1   .     o     .           .     5th of Ebm7
       4         C2    .       o   .           .     half-step approach down to B1, the root of B
  4    1  B      B1    .      o    .           .     root of B
       2         C#2   .        o  .           .     scale step (2nd) up to D#2
       3         D#2   .          o.           .     3rd of B
       4         B1    .      o    .           .     root of B, left to ring
