1 chorus of 4 bars at tempo 120, with seed 1

Chorus 1 of 1
bar beat  chord  note  E1          E2          E3    job
  1    1  Db     Db2   .        o  .           .     root of Db
       2         F2    .           .o          .     3rd of Db
       3         Eb2   .          o.           .     scale step (2nd) down to Db2
       4         Db2   .        o  .           .     root of Db, stepping down to B1, the written bass of Db/B
  2    1  Db/B   B1    .      o    .           .     written bass of Db/B
       2         Bb1   .     o     .           .     scale step (6th) down to Ab1
       3         Ab1   .   o       .           .     5th of Db/B
       4         B1    .      o    .           .     written bass of Db/B, stepping down to Bb1, the written bass of Gb/Bb
  3    1  Gb/Bb  Bb1   .     o     .           .     written bass of Gb/Bb
       2         Ab1   .   o       .           .     scale step (2nd) down to Gb1
       3         Gb1   . o         .           .     root of Gb/Bb
       4         G1    .  o        .           .     half-step approach up to Ab1, the root of Ab7
  4    1  Ab7    Ab1   .   o       .           .     root of Ab7
       2         Bb1   .     o     .           .     scale step (2nd) up to C2
       3         C2    .       o   .           .     3rd of Ab7
       4         Ab1   .   o       .           .     root of Ab7, left to ring
