2 choruses of 1 bar at tempo 120, with seed 1

Chorus 1 of 2
bar beat  chord  note  E1          E2          E3    job
  1    1  G/B    B2    .           .      o    .     written bass of G/B, stepping up to C3, the written bass of Am/C
       2  Am/C   C3    .           .       o   .     written bass of Am/C

Chorus 2 of 2, up 5 half steps
bar beat  chord  note  E1          E2          E3    job
  1    1  C/E    E3    .           .           o     written bass of C/E
       2  Dm/F   F2    .           .o          .     written bass of Dm/F, left to ring
