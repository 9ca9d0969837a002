1 chorus of 2 bars at tempo 90, with seed 1

Chorus 1 of 1, down 2 half steps
bar beat  chord  note  E1          E2          E3    job
  1    1  F/A    A2    .           .    o      .     written bass of F/A, stepping up to Bb2, the written bass of Gm/Bb
       2  Gm/Bb  Bb2   .           .     o     .     written bass of Gm/Bb, stepping up to C3, the written bass of Ab/C
  2    1  Ab/C   C3    .           .       o   .     written bass of Ab/C, stepping up to D3, the written bass of Bb/D
       2  Bb/D   D3    .           .         o .     written bass of Bb/D, left to ring
