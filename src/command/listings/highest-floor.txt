1 chorus of 2 bars at tempo 120, with seed 1

Chorus 1 of 1
bar beat  chord  note  E1          E2          E3    job
  1    1  E7/G#  G#2   .           .   o       .     written bass of E7/G#, stepping up to A2, the written bass of F/A
       2  F/A    A2    .           .    o      .     written bass of F/A, stepping up to B2, the written bass of G/B
       3  G/B    B2    .           .      o    .     written bass of G/B, stepping up to C3, the written bass of Am/C
       4  Am/C   C3    .           .       o   .     written bass of Am/C, stepping up to D3, the written bass of Bb/D
  2    1  Bb/D   D3    .           .         o .     written bass of Bb/D, stepping up to E3, the written bass of C/E
       2  C/E    E3    .           .           o     written bass of C/E, stepping up to F3, the written bass of Dm/F
       3  Dm/F   F3    .           .           .o    written bass of Dm/F, stepping up to G3, the written bass of C/G
       4  C/G    G3    .           .           .  o  written bass of C/G, left to ring
