1 chorus of 2 bars at tempo 120, with seed 1, for alto

Chorus 1 of 1
bar beat  chord  note  sounds  E1          E2          E3    job
  1    1  D/F#   F#    A2      .           .    o      .     written bass of D/F#, stepping up to G, the written bass of Em/G
       2  Em/G   G     Bb2     .           .     o     .     written bass of Em/G, stepping up to A, the written bass of D/A
       3  D/A    A     C3      .           .       o   .     written bass of D/A, stepping down to G#, the written bass of E7/G#
  2    1  E7/G#  G#    B2      .           .      o    .     written bass of E7/G#, stepping up to A, the written bass of D/A
       2  D/A    A     C3      .           .       o   .     written bass of D/A, stepping down to G, the written bass of A7/G
       3  A7/G   G     Bb2     .           .     o     .     written bass of A7/G, left to ring
