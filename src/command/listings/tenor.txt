1 chorus of 7 bars at tempo 120, with seed 2, for tenor

Chorus 1 of 1
bar beat  chord   note  sounds  E1          E2          E3    job
  1    1  G6/9    G     F1      .o          .           .     root of G6/9
       2          B     A1      .    o      .           .     3rd of G6/9
       3          E     D2      .         o .           .     6th of G6/9, stepping up to F#, the written bass of D/F#
  2    1  D/F#    F#    E2      .           o           .     written bass of D/F#
       2          D     C2      .       o   .           .     root of D/F#
       3          D#    Db2     .        o  .           .     half-step approach up to E, the root of Em7
  3    1  Em7     E     D2      .         o .           .     root of Em7
       2          G#    Gb2     .           . o         .     half-step approach up to A, the root of A7
       3  A7      A     G2      .           .  o        .     root of A7, stepping down to G, the root of G6/9
    (repeat from bar 1)
  1    1  G6/9    G     F2      .           .o          .     root of G6/9
       2          E     D2      .         o .           .     6th of G6/9
       3          F     Eb2     .          o.           .     half-step approach up to F#, the written bass of D/F#
  2    1  D/F#    F#    E2      .           o           .     written bass of D/F#
       2          A     G2      .           .  o        .     5th of D/F#
       3          C#    B2      .           .      o    .     half-step approach up to D, the root of Dsus11
    (skip to the ending at bar 4)
  4    1  Dsus11  D     C3      .           .       o   .     root of Dsus11
       2          C     Bb2     .           .     o     .     flat 7th of Dsus11
       3          A     G2      .           .  o        .     5th of Dsus11, stepping down to G, the root of G
  5    1  G       G     F2      .           .o          .     root of G
       2          F#    E2      .           o           .     scale step (major 7th) up to G
       3          G     F2      .           .o          .     root of G, left to ring
