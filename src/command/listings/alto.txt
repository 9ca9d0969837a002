2 choruses of 4 bars at tempo 120, with seed 1, for alto

Chorus 1 of 2
bar beat  chord  note  sounds  E1          E2          E3    job
  1    1  D7     D     F2      .           .o          .     root of D7
       2         Db    E2      .           o           .     half-step approach down to C, the flat 7th of D7
       3         C     Eb2     .          o.           .     flat 7th of D7
       4         Ab    B1      .      o    .           .     half-step approach down to G, the root of G7
  2    1  G7     G     Bb1     .     o     .           .     root of G7
       2         Gb    A1      .    o      .           .     half-step approach down to F, the flat 7th of G7
       3         F     Ab1     .   o       .           .     flat 7th of G7
       4         E     G1      .  o        .           .     scale step (6th) down to D, the root of D7
  3    1  D7     D     F1      .o          .           .     root of D7
       2         A     C2      .       o   .           .     5th of D7
       3         F#    A1      .    o      .           .     3rd of D7
       4         G     Bb1     .     o     .           .     scale step (4th) up to A, the root of Am7
  4    1  Am7    A     C2      .       o   .           .     root of Am7
       2         C     Eb2     .          o.           .     minor 3rd of Am7, stepping up to D, the root of D7
       3  D7     D     F2      .           .o          .     root of D7
       4         C#    E2      .           o           .     half-step approach up to D, the root of D7

Chorus 2 of 2
bar beat  chord  note  sounds  E1          E2          E3    job
  1    1  D7     D     F2      .           .o          .     root of D7
       2         E     G2      .           .  o        .     scale step (2nd) up to F
       3         F     Ab2     .           .   o       .     half-step approach up to F#, the 3rd of D7
       4         F#    A2      .           .    o      .     3rd of D7, stepping up to G, the root of G7
  2    1  G7     G     Bb2     .           .     o     .     root of G7
       2         A     C3      .           .       o   .     scale step (2nd) up to B
       3         B     D3      .           .         o .     3rd of G7
       4         C     Eb3     .           .          o.     scale step (4th) up to D, the root of D7
  3    1  D7     D     F3      .           .           .o    root of D7
       2         Db    E3      .           .           o     half-step approach down to C, the flat 7th of D7
       3         C     Eb3     .           .          o.     flat 7th of D7
       4         B     D3      .           .         o .     scale step (6th) down to A, the root of Am7
  4    1  Am7    A     C3      .           .       o   .     root of Am7
       2         G     Bb2     .           .     o     .     flat 7th of Am7, stepping down to F#, the 3rd of D7
       3  D7     F#    A2      .           .    o      .     3rd of D7
       4         D     F2      .           .o          .     root of D7, left to ring
