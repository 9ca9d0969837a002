3 choruses of 2 bars at tempo 120, with seed -4, for baritone

Chorus 1 of 3
bar beat  chord   note  sounds  E1          E2          E3    job
  1    1  Bø      B     D3      .           .         o .     root of Bø
       2          A     C3      .           .       o   .     flat 7th of Bø
       3  E7alt   E     G2      .           .  o        .     root of E7alt
       4          G#    B2      .           .      o    .     3rd of E7alt, stepping up to A, the root of Am6
  2    1  Am6     A     C3      .           .       o   .     root of Am6
       2          F#    A2      .           .    o      .     6th of Am6, stepping up to G#, the root of G#dim7
       3  G#dim7  G#    B2      .           .      o    .     root of G#dim7
       4          C#    E2      .           o           .     scale step (4th) down to B, the root of Bø

Chorus 2 of 3
bar beat  chord   note  sounds  E1          E2          E3    job
  1    1  Bø      B     D2      .         o .           .     root of Bø
       2          D     F2      .           .o          .     minor 3rd of Bø, stepping up to E, the root of E7alt
       3  E7alt   E     G2      .           .  o        .     root of E7alt
       4          G#    B2      .           .      o    .     3rd of E7alt, stepping up to A, the root of Am6
  2    1  Am6     A     C3      .           .       o   .     root of Am6
       2          G     Bb2     .           .     o     .     half-step approach up to G#, the root of G#dim7
       3  G#dim7  G#    B2      .           .      o    .     root of G#dim7
       4          A     C3      .           .       o   .     half-step approach up to Bb, the root of Bbø

Chorus 3 of 3, down 1 half step
bar beat  chord   note  sounds  E1          E2          E3    job
  1    1  Bbø     Bb    Db3     .           .        o  .     root of Bbø
       2          D     F3      .           .           .o    half-step approach up to Eb, the root of Eb7alt
       3  Eb7alt  Eb    Gb3     .           .           . o   root of Eb7alt
       4          Db    E3      .           .           o     flat 7th of Eb7alt
  2    1  Abm6    Ab    B2      .           .      o    .     root of Abm6
       2          Cb    D3      .           .         o .     minor 3rd of Abm6, stepping down to Bb, the minor 3rd of Gdim7
       3  Gdim7   Bb    Db3     .           .        o  .     minor 3rd of Gdim7
       4          G     Bb2     .           .     o     .     root of Gdim7, left to ring
