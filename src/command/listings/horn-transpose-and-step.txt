2 choruses of 2 bars at tempo 90, with seed 1, for soprano

Chorus 1 of 2, up 1 half step
bar beat  chord   note  sounds  E1          E2          E3    job
  1    1  Fm7     F     Eb2     .          o.           .     root of Fm7
       2          A     G2      .           .  o        .     half-step approach up to Bb, the root of Bb7
       3  Bb7     Bb    Ab2     .           .   o       .     root of Bb7
       4          F     Eb2     .          o.           .     5th of Bb7, stepping down to Eb, the root of Ebmaj7
  2    1  Ebmaj7  Eb    Db2     .        o  .           .     root of Ebmaj7
       2          D     C2      .       o   .           .     major 7th of Ebmaj7
       3          Bb    Ab1     .   o       .           .     5th of Ebmaj7
       4          Eb    Db2     .        o  .           .     root of Ebmaj7, stepping up to F, the root of Fm7

Chorus 2 of 2, up 1 half step
bar beat  chord   note  sounds  E1          E2          E3    job
  1    1  Fm7     F     Eb2     .          o.           .     root of Fm7
       2          C     Bb1     .     o     .           .     5th of Fm7, stepping down to Bb, the root of Bb7
       3  Bb7     Bb    Ab1     .   o       .           .     root of Bb7
       4          D     C2      .       o   .           .     3rd of Bb7, stepping up to Eb, the root of Ebmaj7
  2    1  Ebmaj7  Eb    Db2     .        o  .           .     root of Ebmaj7
       2          C#    B1      .      o    .           .     half-step approach up to D, the major 7th of Ebmaj7
       3          D     C2      .       o   .           .     major 7th of Ebmaj7
       4          Eb    Db2     .        o  .           .     root of Ebmaj7, left to ring
