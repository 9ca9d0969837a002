2 choruses of 4 bars at tempo 120, with seed 1

Chorus 1 of 2
bar beat  chord  note  E1          E2          E3    job
  1    1  Dm7    D2    .         o .           .     root of Dm7
       2         C2    .       o   .           .     flat 7th of Dm7
       3         B1    .      o    .           .     scale step (6th) down to A1
       4         A1    .    o      .           .     5th of Dm7, stepping down to G1, the root of G7
  2    1  G7     G1    .  o        .           .     root of G7
       2         B1    .      o    .           .     3rd of G7
       3         D2    .         o .           .     5th of G7
       4         Db2   .        o  .           .     half-step approach down to C2, the root of Cmaj7
  3    1  Cmaj7  C2    .       o   .           .     root of Cmaj7
       2         B1    .      o    .           .     major 7th of Cmaj7
       3         G1    .  o        .           .     5th of Cmaj7
       4         G#1   .   o       .           .     half-step approach up to A1, the root of A7
  4    1  A7     A1    .    o      .           .     root of A7
       2         B1    .      o    .           .     scale step (2nd) up to C2
       3         C2    .       o   .           .     half-step approach up to C#2, the 3rd of A7
       4         C#2   .        o  .           .     3rd of A7, stepping up to D2, the root of Dm7

Chorus 2 of 2
bar beat  chord  note  E1          E2          E3    job
  1    1  Dm7    D2    .         o .           .     root of Dm7
       2         E2    .           o           .     scale step (2nd) up to F2
       3         F2    .           .o          .     minor 3rd of Dm7
       4         F#2   .           . o         .     half-step approach up to G2, the root of G7
  2    1  G7     G2    .           .  o        .     root of G7
       2         A2    .           .    o      .     scale step (2nd) up to A#2
       3         A#2   .           .     o     .     half-step approach up to B2, the 3rd of G7
       4         B2    .           .      o    .     3rd of G7, stepping up to C3, the root of Cmaj7
  3    1  Cmaj7  C3    .           .       o   .     root of Cmaj7
       2         D3    .           .         o .     scale step (2nd) down to C3
       3         C3    .           .       o   .     root of Cmaj7
       4         B2    .           .      o    .     major 7th of Cmaj7, stepping down to A2, the root of A7
  4    1  A7     A2    .           .    o      .     root of A7
       2         Ab2   .           .   o       .     half-step approach down to G2, the flat 7th of A7
       3         G2    .           .  o        .     flat 7th of A7
       4         A2    .           .    o      .     root of A7, left to ring
