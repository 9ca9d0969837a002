1 chorus of 8 bars at tempo 120, with seed 1

Chorus 1 of 1
bar beat  chord  note  E1          E2          E3    job
  1    1  Dm7    D2    .         o .           .     root of Dm7
       2         E2    .           o           .     scale step (2nd) up to F2
       3         F2    .           .o          .     minor 3rd of Dm7
       4         Eb2   .          o.           .     half-step approach down to D2, the root of Dm7
  2    1  Dm7    D2    .         o .           .     root of Dm7
       2         C2    .       o   .           .     flat 7th of Dm7
       3         B1    .      o    .           .     scale step (6th) down to Bb1
       4         Bb1   .     o     .           .     half-step approach down to A1, the 5th of Dm7
    (repeat from bar 1)
  1    1  Dm7    A1    .    o      .           .     5th of Dm7
       2         G1    .  o        .           .     scale step (4th) down to F1
       3         F1    .o          .           .     minor 3rd of Dm7
       4         G#1   .   o       .           .     half-step approach up to A1, the 5th of Dm7
  2    1  Dm7    A1    .    o      .           .     5th of Dm7
       2         B1    .      o    .           .     scale step (6th) up to C2
       3         C2    .       o   .           .     flat 7th of Dm7
       4         D2    .         o .           .     root of Dm7, stepping up to Eb2, the root of Ebm7
  3    1  Ebm7   Eb2   .          o.           .     root of Ebm7
       2         F2    .           .o          .     scale step (2nd) up to Gb2
       3         Gb2   .           . o         .     minor 3rd of Ebm7
       4         Ab2   .           .   o       .     scale step (4th) up to Bb2, the 5th of Ebm7
  4    1  Ebm7   Bb2   .           .     o     .     5th of Ebm7
       2         C3    .           .       o   .     scale step (6th) up to Db3
       3         Db3   .           .        o  .     flat 7th of Ebm7
       4         A2    .           .    o      .     half-step approach up to Bb2, the 5th of Ebm7
  5    1  Ebm7   Bb2   .           .     o     .     5th of Ebm7
       2         Db3   .           .        o  .     flat 7th of Ebm7
       3         Eb3   .           .          o.     root of Ebm7
       4         B2    .           .      o    .     half-step approach down to Bb2, the 5th of Ebm7
  6    1  Ebm7   Bb2   .           .     o     .     5th of Ebm7
       2         Ab2   .           .   o       .     scale step (4th) down to Gb2
       3         Gb2   .           . o         .     minor 3rd of Ebm7
       4         Eb2   .          o.           .     root of Ebm7, left to ring
