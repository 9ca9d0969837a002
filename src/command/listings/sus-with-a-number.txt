1 chorus of 9 bars at tempo 120, with seed 10

Chorus 1 of 1
bar beat  chord   note  E1          E2          E3    job
  1    1  Gsus9   G2    .           .  o        .     root of Gsus9, stepping down to F2, the flat 7th of Gsus9
  2    1  Gsus9   F2    .           .o          .     flat 7th of Gsus9, stepping up to G2, the root of Gsus9
  3    1  Gsus9   G2    .           .  o        .     root of Gsus9, stepping down to F2, the root of Fsus13
  4    1  Fsus13  F2    .           .o          .     root of Fsus13, stepping down to Eb2, the flat 7th of Fsus13
  5    1  Fsus13  Eb2   .          o.           .     flat 7th of Fsus13, stepping up to F2, the root of Fsus13
  6    1  Fsus13  F2    .           .o          .     root of Fsus13
  7    1  Dsus7   D2    .         o .           .     root of Dsus7, stepping down to C2, the flat 7th of Dsus7
  8    1  Dsus7   C2    .       o   .           .     flat 7th of Dsus7, stepping up to D2, the root of Dsus7
  9    1  Dsus7   D2    .         o .           .     root of Dsus7, left to ring
