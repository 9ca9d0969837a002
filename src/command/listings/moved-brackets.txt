1 chorus of 2 bars at tempo 120, with seed 1

Chorus 1 of 1, up 4 half steps
bar beat  chord   note  E1          E2          E3    job
  1    1  Bb(b9)  Bb2   .           .     o     .     root of Bb(b9)
       2          F2    .           .o          .     5th of Bb(b9)
       3          D2    .         o .           .     3rd of Bb(b9)
       4          Bb1   .     o     .           .     root of Bb(b9)
  2    1  Eb7     Eb2   .          o.           .     root of Eb7
       2          D2    .         o .           .     half-step approach down to Db2, the flat 7th of Eb7
       3          Db2   .        o  .           .     flat 7th of Eb7
       4          Eb2   .          o.           .     root of Eb7, left to ring
