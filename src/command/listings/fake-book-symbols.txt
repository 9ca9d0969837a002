1 chorus of 4 bars at tempo 120, with seed 3

Chorus 1 of 1
bar beat  chord      note  E1          E2          E3    job
  1    1  C6-9       C2    .       o   .           .     root of C6-9
       2             D2    .         o .           .     scale step (2nd) down to C2
       3             C2    .       o   .           .     root of C6-9
       4             B1    .      o    .           .     scale step (major 7th) down to A1, the root of Ami(ma7)
  2    1  Ami(ma7)   A1    .    o      .           .     root of Ami(ma7)
       2             G#1   .   o       .           .     major 7th of Ami(ma7)
       3             C2    .       o   .           .     minor 3rd of Ami(ma7)
       4             A1    .    o      .           .     root of Ami(ma7)
  3    1  Dm9(maj7)  D2    .         o .           .     root of Dm9(maj7)
       2             C2    .       o   .           .     half-step approach up to C#2, the major 7th of Dm9(maj7)
       3             C#2   .        o  .           .     major 7th of Dm9(maj7)
       4             E2    .           o           .     half-step approach up to F2, the root of FMadd9
  4    1  FMadd9     F2    .           .o          .     root of FMadd9
       2             D2    .         o .           .     scale step (6th) up to E2
       3             E2    .           o           .     scale step (major 7th) up to F2
       4             F2    .           .o          .     root of FMadd9, left to ring
