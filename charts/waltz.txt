# A waltz with a falling bass
3/4
|: C   | G/B | Am7 | C/G |
|  F   | C/E |1. Dm7 | G7sus / G7 :|
             |2. Dm7 / G7 | C6    |]
