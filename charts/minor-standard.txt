# Thirty-two bars round the circle of fifths, in G minor
|: Cm7    | F7   | Bbmaj7  | Ebmaj7  |
|  Am7b5  | D7b9 |1. Gm6   | G7b9   :|
                 |2. Gm6   | %      ||
|  Am7b5  | D7b9 | Gm6     | %       |
|  Cm7    | F7   | Bbmaj7  | Ebmaj7  |
|  Am7b5  | D7b9 | Gm7 C7  | Fm7 Bb7 |
|  Ebmaj7 | Am7b5 D7b9 | Gm6 | %     |]
