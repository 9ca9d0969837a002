# A blues in G for alto, which sounds in Bb
| G7  | C7     | G7    | Dm7 G7 |
| C7  | C#dim7 | G7/D  | Bm7 E7 |
| Am7 | D7     | G7 E7 | Am7 D7 |
