# A jazz blues in F
| F7  | Bb7   | F7    | Cm7 F7  |
| Bb7 | Bdim7 | F7/C  | Am7 D7  |
| Gm7 | C7    | F7 D7 | Gm7 C7  |
