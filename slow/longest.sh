#!/bin/sh
# Makes the longest track that a WAV file can hold, at the fastest tempo. It takes about a minute,
# and 4 GB of disk for that time. PROGRAM is the absolute path of the built program.
set -eu

folder=$(mktemp -d)
trap 'rm -r "$folder"' EXIT
cd "$folder"

echo '|: Dm7 G7 |1. C A7 :|2. C' > tune
"$PROGRAM" tune --tempo 1000 --choruses 50722 > listing
[ "$(grep -c '^ *[0-9]* *[1-4]  ' listing)" -eq $((16 * 50722)) ]
[ "$(wc -c < practice.wav)" -eq $((44 + 2 * ((4 + 16 * 50722) * 2646 + 88200))) ]

code=0
"$PROGRAM" tune --tempo 1000 --choruses 50723 2> message || code=$?
[ "$code" -eq 2 ]
grep -q 'too long for a WAV file' message
