#!/bin/sh
# Tests the output and exit codes of the built program, $PROGRAM. It runs in an empty folder.
set -eu

# Runs a command, saves what it prints in the files out and err, and checks its exit code.
expect_exit() {
  expected_code=$1
  shift
  code=0
  "$@" > out 2> err || code=$?
  if [ "$code" != "$expected_code" ]; then
    echo "$*: expected exit code $expected_code, but got $code: $(cat err)"
    exit 1
  fi
}

expect_text() {
  grep -qF -- "$2" "$1" || { echo "expected '$2' in $1, but got: $(cat "$1")"; exit 1; }
}

expect_equal() {
  [ "$1" -eq "$2" ] || { echo "expected $2 $3, but got $1"; exit 1; }
}

# The defaults: three choruses of four bars at 120, after a bar's count-in, and 2 s to ring.
echo '|: Dm7 G7 |1. C A7 :|2. C' > tune
expect_exit 0 "$PROGRAM" tune
expect_text out 'Chorus 3 of 3'
expect_equal "$(wc -c < practice.wav)" $((44 + 2 * (52 * 22050 + 88200))) bytes

# The same seed gives the same track.
expect_exit 0 "$PROGRAM" -o again.wav < tune
cmp practice.wav again.wav

# Another seed gives another.
expect_exit 0 "$PROGRAM" tune --seed 2 -o other.wav
if cmp -s practice.wav other.wav; then echo "--seed 2 gave the track of seed 1"; exit 1; fi

# A chart on standard input isn't overwritten, whether it's redirected or piped.
cp tune kept
expect_exit 2 "$PROGRAM" -o tune < tune
cat tune | expect_exit 2 "$PROGRAM" -o tune
expect_text err "isn't a WAV file"
cmp tune kept

# Nor is one that the track's name is a link to.
ln -s tune link.wav
expect_exit 2 "$PROGRAM" tune -o link.wav
expect_exit 2 "$PROGRAM" -o link.wav < tune
cmp tune kept

# Nor is one of which only a part was read.
printf 'C | F\nG | C\n' > two
tail -n 1 two | expect_exit 2 "$PROGRAM" -o two
expect_text two 'C | F'

# What isn't an ordinary file is left to the save.
expect_exit 0 "$PROGRAM" tune -o /dev/null
mkdir folder
expect_exit 3 "$PROGRAM" tune -o folder
mkfifo pipe
expect_exit 3 "$PROGRAM" tune -o pipe

# A listing that can't be written is reported, and the track is saved all the same.
if [ -c /dev/full ]; then
  expect_exit 3 sh -c '"$PROGRAM" tune -o unlisted.wav > /dev/full'
  expect_text err 'the listing is incomplete'
  cmp practice.wav unlisted.wav
fi

# Nearly an hour at a fast tempo. slow/longest.sh goes on to the most that a WAV file holds.
expect_exit 0 "$PROGRAM" tune --tempo 300 --choruses 1000 -o hour.wav
expect_equal "$(grep -c '^ *[0-9]* *[1-4]  ' out)" 16000 notes
expect_equal "$(wc -c < hour.wav)" $((44 + 2 * (16004 * 8820 + 88200))) bytes
rm hour.wav

# The same through the keys, which adds no pause and no count-in.
expect_exit 0 "$PROGRAM" tune --tempo 300 --choruses 1000 --horn alto --step 5 -o hour.wav
expect_text out 'Chorus 1000 of 1000, up 3 half steps'
expect_equal "$(grep -c '^ *[0-9]* *[1-4]  ' out)" 16000 notes
expect_equal "$(wc -c < hour.wav)" $((44 + 2 * (16004 * 8820 + 88200))) bytes
rm hour.wav

# The same above C2, which leaves the plot's first eight columns empty.
expect_exit 0 "$PROGRAM" tune --tempo 300 --choruses 1000 --step 5 --lowest C2 -o hour.wav
expect_text out ' C2 '
expect_equal "$(grep -c '^ *[0-9]* *[1-4]  ' out)" 16000 notes
deep=$(awk '/^bar/ { e = index($0, "E1") } /^ *[0-9]* *[1-4]  / && substr($0, e, 8) ~ /o/' out | wc -l)
expect_equal "$deep" 0 'notes below C2'
rm hour.wav

echo 'C | H7' > wrong
expect_exit 1 "$PROGRAM" wrong
expect_text err "line 1, column 5: 'H7' isn't a chord"

expect_exit 2 "$PROGRAM" missing
expect_text err 'no such file or folder'

expect_exit 0 "$PROGRAM" --help
expect_text out usage
