// What the tests of the whole command share. The checks have to be called inside `with_tool`.
import codec
import sha256
import server/scenarios { CommandResult, read_file_bytes, run_command }
import ../rows { rows_in }

pub const alto_blues: Str = embed "../../charts/alto-blues.txt"

const listings = embed "listings/"

// Expects the command to succeed, and to print the file of that name in listings/.
pub fn expect_listing(options: Str, input: Str, name: Str) {
  (_, listing) = listings.first_where(((file, _)) => file == name) else panic("no such listing")
  expect run_command(options, input) == CommandResult { exit_code: 0, stdout: listing.utf8_lossy() }
}

// Expects practice.wav to have that SHA-256. Any change to the sound gives it another.
pub fn expect_track(digest: Str) {
  track = read_file_bytes("practice.wav") else panic("the track is saved")
  expect codec.hex(sha256.sha256(track)) == digest
}

// Expects the command to end with that code, and to list and save nothing. Returns its message.
pub fn refusal(options: Str, input: [u8], exit_code: Int) -> Text {
  result = run_command(options, input)
  expect result.exit_code == exit_code and result.stdout == ""
  expect read_file_bytes("practice.wav") is none
  result.stderr
}

pub fn expect_bad_chart(input: [u8], message: Str) {
  expect refusal("", input, exit_code: 1) == "walkbass: {message}\n"
}

// The listing's chord column, for the beats that start a chord.
pub fn chords_in(text: Str) -> Text {
  rows_in(text).map(row => row.chord).filter(symbol => not symbol.is_empty()).join(" ")
}
