// Reads a listing back, knowing nothing of how it was made.

pub data Row { bar: Text, beat: Text, chord: Text, note: Text, sounds: Text, plot: Text, job: Text }

// Returns a row for each beat of each chorus. It counts bytes, so the symbols have to be ASCII.
pub fn rows_in(listing: Str) -> List<Row> {
  listing.split_text("\nChorus ").list()[1..].flat_map(chorus => chorus_rows(chorus.lines()[1..]))
}

// Cuts a chorus's rows into columns, by the headings in its first line.
fn chorus_rows(lines: [Str]) -> List<Row> {
  starts = ["beat", "chord", "note", "E1", "job"].map(
    title => lines[0].find_bytes(title) else panic("each column has a heading")
  )
  sounds = lines[0].find_bytes("sounds") else starts[3]
  lines[1..].filter(row => not row.trim().starts_with("(")).map(row => Row {
    bar: row[..starts[0]].trim(),
    beat: row[starts[0]..starts[1]].trim(),
    chord: row[starts[1]..starts[2]].trim(),
    note: row[starts[2]..sounds].trim(),
    sounds: row[sounds..starts[3]].trim(),
    plot: row[starts[3]..starts[4]],
    job: row[starts[4]..],
  })
}
