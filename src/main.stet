// The command: reads a chart, plans a bass line for it and prints the listing.
import cli
import io
import system
import ./chart
import ./form { Count }
import ./line
import ./listing

// Walks a bass line under a chord chart, and explains each note.
data Options {
  chart: cli.FileOrDash?,  // the chord chart, or else standard input
  choruses: Count = 3,     // how many trips through the tune
  seed: Int = 1,           // another number gives another line
}

Options is cli.Cli {
  chart as "CHART", choruses as "-c --choruses N", seed as "-s --seed N"
}

type Failure { exit_code: u8, message: Text }

fn bad_chart(message: Str) -> Failure { Failure { exit_code: 1, message } }

fn bad_input(message: Str) -> Failure { Failure { exit_code: 2, message } }

fn lost_output(message: Str) -> Failure { Failure { exit_code: 3, message } }

fn read_chart(path: Path?) -> List<form.Section> {
  bytes = io.reader_or_stdin(path).read_all() catch e { fail bad_input("{e}") }
  text = bytes.utf8() else fail bad_chart("the chart isn't UTF-8 text")
  chart.parse(text) catch e {
    fail bad_chart("line {e.line}, column {e.column}: {e.message}")
  }
}

fn run(options: Options) {
  beats = form.beats(read_chart(options.chart?.path()))
  choruses = line.plan(beats, options.choruses, options.seed)
  io.with_stdout(
    add => for index in 0..choruses.size { add(listing.chorus_text(beats, choruses, index)) }
  ) catch e {
    fail lost_output("the listing is incomplete: {e}")
  }
}

fn main() -> u8 {
  options = cli.read<Options>("walkbass") catch e { return cli.report(e) }
  run(options) catch e {
    return io.report(e.exit_code, "walkbass: {system.unquoted_line(e.message)}")
  }

  0
}
