// rebalance TRIGGERS SNAPSHOT
import cli
import io
import printf
import unicode
import ./parser
import ./report
import ./snapshot_file

// Says whether each trigger is fired, quiet or uncertain, given a snapshot of the stations.
data Options {
  triggers: cli.File,  // lines such as: trigger refill at every station when bikes < 3
  snapshot: cli.File,  // a CSV file of name, latitude, longitude, capacity and bikes (or offline)
}

Options is cli.Cli { triggers as "TRIGGERS", snapshot as "SNAPSHOT" }

// Each holds the message for the user.
type Failure = mistake(Text) | read_failed(Text) | write_failed(Text)

fn run(options: Options) {
  // A mistake in either file means that no trigger gets a result.
  claim before io.with_stdout(_) {
    snapshot_file.read(_) returned _ and parser.parse(_, _) returned _
  }

  claim if fails Failure.mistake(_) { io.printed() == "" }

  // Otherwise, what's printed is the table of the outcomes that `report.run` gave.
  claim if succeeds {
    any snapshot_file.read(_) returned city {
      any parser.parse(_, _) returned parsed {
        any report.run(ran, ran_on, _) returned outcomes {
          any report.table(listed, _) returned text {
            identical(ran, parsed)
              and identical(ran_on, city)
              and identical(listed, outcomes)
              and io.printed() == text
          }
        }
      }
    }
  }

  source = with_lf_line_ends(read(options.triggers))
  rows = read(options.snapshot)
  stations = snapshot_file.read(rows) catch e {
    fail Failure.mistake(
      printf.replace_control_chars("{options.snapshot.path()}:{e.line}: {e.message}")
    )
  }

  triggers = parser.parse(source, stations) catch e {
    heading = "{options.triggers.path()}:{e.line}:{e.column}: {e.message}"
    fail Failure.mistake("{printf.replace_control_chars(heading)}\n{excerpt(source, e.offset)}")
  }

  output = report.table(report.run(triggers, stations), stations)
  io.with_stdout(add => add(output)) catch e {
    fail Failure.write_failed("the output is incomplete: {e.text()}")
  }
}

fn read(file: cli.File) -> Text {
  text = io.read_text(file.path()) catch e { fail Failure.read_failed("{e}") }
  text.trim_prefix("\u{feff}")
}

// An editor may show any of these as the end of a line, but the parser only ends a comment, or
// counts a line, at an LF.
fn with_lf_line_ends(text: Str) -> Text {
  var plain = ""
  for c in text.replace("\r\n", "\n").chars {
    is_line_end = c is '\r' | '\u{b}' | '\u{c}' | '\u{85}' | '\u{2028}' | '\u{2029}'
    plain.push_char(if is_line_end { '\n' } else { c })
  }

  plain
}

// The line that holds an offset, with a caret under that place.
fn excerpt(source: Str, offset: Size) -> Text {
  start = if source[..offset].find_last('\n') is some(newline) { newline + 1 } else { 0 }
  before = printable(source[start..offset])
  after = printable(source[offset..].cut('\n').0.trim_end())
  "  {before}{after}\n  {" ".repeat(unicode.display_width(before))}^"
}

fn printable(text: Str) -> Text { printf.replace_control_chars(text.replace("\t", " ")) }

fn main() -> u8 {
  options = cli.read<Options>("rebalance") catch e { return cli.report(e) }
  run(options) catch failure {
    (exit_code, message) = match failure {
      :mistake(text) => (u8(1), text)
      :read_failed(text) => (u8(2), "rebalance: {text}")
      :write_failed(text) => (u8(3), "rebalance: {text}")
    }

    io.print_error(message)
    return exit_code
  }

  0
}
