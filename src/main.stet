// The command: reads the tables and the documents, and writes the results.
import cli
import io
import system
import ./document { Finding }
import ./mentions { Tables }
import ./names
import ./particles
import ./readings { Readings }
import ./report
import ./sheet { Mistake }

// Replaces names in Korean text, and corrects the particles that are attached to them.
data Options {
  names: cli.File,      // CSV: old, new
  particles: cli.File,  // CSV: after_consonant, after_vowel, exceptions, followed_by
  readings: cli.File?,  // CSV: written, reading
}

Options is cli.Cli

// Why a run ended early.
data Stop { exit_code: u8, message: Text }

const reading_unknown: u8 = 1
const bad_input: u8 = 2
const write_failed: u8 = 3

fn main() -> u8 {
  options = cli.read<Options>("josa", reject_repeats: true) catch e { return cli.report(e) }
  run(options) catch stop {
    return io.report(stop.exit_code, "josa: {system.unquoted_line(stop.message)}")
  }

  0
}

fn run(options: Options) { filter(read_tables(options)) }

fn read_tables(options: Options) -> Tables {
  supplied = if options.readings is some(file) {
    read_table(file, readings.parse)
  } else {
    Readings()
  }

  Tables {
    names: read_table(options.names, text => names.parse(text, supplied)),
    particles: read_table(options.particles, particles.parse),
  }
}

fn read_table<T: Owned>(file: cli.File, parse: fn(Str) -> T fails Mistake) -> T {
  text = io.read_text(file.path()) catch e { fail unreadable(e) }
  parse(text) catch mistake {
    fail Stop { exit_code: bad_input, message: "{file.text()}:{mistake.line}: {mistake.message}" }
  }
}

// Rewrites standard input to standard output.
fn filter(tables: Tables) {
  bytes = io.read_stdin() catch e { fail unreadable(e) }
  original = bytes.utf8()
    else fail Stop { exit_code: bad_input, message: "standard input isn't UTF-8" }
  revision = document.revise(original, tables)
  warn("stdin", revision.findings)
  print(revision.text else fail readings_needed())
}

// Reports what needs a person's attention.
fn warn(document_name: Str, findings: [Finding]) {
  warnings = findings.filter(finding => finding.outcome is not :renamed(_, _))
  for warning in report.lines(document_name, warnings) { io.print_error(warning) }
}

fn print(text: Str) {
  io.write_stdout(text) catch e {
    fail Stop { exit_code: write_failed, message: "the output is incomplete: {e}" }
  }
}

fn unreadable(reason: io.Error) -> Stop { Stop { exit_code: bad_input, message: "{reason}" } }

fn readings_needed() -> Stop {
  Stop {
    exit_code: reading_unknown,
    message: "nothing was written: supply the unknown readings with --readings",
  }
}
