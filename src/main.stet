// The command: reads the tables and the documents, and writes the results.
import cli
import file_changes { Snapshot }
import io
import system
import ./document { Finding, Revision }
import ./mentions { Tables }
import ./names
import ./particles
import ./readings { Readings }
import ./report
import ./sheet { Mistake }

// Replaces names in Korean documents, and corrects the particles that are attached to them.
data Options {
  documents: List<cli.File>,  // edited in place; with none, rewrite standard input
  names: cli.File,            // CSV: old, new
  particles: cli.File,        // CSV: after_consonant, after_vowel, exceptions, followed_by
  readings: cli.File?,        // CSV: written, reading
  any_spacing: Bool,          // also rename a name that's written with spaces dropped or added
  dry_run: Bool,              // only list the changes
}

Options is cli.Cli { documents as "DOCUMENT", dry_run as "-n --dry-run" }

// A document that has been revised, but not yet saved.
data Draft { file: cli.File, original: Text, revision: Revision }

// Why a run ended early.
data Stop { exit_code: u8, message: Text }

const reading_unknown: u8 = 1
const bad_input: u8 = 2
const write_failed: u8 = 3

// A file is only ever written by replacing it whole.
claim never uses files except [files.read, io.sync_parent, Snapshot.replace_if_unchanged]

// What's saved is the revision of that file's own text, and only if the file still has that text.
claim before Snapshot.replace_if_unchanged(seen, path, bytes, _) {
  any read_draft(_, _) returned draft {
    path == draft.file.path()
      and seen.bytes is some(expected)
      and expected == draft.original.bytes
      and draft.revision.text is some(revised)
      and revised.bytes == bytes
  }
}

claim before Snapshot.replace_if_unchanged(_, _, _, _) { refuse_repeated_files returned _ }

fn main() -> u8 {
  options = cli.read<Options>("josa", reject_repeats: true) catch e { return cli.report(e) }
  run(options) catch stop {
    return io.report(stop.exit_code, "josa: {system.unquoted_line(stop.message)}")
  }

  0
}

fn run(options: Options) {
  claim if options.dry_run { Snapshot.replace_if_unchanged never called }

  tables = read_tables(options)
  if options.documents.is_empty() { return filter(tables, options.dry_run) }

  refuse_repeated_files(options)
  drafts = options.documents.map(file => read_draft(file, tables))
  was_warned = warn(drafts.flat_map(draft => warnings(draft.file.text(), draft.revision.findings)))
  finish(drafts, options.dry_run)
  if not was_warned { fail notes_lost() }
}

fn read_tables(options: Options) -> Tables {
  supplied = if options.readings is some(file) {
    read_table(file, readings.parse)
  } else {
    Readings()
  }

  listed = read_table(options.names, text => names.parse(text, supplied))
  endings = read_table(options.particles, particles.parse)
  if options.any_spacing {
    Tables.for_any_spacing(listed, endings)
  } else {
    Tables(listed, endings)
  }
}

fn read_table<T: Owned>(file: cli.File, parse: fn(Str) -> T fails Mistake) -> T {
  text = io.read_text(file.path()) catch e { fail unreadable(e) }
  parse(text) catch mistake {
    fail Stop { exit_code: bad_input, message: "{file.text()}:{mistake.line}: {mistake.message}" }
  }
}

// Rewrites standard input to standard output.
fn filter(tables: Tables, dry_run: Bool) {
  claim if succeeds and not dry_run {
    any io.read_stdin(_) returned input {
      input.utf8() is some(given)
        and document.revise(given, tables).text is some(revised)
        and io.printed() == revised.bytes
    }
  }

  bytes = io.read_stdin() catch e { fail unreadable(e) }
  original = bytes.utf8()
    else fail Stop { exit_code: bad_input, message: "standard input isn't UTF-8" }
  revision = document.revise(original, tables)
  was_warned = warn(warnings("stdin", revision.findings))
  text = revision.text else fail readings_needed()
  print(if dry_run { list_changes("stdin", revision.findings) } else { text })
  if not was_warned { fail notes_lost() }
}

// A wildcard can easily take in one of the tables, or a document and a link to it.
fn refuse_repeated_files(options: Options) {
  var files: List<cli.File> = [options.names, options.particles]
  if options.readings is some(file) { files.push(file) }
  var seen = Map.of(files, file => (identity(file), "{file.text()}"))
  for file in options.documents {
    key = identity(file)
    if seen.get(key) is some(earlier) {
      fail Stop { exit_code: bad_input, message: "{file.text()} was already given, as {earlier}" }
    }

    seen[key] = file.text()
  }
}

fn identity(file: cli.File) -> (Int, Int) {
  found = io.stat(file.path()) catch e { fail unreadable(e) }
  stat = found else fail unreadable(io.error(file.path(), :missing))
  (stat.device, stat.inode)
}

fn read_draft(file: cli.File, tables: Tables) -> Draft {
  claim if succeeds {
    result.file.path() == file.path()
      and any io.read_text(path, _) returned text {
        path == file.path() and text == result.original
      }
      and result.revision == document.revise(result.original, tables)
  }

  original = io.read_text(file.path()) catch e { fail unreadable(e) }
  revision = document.revise(original, tables)
  Draft { file, original, revision }
}

// Saves the drafts and lists their changes. The list comes last, so that a reader who stops early,
// as `head` does, can't end the run between two saves.
fn finish(drafts: [Draft], dry_run: Bool) {
  // One unknown reading holds up every document.
  claim if any draft in drafts { draft.revision.text is none } {
    Snapshot.replace_if_unchanged never called
  }

  if drafts.any(draft => draft.revision.text is none) { fail readings_needed() }

  var changes = "", unsaved = 0
  for draft in drafts {
    if not dry_run {
      save(draft) catch e {
        io.print_error("josa: couldn't save {e}")
        unsaved += 1
        if not has_its_changes(draft) { continue }
        io.print_error("josa: it has its changes all the same, but a power cut could undo them")
      }
    }

    changes.add(list_changes(draft.file.text(), draft.revision.findings))
  }

  print(changes)
  if unsaved > 0 {
    message = "{unsaved} of {drafts.size.with_noun("document", "documents")} couldn't be saved"
    fail Stop { exit_code: write_failed, message }
  }
}

// Fails if someone has edited the document since it was read.
fn save(draft: Draft) {
  text = draft.revision.text else panic("a draft that lacks a reading isn't saved")
  if text != draft.original {
    Snapshot { bytes: draft.original.bytes }.replace_if_unchanged(draft.file.path(), text)
  } else {
    // An interrupted run may have made the changes without getting them onto the disk.
    io.sync_parent(draft.file.path())
  }
}

// A save can fail after it has replaced the file.
fn has_its_changes(draft: Draft) -> Bool {
  text = io.read_text(draft.file.path()) catch e {
    io.print_error("josa: couldn't tell whether it has changed: {e}")
    return false
  }

  text != draft.original and draft.revision.text == text
}

fn list_changes(document_name: Str, findings: [Finding]) -> Text {
  renamed = findings.filter(finding => finding.outcome is :renamed(_, _))
  report.lines(document_name, renamed).map(change => "{change}\n").join("")
}

// What needs a person's attention.
fn warnings(document_name: Str, findings: [Finding]) -> List<Text> {
  report.lines(document_name, findings.filter(finding => finding.outcome is not :renamed(_, _)))
}

// Returns false if a line was lost.
fn warn(lines: [Text]) -> Bool { lines.all(line => Stderr.write("{line}\n") is :done) }

fn print(text: Str) {
  io.write_stdout(text) catch e {
    fail Stop { exit_code: write_failed, message: "the output is incomplete: {e}" }
  }
}

fn unreadable(reason: io.Error) -> Stop { Stop { exit_code: bad_input, message: "{reason}" } }

fn notes_lost() -> Stop {
  Stop { exit_code: write_failed, message: "the notes are incomplete" }
}

fn readings_needed() -> Stop {
  Stop {
    exit_code: reading_unknown,
    message: "nothing was written: supply the unknown readings with --readings",
  }
}
