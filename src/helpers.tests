// What the tests share. Each renaming is a row of the table of names, such as "회관,센터".
import ./document { Finding, Revision }
import ./mentions { Tables }
import ./names { Names }
import ./outcomes { Outcome }
import ./particles
import ./readings
import ./report

pub const standard_particles: Str = embed "../tables/particles.csv"
pub const some_readings = "written,reading\n1,일\n2,이\n3,삼\nHUB,허브\n"

// The new names end in a vowel, in ㄹ, in other consonants and in digits. LAB has no reading.
pub const usual: List<Str> = [
  "회관,센터", "위원회,운영단", "강당,누리홀", "별관,타워1", "쉼터,타워3", "공방,LAB",
]

pub fn tables_of(renamings: [Str]) -> Tables {
  Tables(names_of(renamings), particles.parse(standard_particles))
}

pub fn any_spacing_tables_of(renamings: [Str]) -> Tables {
  Tables.for_any_spacing(names_of(renamings), particles.parse(standard_particles))
}

pub fn names_of(renamings: [Str]) -> Names {
  names.parse("old,new\n{renamings.join("\n")}", readings.parse(some_readings))
}

pub fn revision_of(renamings: [Str], text: Str, any_spacing: Bool = false) -> Revision {
  tables = if any_spacing { any_spacing_tables_of(renamings) } else { tables_of(renamings) }
  document.revise(text, tables)
}

pub fn revised(renamings: [Str], text: Str, any_spacing: Bool = false) -> Text? {
  revision_of(renamings, text, any_spacing).text
}

// The changes and the notes.
pub fn reported(renamings: [Str], text: Str, any_spacing: Bool = false) -> List<Text> {
  report.lines("", revision_of(renamings, text, any_spacing).findings)
}

// Each outcome comes with its column.
pub fn outcomes_of(renamings: [Str], text: Str) -> List<(Int, Outcome)> {
  revision_of(renamings, text).findings.map(finding => (finding.column, finding.outcome))
}

// The names that get a note for being inside a longer word.
pub fn noted_in_words(renamings: [Str], text: Str) -> List<Text> {
  revision_of(renamings, text).findings.filter_map(finding => {
    if finding.outcome is :inside_word(name, _) { name } else { none }
  })
}

// The note on a cited name in the first line, as `reported` gives it.
pub fn cited_at(column: Int, name: Str) -> Text {
  ":1:{column}: note: \"{name}\" is cited as a former name, and is left as it is"
}

pub fn is_note(finding: Finding) -> Bool { finding.outcome is not :renamed(_, _) }

// Where a revision has anything but a renaming to report.
pub fn noted_columns(revision: Revision) -> List<Int> {
  revision.findings.filter(is_note).map(found => found.column)
}

pub fn places_of(findings: [Finding]) -> Set<(Int, Int)> {
  Set.of(findings.map(found => (found.line, found.column)))
}
