// Jumbles scraps of names, particles and marks, and replays each revision's list of changes on the
// original. That has to give the revised text.
import unicode
import ../document
import ../helpers { tables_of }
import ../line { spelling }
import ../mentions { Tables }
import ../outcomes { Edit }
import ../report

// Pieces of names, particles and marks. The last four aren't stored as they're read.
const scraps: List<Text> = [
  "회관",
  "센터",
  " 별채",
  "은",
  "는",
  "이",
  "으",
  "로",
  "(",
  ")",
  "\"",
  "/",
  " ",
  "\n",
  "3",
  "é",
  "본관",
  "[",
  "]",
  "\r\n",
  "\u{110b}\u{1173}\u{11ab}",
  "\u{200b}",
  "\u{a0}",
  "e\u{301}",
]

type Scrap = Int where 0 <= it < 24

// The line and column of each character that a reader sees, and the bytes that store it.
data Seen { line: Int, column: Int, char: Char, start: Size, end: Size }

fn read_scraps(pieces: [Text]) -> List<Seen> {
  var seen = List<Seen>(), line = 1, column = 1, start = 0
  for piece in pieces {
    chars = unicode.nfc(piece).replace("\u{200b}", "").replace("\u{a0}", " ").char_list()
    var at = start
    for char in chars {
      end = if chars.size == 1 { start + piece.size } else { at + char.utf8_size() }
      seen.push(Seen { line, column, char, start: at, end })
      (line, column) = if char == '\n' { (line + 1, 1) } else { (line, column + 1) }
      at = end
    }

    start += piece.size
  }

  seen
}

// Makes the listed changes, from the last to the first. Each has to find its old text in its place.
fn replayed(pieces: [Text], findings: [document.Finding]) -> Text {
  seen = read_scraps(pieces)
  var replacements = List<(Size, Size, Text)>()
  for finding in findings {
    :renamed(name, particle) = finding.outcome else continue
    line_start = name.span.start + 1 - finding.column  // Spans may count from an earlier line.
    var edits: List<Edit> = [name]
    if particle is some(correction) { edits.push(correction) }
    for change in edits {
      place = seen.filter(one => {
        one.line == finding.line and change.span.start < line_start + one.column <= change.span.end
      })

      expect Text.from_chars(place.map(one => one.char)) == change.from
      replacements.push((place[0].start, place[place.size - 1].end, change.to))
    }
  }

  var text = pieces.join("")
  for (start, end, to) in reverse replacements.sorted() {
    text = "{text[..start]}{to}{text[end..]}"
  }

  text
}

fn jumble_tables() -> Tables {
  tables_of(["회관,센터", "센터,(회관)", "(으),홀", ")은,터", "이,3", "회관 별채,타워1"])
}

test "in any jumble, only the listed changes are made" (choices: List<Scrap>) {
  pieces = choices.map(choice => scraps[choice])
  tables = jumble_tables()
  revision = document.revise(pieces.join(""), tables)
  expect revision.text == replayed(pieces, revision.findings)
}

// A few scraps from a jumble, to list as a name.
data Cutting { start: Scrap, size: CuttingSize, ends_in_vowel: Bool }
type CuttingSize = Int where 1 <= it <= 3

// Such names overlap each other, their particles and their brackets in every way.
test "only the listed changes are made when the names are cut from the jumble" (
  choices: List<Scrap>,
  cuttings: List<Cutting>,
) {
  pieces = choices.map(choice => scraps[choice])
  var rows = Map<Text, Text>()
  for cutting in cuttings {
    seen = read_scraps(pieces.last_items(cutting.start).first_items(cutting.size))
    spelled = Text.from_chars(seen.map(one => one.char))
    name = spelled.trim()
    if name.is_empty() or name.has_controls() { continue }  // The table refuses these.
    new_name = if cutting.ends_in_vowel { "누리" } else { "새빛" }
    rows[name] = "\"{name.replace("\"", "\"\"")}\",{new_name}"
  }

  revision = document.revise(pieces.join(""), tables_of([rows.values().join("\n")]))
  expect revision.text == replayed(pieces, revision.findings)
}

// Drawn jumbles seldom put a name, a mark and a particle side by side.
test "only the listed changes are made in every jumble of a name and three more scraps" {
  tables = jumble_tables()
  first = each(scraps)
  for second in scraps {
    for third in scraps {
      for pieces in [[first, "회관", second, third], ["회관", first, second, third]] {
        revision = document.revise(pieces.join(""), tables)
        expect revision.text == replayed(pieces, revision.findings)
      }
    }
  }
}

test "text without a listed name comes back as it was" (text: Text) {
  expect document.revise(text, tables_of([])).text == text
}

// The names that join these lines are never finished, so they have to change nothing.
test "lines that are read as one are revised just as they are apart" (choices: List<Scrap>) {
  text = choices.map(choice => scraps[choice]).join("")
  rows = "회관,센터\n센터,(회관)\n이,3"
  edges = Set.of(spelling(scraps.join("")).filter(char => not char.is_space())).keys()
  joiners = edges.flat_map(last => edges.map(first => "※{last} {first}※".replace("\"", "\"\"")))
  together =
    document.revise(text, tables_of([rows, joiners.map(name => "\"{name}\",홀").join("\n")]))
  apart = document.revise(text, tables_of([rows]))
  expect together.text == apart.text
  expect report.lines("", together.findings) == report.lines("", apart.findings)
}
