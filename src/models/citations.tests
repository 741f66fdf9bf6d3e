// Compares a notice's revision with that of the same notice with no form that cites a name.
import random
import unicode
import ../document
import ../helpers { any_spacing_tables_of, is_note, places_of, tables_of }

// Whether this text ends in a form that cites a name, and then any opening marks. It only knows the
// marks that are in `lead_ins` and `sequels`.
fn cites_what_follows(before: [Char]) -> Bool {
  last = before.find_last_where(char => char is not '(' | '（' | '[' | '<' | '「' | '*')
    else return false
  text = Text.from_chars(before[..last + 1])
  narrow = text.replace("（", "(").replace("）", ")").replace("舊", "구")
  if ["(구 ", "(구, ", "(구. ", "(구: ", "(구)", "(구) "].any(form => narrow.ends_with(form)) {
    return true
  }

  rest = text.strip_suffix("옛 ") else text.strip_suffix("舊 ") else return false
  not (rest.char_list().last() is some(char) and unicode.is_letter(char))
}

// Puts a word that cites nothing, and has the same ending, in place of each one that may.
fn without_forms(text: Str) -> Text {
  text.replace("옛", "첫").replace("구", "주").replace("舊", "新")
}

const lead_ins = "|| |(|(|[|<|옛|옛 |옛 |舊 |구 |(구 |（舊|(구|(구)|, |. |: |）|「|**|\n"
const sequels = "|||은|는|은 |인 |)|)은 |]은 |>은 |」는 |.kr |!| "

test "a notice is revised as it would be without the forms, but for its cited names" (seed: u64) {
  rows = "회관,센터\n센터,회관\n회관 별채,타워1\n모이자!,한마당\n센터 앞뜰,센터 앞뜰"
  names = "회관|센터|회관 별채|회관별채|회관\n별채|모이자!|센터 앞뜰|본부"
  var rng = random.new(seed), text = ""
  for _ in 0..60 {
    for choices in [lead_ins, lead_ins, names, sequels] {
      pieces = choices.split('|').list()
      text.add(pieces[rng.below(pieces.size)])
    }
  }

  lines = text.lines().map(line => line.char_list())
  for tables in [tables_of([rows]), any_spacing_tables_of([rows])] {
    findings = document.revise(text, tables).findings
    var renamed = List<document.Finding>(), notes = List<document.Finding>()
    for found in document.revise(without_forms(text), tables).findings {
      :renamed(name, particle) = found.outcome else continue
      if not cites_what_follows(lines[found.line - 1][..found.column - 1]) {
        renamed.push(found)
        continue
      }

      listed = name.from.replace("회관별채", "회관 별채")
      notes.push(document.Finding { ..found, outcome: :cited(listed) })
      expect not findings.any(other => {
        other.line == found.line
          and other.outcome is :renamed(_, some(change))
          and change.span == particle?.span
      })
    }

    expect findings.filter(found => found.outcome is :cited(_)) == notes
    expect places_of(findings.filter(found => not is_note(found))) == places_of(renamed)
  }
}
