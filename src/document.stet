// Rewrites a whole document, a line at a time.
import ./changes { Edit, Outcome }
import ./line { Line }
import ./mentions { Tables }

// Lines and columns count from 1.
pub data Finding { line: Int, column: Int, outcome: Outcome }

// `text` is none if a reading that the document needs is unknown.
pub data Revision { text: Text?, findings: List<Finding> }

pub fn revise(original: Str, tables: Tables) -> Revision {
  claim (result.text is none)
    == any finding in result.findings { finding.outcome is :unknown_reading(_, _) }

  var text = "", findings = List<Finding>()
  for index, source in original.split_inclusive('\n') {
    line = Line(source)
    var edits = List<Edit>()
    for decision in changes.decide(line, tables) {
      if decision.outcome is :renamed(name, particle) {
        edits.push(name)
        if particle is some(correction) { edits.push(correction) }
      }

      findings.push(Finding { line: index + 1, column: decision.at + 1, outcome: decision.outcome })
    }

    text.add(edited(source, line, edits))
  }

  is_held_up = findings.any(finding => finding.outcome is :unknown_reading(_, _))
  Revision { text: if is_held_up { none } else { text }, findings }
}

// What lies between the edits is copied from `source`, byte for byte.
fn edited(source: Str, line: Line, edits: [Edit]) -> Text {
  var text = "", copied = 0
  for change in edits.sorted_by(each_edit => each_edit.span.start) {
    bytes = line.source_of(change.span)
    text.add(source[copied..bytes.start])
    text.add(change.to)
    copied = bytes.end
  }

  text + source[copied..]
}
