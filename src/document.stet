// Rewrites a whole document, a line at a time.
import ./changes
import ./line { Line }
import ./mentions { Tables }
import ./outcomes { Decision, Edit, Outcome }

// Lines and columns count from 1.
pub data Finding { line: Int, column: Int, outcome: Outcome }

// `text` is none if a reading that the document needs is unknown.
pub data Revision { text: Text?, findings: List<Finding> }

// Its findings count lines from its own first.
data RevisedLine { text: Text, findings: List<Finding> }

pub fn revise(original: Str, tables: Tables) -> Revision {
  spec pieces = tables.lines_of(original)

  claim (result.text is none)
    == any finding in result.findings { finding.outcome is :unknown_reading(_, _) }

  // The text is each line's revision, in order.
  claim if result.text is some(whole) {
    whole == pieces.flat_map(source => revise_line(source, tables).text.bytes)
  }

  // Every finding is reported, with its line and column, and nothing else is.
  claim every index, source in pieces {
    every local in revise_line(source, tables).findings {
      any finding in result.findings { reports(finding, pieces[..index], local) }
    }
  }

  claim every finding in result.findings {
    any index, source in pieces {
      any local in revise_line(source, tables).findings { reports(finding, pieces[..index], local) }
    }
  }

  var text = "", findings = List<Finding>(), lines_before = 0
  sources = tables.lines_of(original)
  for index, source in sources {
    invariant lines_before == line_breaks_in(sources[..index])

    revised = revise_line(source, tables)
    text.add(revised.text)
    for finding in revised.findings {
      findings.push(Finding { ..finding, line: lines_before + finding.line })
    }

    lines_before += source.bytes.count(byte => byte == '\n')
  }

  is_held_up = findings.any(finding => finding.outcome is :unknown_reading(_, _))
  Revision { text: if is_held_up { none } else { text }, findings }
}

fn revise_line(source: Str, tables: Tables) -> RevisedLine {
  spec decided = changes.decide(Line(source), tables)

  claim are_findings_of(
    Line(source).chars,
    with_variant_notes(decided, Line(source), tables),
    result.findings,
  )

  // The edits that were decided are made, and every other byte is kept in its order.
  claim result.text == spliced(source, Line(source), edits_in(decided), source.size)
  claim are_apart(Line(source), edits_in(decided))

  line = Line(source)
  decisions = changes.decide(line, tables)
  var edits = List<Edit>()
  for done, decision in decisions {
    invariant edits == edits_in(decisions[..done])

    if decision.outcome is :renamed(name, particle) {
      edits.push(name)
      if particle is some(correction) { edits.push(correction) }
    }
  }

  findings = located(line.chars, with_variant_notes(decisions, line, tables))
  RevisedLine { text: edited(source, line, edits), findings }
}

// Without --any-spacing, adds a note on each variant that it would rename.
fn with_variant_notes(
  take decisions: List<Decision>,
  line: Line,
  tables: Tables,
) -> List<Decision> {
  claim outcomes.are_in_order(result)
  claim every decision: Decision {
    result.has(decision)
      == ((old decisions).has(decision)
        or (tables.spacing is :exact(with_option)
          and changes.note_variants(line, with_option).has(decision)))
  }

  if tables.spacing is :exact(with_option) {
    decisions.append(changes.note_variants(line, with_option))
  }

  decisions.sort_by(decision => decision.at)
  decisions
}

fn located(chars: [Char], decisions: [Decision]) -> List<Finding> {
  proved require outcomes.are_in_order(decisions)
  claim are_findings_of(chars, decisions, result)

  var findings = List<Finding>(), at = 0, line = 1, column = 1
  for decision in decisions {
    while at < decision.at {
      invariant at <= decision.at and (line, column) == place_of(chars, at)

      (line, column) = if chars[at] == '\n' { (line + 1, 1) } else { (line, column + 1) }
      at += 1
    }

    findings.push(Finding { line, column, outcome: decision.outcome })
  }

  findings
}

// What lies between the edits is copied from `source`, byte for byte.
fn edited(source: Str, line: Line, edits: [Edit]) -> Text {
  claim result == spliced(source, line, edits, source.size)

  // If two edits shared a byte, this would panic, so none is lost to another.
  claim are_apart(line, edits)

  var text = "", copied = 0
  in_order = edits.sorted_by(each_edit => each_edit.span.start)
  for done, change in in_order {
    invariant every seen in in_order[..done] {
      line.first_byte(seen.span) < line.end_byte(seen.span) <= copied
    }

    invariant if follow_each_other(line, in_order) and copied <= source.size {
      text == spliced(source, line, edits, copied)
    }

    bytes = line.source_of(change.span)
    text.add(source[copied..bytes.start])
    text.add(change.to)
    proof if follow_each_other(line, in_order) and bytes.end <= source.size {
      gap_is_kept(source, line, edits, copied, bytes.start)
      edit_is_made(source, line, edits, change, bytes.end)
    }

    copied = bytes.end
  }

  rest = source[copied..]
  proof gap_is_kept(source, line, edits, copied, source.size)
  text + rest
}

spec fn reports(finding: Finding, earlier: [Str], local: Finding) -> Bool {
  finding.line == line_breaks_in(earlier) + local.line
    and finding.column == local.column
    and finding.outcome == local.outcome
}

spec fn line_breaks_in(sources: [Str]) -> Int {
  sources.sum(source => source.bytes.count(byte => byte == '\n'))
}

spec fn are_findings_of(chars: [Char], decisions: [Decision], findings: [Finding]) -> Bool {
  findings.size == decisions.size and every index, finding in findings {
    (finding.line, finding.column) == place_of(chars, decisions[index].at)
      and finding.outcome == decisions[index].outcome
  }
}

// The line and the column of a position.
spec fn place_of(chars: [Char], at: Int) -> (Int, Int) {
  decreases at

  before = chars.get(at - 1) else return (1, 1)
  (line, column) = place_of(chars, at - 1)
  if before == '\n' { (line + 1, 1) } else { (line, column + 1) }
}

spec fn edits_in(decisions: [Decision]) -> [Edit] {
  decisions.flat_map(decision => match decision.outcome {
    :renamed(name, some(particle)) => [name, particle]
    :renamed(name, none) => [name]
    else => []
  })
}

// What the bytes before `end` become. Each is kept unless it's in an edit, whose new text stands
// where its first byte did.
spec fn spliced(source: [u8], line: Line, edits: [Edit], end: Int) -> [u8] {
  decreases end

  last = source.get(end - 1) else return []
  before = spliced(source, line, edits, end - 1)
  change =
    edits.first_where(each_edit => has_byte(line, each_edit, end - 1)) else return before + [last]
  if line.first_byte(change.span) == end - 1 { before + change.to.bytes } else { before }
}

spec fn has_byte(line: Line, change: Edit, at: Int) -> Bool {
  line.first_byte(change.span) <= at < line.end_byte(change.span)
}

spec fn are_apart(line: Line, edits: [Edit]) -> Bool {
  every a in edits {
    every b in edits {
      a == b
        or line.end_byte(a.span) <= line.first_byte(b.span)
        or line.end_byte(b.span) <= line.first_byte(a.span)
    }
  }
}

spec fn follow_each_other(line: Line, edits: [Edit]) -> Bool {
  every later in 0..edits.size {
    every earlier in 0..later {
      line.end_byte(edits[earlier].span) <= line.first_byte(edits[later].span)
    }
  }
}

proof fn gap_is_kept(source: [u8], line: Line, edits: [Edit], start: Int, end: Int) {
  require 0 <= start <= end <= source.size
  require every change in edits {
    line.end_byte(change.span) <= start or line.first_byte(change.span) >= end
  }

  decreases end - start
  claim spliced(source, line, edits, end)
    == spliced(source, line, edits, start) + source[start..end]

  if start < end { gap_is_kept(source, line, edits, start, end - 1) }
}

proof fn edit_is_made(source: [u8], line: Line, edits: [Edit], change: Edit, end: Int) {
  require edits.has(change),
    0 <= line.first_byte(change.span) < end <= min(line.end_byte(change.span), source.size)
  require every other in edits {
    other == change
      or line.end_byte(other.span) <= line.first_byte(change.span)
      or line.first_byte(other.span) >= end
  }

  decreases end
  claim spliced(source, line, edits, end)
    == spliced(source, line, edits, line.first_byte(change.span)) + change.to.bytes

  if line.first_byte(change.span) < end - 1 { edit_is_made(source, line, edits, change, end - 1) }
}
