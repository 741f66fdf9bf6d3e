// Makes the notes on names that are left as they are. report.stet words them.
import ./holders { Holder }
import ./line { Line, Span }
import ./mentions { Tables }
import ./names { Renaming }
import ./outcomes { Decision, Outcome }
import ./overlaps { are_sorted_names, lies_within }

// Notes the names that begin inside a word. Those that start one and run on are holders.
pub fn on_inner_names(
  line: Line,
  tables: Tables,
  occurrences: [Span],
  taken: Set<Int>,
) -> List<Decision> {
  claim every note in result { note.outcome is :inside_word(_, _) | :ambiguous(_, _) }

  noted = occurrences.filter(span => {
    line.splits_word(span.start)
      and not is_accounted_for(tables.renaming_at(line, span), span, taken)
  })

  noted.map(span => word_note(line, tables, span))
}

// A name that runs on or is split needs a note if that leaves it, or one of `names`, unrenamed.
pub fn needs_note(
  line: Line,
  tables: Tables,
  holder: Holder,
  names: [Span],
  taken: Set<Int>,
) -> Bool {
  proved require are_sorted_names(names)
  claim if any name in names { lies_within(name, holder.span) } { result }

  renaming = if holder.cause is :split(own) { own } else { tables.renaming_at(line, holder.span) }
  not is_accounted_for(renaming, holder.span, taken) or holder.holds_any(names)
}

// Whether a name that's left is protected, or lies wholly within other names and their particles.
fn is_accounted_for(renaming: Renaming, span: Span, taken: Set<Int>) -> Bool {
  renaming.keeps_name() or every at in span.start..span.end { taken.has(at) }
}

pub fn holder_note(line: Line, tables: Tables, holder: Holder) -> Decision {
  claim points_out(line, tables, holder, result)

  match holder.cause {
    :runs_on => word_note(line, tables, holder.span)
    :split(renaming) => Decision { at: holder.span.start, outcome: :split(renaming.from.text) }
    :cited => cited_note(line, tables, holder.span)
  }
}

// The rest of the word may be a mistyped particle, or one that the table lacks.
fn word_note(line: Line, tables: Tables, span: Span) -> Decision {
  outcome = if tables.is_ambiguous(line, span) {
    text = line.chars[span.start..span.end]
    Outcome.ambiguous(Text.from_chars(text), tables.variants.old_names(text))
  } else {
    Outcome.inside_word(tables.renaming_at(line, span).from.text, line.excerpt(span))
  }

  Decision { at: span.start, outcome }
}

pub fn address_note(line: Line, tables: Tables, span: Span) -> Decision {
  claim result.at == span.start and result.outcome is :in_address(_)

  Decision { at: span.start, outcome: :in_address(tables.renaming_at(line, span).from.text) }
}

pub fn cited_note(line: Line, tables: Tables, span: Span) -> Decision {
  claim result.at == span.start
  claim result.outcome is :cited(name) and name == tables.renaming_at(line, span).from.text

  Decision { at: span.start, outcome: :cited(tables.renaming_at(line, span).from.text) }
}

pub fn variant_note(line: Line, tables: Tables, span: Span) -> Decision {
  claim result.at == span.start and result.outcome is :variant(_)

  Decision { at: span.start, outcome: :variant(tables.renaming_at(line, span).from.text) }
}

pub spec fn points_out(line: Line, tables: Tables, holder: Holder, note: Decision) -> Bool {
  span = holder.span
  note.at == span.start and match holder.cause {
    :runs_on if tables.is_ambiguous(line, span) => note.outcome is :ambiguous(_, _)
    :runs_on =>
      note.outcome is :inside_word(name, _) and name == tables.renaming_at(line, span).from.text
    :split(renaming) => note.outcome is :split(name) and name == renaming.from.text
    :cited => note.outcome is :cited(name) and name == tables.renaming_at(line, span).from.text
  }
}
