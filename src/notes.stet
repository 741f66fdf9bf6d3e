// Makes the notes on names that are left as they are. report.stet words them.
import ./choices { Choice, are_sorted, names_with }
import ./holders { Holder }
import ./line { Line, Span }
import ./mentions { Tables }
import ./names { Renaming }
import ./outcomes { Decision, Outcome }
import ./overlaps { are_sorted_names, lies_within }

// Notes the names that begin inside a word. Those that start one and run on are holders.
pub fn on_inner_names(
  line: Line,
  tables: Tables,
  occurrences: [Span],
  taken: Set<Int>,
) -> List<Decision> {
  claim every note in result { note.outcome is :inside_word(_, _) | :ambiguous(_, _) }

  noted = occurrences.filter(span => {
    line.splits_word(span.start)
      and not is_accounted_for(tables.renaming_at(line, span), span, taken)
  })

  noted.map(span => word_note(line, tables, span))
}

// Notes each name that runs on or is split, wherever that leaves something unrenamed.
pub fn on_holding_names(
  line: Line,
  tables: Tables,
  holders: [Holder],
  choices: [Choice],
  taken: Set<Int>,
) -> List<Decision> {
  proved require are_sorted(choices)
  proved require every holder in holders { holder.cause is not :cited }
  claim every note in result {
    note.outcome is :inside_word(_, _) | :ambiguous(_, _) | :split(_)
  }

  claim every holder in holders {
    if any choice in choices { lies_within(choice.span, holder.span) } {
      any note in result { points_out(line, tables, holder, note) }
    }
  }

  names = choices.map(choice => choice.span)
  holders.filter_map(holder => {
    renaming = if holder.cause is :split(own) { own } else { tables.renaming_at(line, holder.span) }
    if is_accounted_for(renaming, holder.span, taken) and not holder.holds_any(names) {
      return none
    }

    holder_note(line, tables, holder)
  })
}

// Notes each variant that holds back one of these names, which would otherwise be renamed.
pub fn on_holding_variants(
  line: Line,
  tables: Tables,
  holders: [Holder],
  names: [Span],
) -> List<Decision> {
  proved require are_sorted_names(names)
  claim every note in result { note.outcome is not :renamed(_, _) | :unknown_reading(_, _) }

  claim every note in result {
    any holder in holders {
      holder.encloses_any(names) and points_out(line, tables, holder, note)
    }
  }

  claim every holder in holders {
    if holder.encloses_any(names) {
      any note in result { points_out(line, tables, holder, note) }
    }
  }

  noted = holders.filter(holder => holder.holds_any(names))
  prove every holder in noted { holders.has(holder) and holder.encloses_any(names) }
  prove every holder in holders {
    if holder.encloses_any(names) { noted.has(holder) }
  }

  noted.map(holder => holder_note(line, tables, holder))
}

// Notes each name that's in an address or cited. One that's held back has its holder's note.
pub fn on_fates(line: Line, tables: Tables, choices: [Choice]) -> List<Decision> {
  claim every note: Decision {
    result.has(note) == any choice in choices {
      (choice.fate is :in_address and note == address_note(line, tables, choice.span))
        or (choice.fate is :cited and note == cited_note(line, tables, choice.span))
    }
  }

  choices.filter_map(choice => match choice.fate {
    :in_address => address_note(line, tables, choice.span)
    :cited => cited_note(line, tables, choice.span)
    :held_by_name | :held_by_variant | :renamed => none
  })
}

// Whether a name that's left is protected, or lies wholly within other names and their particles.
fn is_accounted_for(renaming: Renaming, span: Span, taken: Set<Int>) -> Bool {
  renaming.keeps_name() or every at in span.start..span.end { taken.has(at) }
}

fn holder_note(line: Line, tables: Tables, holder: Holder) -> Decision {
  claim points_out(line, tables, holder, result)

  match holder.cause {
    :runs_on => word_note(line, tables, holder.span)
    :split(renaming) => Decision { at: holder.span.start, outcome: :split(renaming.from.text) }
    :cited => cited_note(line, tables, holder.span)
  }
}

// The rest of the word may be a mistyped particle, or one that the table lacks.
fn word_note(line: Line, tables: Tables, span: Span) -> Decision {
  outcome = if tables.is_ambiguous(line, span) {
    text = line.chars[span.start..span.end]
    Outcome.ambiguous(Text.from_chars(text), tables.variants.old_names(text))
  } else {
    Outcome.inside_word(tables.renaming_at(line, span).from.text, line.excerpt(span))
  }

  Decision { at: span.start, outcome }
}

pub fn address_note(line: Line, tables: Tables, span: Span) -> Decision {
  claim result.at == span.start and result.outcome is :in_address(_)

  Decision { at: span.start, outcome: :in_address(tables.renaming_at(line, span).from.text) }
}

pub fn cited_note(line: Line, tables: Tables, span: Span) -> Decision {
  claim result.at == span.start
  claim result.outcome is :cited(name) and name == tables.renaming_at(line, span).from.text

  Decision { at: span.start, outcome: :cited(tables.renaming_at(line, span).from.text) }
}

pub fn variant_note(line: Line, tables: Tables, span: Span) -> Decision {
  claim result.at == span.start and result.outcome is :variant(_)

  Decision { at: span.start, outcome: :variant(tables.renaming_at(line, span).from.text) }
}

pub spec fn points_out(line: Line, tables: Tables, holder: Holder, note: Decision) -> Bool {
  opaque
  span = holder.span
  note.at == span.start and match holder.cause {
    :runs_on if tables.is_ambiguous(line, span) => note.outcome is :ambiguous(_, _)
    :runs_on =>
      note.outcome is :inside_word(name, _) and name == tables.renaming_at(line, span).from.text
    :split(renaming) => note.outcome is :split(name) and name == renaming.from.text
    :cited => note.outcome is :cited(name) and name == tables.renaming_at(line, span).from.text
  }
}
