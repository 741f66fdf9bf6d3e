// Chooses which of the names in a line are renamed, and why the others stay.
import ./addresses { is_in_address }
import ./citations { are_cited_starts, is_cited }
import ./holders {
  Holder, Holders, is_held_by_name, is_held_by_variant, is_holding_variant, names_held_by,
}
import ./line { Line, Span }
import ./mentions { Tables }
import ./overlaps { are_sorted_names }

// A name stays for the first of these reasons that applies, or else it's renamed.
pub type Fate = in_address | held_by_name | cited | held_by_variant | renamed

pub data Choice { span: Span, fate: Fate }

// Returns a choice for each mention that isn't protected, in the order of the line.
pub fn choose(
  line: Line,
  tables: Tables,
  mentions: [Span],
  holders: Holders,
  cited_starts: Set<Int>,
) -> List<Choice> {
  proved require holders.are_all_in(line, tables) and are_cited_starts(line, cited_starts)
  proved require are_sorted_names(mentions)
    and every span in mentions { tables.is_listed(line, span) }
  claim are_sorted(result)
  claim every choice: Choice {
    result.has(choice)
      == (mentions.has(choice.span) and is_fate(line, tables, choice.span, choice.fate))
  }

  claim every span in mentions {
    if tables.has_new_name(line, span) {
      any choice in result { choice.span == span }
    }
  }

  names = mentions.filter(span => not tables.renaming_at(line, span).keeps_name())
  in_addresses = Set.of(addresses.names_within(line.chars, names))
  held_by_names = names_held_by(holders.names, names)
  held_by_variants = names_held_by(holders.variants, names)
  prove every span in names {
    in_addresses.has(span) == is_in_address(line.chars, span)
      and held_by_names.has(span) == is_held_by_name(line, tables, span)
      and cited_starts.has(span.start) == is_cited(line.chars, span.start)
      and held_by_variants.has(span) == is_held_by_variant(line, tables, span)
  }

  names.map(span => {
    fate: Fate = if in_addresses.has(span) {
      :in_address
    } else if held_by_names.has(span) {
      :held_by_name
    } else if cited_starts.has(span.start) {
      :cited
    } else if held_by_variants.has(span) {
      :held_by_variant
    } else {
      :renamed
    }

    Choice { span, fate }
  })
}

pub fn names_with(choices: [Choice], fate: Fate) -> List<Span> {
  proved require are_sorted(choices)
  claim are_sorted_names(result)
  claim every span: Span { result.has(span) == choices.has(Choice { span, fate }) }

  choices.filter_map(choice => if choice.fate == fate { choice.span } else { none })
}

pub spec fn are_sorted(choices: [Choice]) -> Bool {
  every later, choice in choices {
    choice.span.start < choice.span.end and every earlier in 0..later {
      choices[earlier] == choice or choices[earlier].span.end <= choice.span.start
    }
  }
}

pub spec fn is_fate(line: Line, tables: Tables, span: Span, fate: Fate) -> Bool {
  tables.has_new_name(line, span) and match fate {
    :in_address => is_in_address(line.chars, span)
    :held_by_name => not is_in_address(line.chars, span) and is_held_by_name(line, tables, span)
    :cited => is_left_as_cited(line, tables, span)
    :held_by_variant => may_be_renamed(line, tables, span)
      and not is_cited(line.chars, span.start)
      and is_held_by_variant(line, tables, span)
    :renamed => is_due(line, tables, span)
  }
}

pub spec fn is_due(line: Line, tables: Tables, span: Span) -> Bool {
  may_be_renamed(line, tables, span)
    and not is_cited(line.chars, span.start)
    and not is_held_by_variant(line, tables, span)
}

pub spec fn prevents_renaming(
  line: Line,
  tables: Tables,
  mentions: [Span],
  variant: Holder,
) -> Bool {
  opaque
  is_holding_variant(line, tables, variant) and any span in mentions {
    may_be_renamed(line, tables, span)
      and not is_cited(line.chars, span.start)
      and overlaps.lies_within(span, variant.span)
  }
}

pub spec fn is_left_as_cited(line: Line, tables: Tables, span: Span) -> Bool {
  may_be_renamed(line, tables, span) and is_cited(line.chars, span.start)
}

// Whether a mention is to be renamed unless it's cited, or a variant holds it back.
spec fn may_be_renamed(line: Line, tables: Tables, span: Span) -> Bool {
  tables.has_new_name(line, span)
    and not is_held_by_name(line, tables, span)
    and not is_in_address(line.chars, span)
}
