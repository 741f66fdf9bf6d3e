// Chooses which of the names in a line are renamed, and why the others stay.
import ./addresses { is_in_address }
import ./citations { are_cited_starts, is_cited }
import ./holders {
  Holder, Holders, is_held_by_name, is_held_by_variant, is_holding_variant, names_held_by,
}
import ./line { Line, Span }
import ./mentions { Tables }
import ./overlaps { are_sorted_names }

pub data Choice {
  candidates: List<Span>,  // the names that have new ones
  eligible: List<Span>,    // the names in `to_rename` and in `cited`
  to_rename: List<Span>,
  cited: List<Span>,         // the names that are only left for being cited as former ones
  in_addresses: List<Span>,  // the names that are left there, though they have new ones
  in_variants: List<Span>,   // the names that are only left for being held back by a variant
}

pub fn choose(
  line: Line,
  tables: Tables,
  mentions: [Span],
  holders: Holders,
  cited_starts: Set<Int>,
) -> Choice {
  proved require holders.are_all_in(line, tables) and are_cited_starts(line, cited_starts)
  proved require every span in mentions { tables.is_listed(line, span) }
  proved require are_sorted_names(mentions)
  claim overlaps.are_in_order(result.eligible) and overlaps.are_in_order(result.to_rename)
  claim every span: Span {
    result.eligible.has(span) == (result.to_rename.has(span) or result.cited.has(span))
  }

  claim every span: Span {
    result.to_rename.has(span) == (mentions.has(span) and is_due(line, tables, span))
  }

  claim every span: Span {
    result.cited.has(span) == (mentions.has(span) and is_left_as_cited(line, tables, span))
  }

  claim every span in mentions {
    if tables.has_new_name(line, span) and is_in_address(line.chars, span) {
      result.in_addresses.has(span)
    }
  }

  candidates = mentions.filter(span => not tables.renaming_at(line, span).keeps_name())
  held_by_name = names_held_by(holders.names, candidates)
  in_addresses = addresses.names_within(line.chars, candidates)
  addressed = Set.of(in_addresses)
  free = candidates.filter(span => not held_by_name.has(span) and not addressed.has(span))
  uncited = free.filter(span => not cited_starts.has(span.start))
  held_by_variant = names_held_by(holders.variants, uncited)
  in_variants = uncited.filter(span => held_by_variant.has(span))
  eligible = free.filter(span => not held_by_variant.has(span))
  to_rename = eligible.filter(span => not cited_starts.has(span.start))
  cited = eligible.filter(span => cited_starts.has(span.start))
  Choice { candidates, eligible, to_rename, cited, in_addresses, in_variants }
}

pub spec fn is_due(line: Line, tables: Tables, span: Span) -> Bool {
  may_be_renamed(line, tables, span)
    and not is_cited(line.chars, span.start)
    and not is_held_by_variant(line, tables, span)
}

pub spec fn prevents_renaming(
  line: Line,
  tables: Tables,
  mentions: [Span],
  variant: Holder,
) -> Bool {
  opaque
  is_holding_variant(line, tables, variant) and any span in mentions {
    may_be_renamed(line, tables, span)
      and not is_cited(line.chars, span.start)
      and overlaps.lies_within(span, variant.span)
  }
}

pub spec fn is_left_as_cited(line: Line, tables: Tables, span: Span) -> Bool {
  may_be_renamed(line, tables, span) and is_cited(line.chars, span.start)
}

// Whether a mention is to be renamed unless it's cited, or lies within a kept variant.
spec fn may_be_renamed(line: Line, tables: Tables, span: Span) -> Bool {
  tables.has_new_name(line, span)
    and not is_held_by_name(line, tables, span)
    and not is_in_address(line.chars, span)
}
