// Chooses which of the names in a line are renamed, and why the others stay.
import ./addresses { is_in_address }
import ./citations { is_cited }
import ./kept_variants { KeptVariant, is_in_kept_variant, is_kept }
import ./line { Line, Span }
import ./mentions { Tables }
import ./overlaps
import ./splits { Split }

pub data Choice {
  eligible: List<Span>,  // the names in `to_rename` and in `cited`
  to_rename: List<Span>,
  cited: List<Span>,         // the names that are only left for being cited as former ones
  in_addresses: List<Span>,  // the names that are left there, though they have new ones
  holders: Set<Span>,        // the names that run on or are split, and have held another back
  // the variants that are cited or split, and have prevented a renaming
  kept: List<KeptVariant>,
}

// A name that runs on or is split doesn't compete with those that overlap it, but holds back any
// within it.
pub fn choose(
  line: Line,
  tables: Tables,
  unsettled: [Span],
  splits: [Split],
  mentions: [Span],
) -> Choice {
  proved require splits == tables.splits(line)
  proved require every span: Span { unsettled.has(span) == tables.is_unsettled(line, span) }
  proved require every span in mentions { tables.is_listed(line, span) }
  proved require overlaps.are_in_order(mentions)
  claim overlaps.are_in_order(result.eligible) and overlaps.are_in_order(result.to_rename)
  claim every span: Span {
    result.eligible.has(span) == (result.to_rename.has(span) or result.cited.has(span))
  }

  claim every span: Span {
    result.to_rename.has(span) == (mentions.has(span) and is_due(line, tables, span))
  }

  claim every span: Span {
    result.cited.has(span) == (mentions.has(span) and is_left_as_cited(line, tables, span))
  }

  claim every span in mentions {
    if tables.has_new_name(line, span) and is_in_address(line.chars, span) {
      result.in_addresses.has(span)
    }
  }

  claim every span in mentions {
    every longer: Span {
      if tables.has_new_name(line, span) and tables.holds_back(line, longer, span) {
        result.holders.has(longer)
      }
    }
  }

  claim every variant: KeptVariant {
    result.kept.has(variant) == prevents_renaming(line, tables, mentions, variant)
  }

  candidates = mentions.filter(span => not tables.renaming_at(line, span).keeps_name())
  prove overlaps.are_in_order(candidates)
  holds = overlaps.nestings(unsettled, candidates)
  prove every span: Span {
    candidates.has(span) == (mentions.has(span) and tables.has_new_name(line, span))
  }

  prove every span in candidates {
    every longer: Span {
      tables.holds_back(line, longer, span)
        == holds.has(overlaps.Nesting { outer: longer, inner: span })
    }
  }

  prove every hold in holds { tables.holds_back(line, hold.outer, hold.inner) }

  held_back = Set.of(holds.map(hold => hold.inner))
  prove every span in candidates { held_back.has(span) == tables.is_held_back(line, span) }
  in_addresses = addresses.names_within(line.chars, candidates)
  addressed = Set.of(in_addresses)
  free = candidates.filter(span => not held_back.has(span) and not addressed.has(span))
  prove overlaps.are_in_order(free)
  cited_starts = citations.starts(line)
  uncited = free.filter(span => not cited_starts.has(span.start))
  prove every span: Span {
    uncited.has(span)
      == (mentions.has(span)
        and may_be_renamed(line, tables, span)
        and not is_cited(line.chars, span.start))
  }

  kept = kept_variants.holding(line, tables, splits, cited_starts, uncited)
  prove every variant: KeptVariant {
    kept.variants.has(variant) == prevents_renaming(line, tables, mentions, variant)
  } by {
    unfold prevents_renaming(line, tables, mentions, variant)
    cases any span in uncited { overlaps.lies_within(span, variant.span) }
  }

  eligible = free.filter(span => not kept.names.has(span))
  prove overlaps.are_in_order(eligible)
  to_rename = eligible.filter(span => not cited_starts.has(span.start))
  cited = eligible.filter(span => cited_starts.has(span.start))
  holders = Set.of(holds.map(hold => hold.outer))
  Choice { eligible, to_rename, cited, in_addresses, holders, kept: kept.variants }
}

pub spec fn is_due(line: Line, tables: Tables, span: Span) -> Bool {
  may_be_renamed(line, tables, span)
    and not is_cited(line.chars, span.start)
    and not is_in_kept_variant(line, tables, span)
}

pub spec fn prevents_renaming(
  line: Line,
  tables: Tables,
  mentions: [Span],
  variant: KeptVariant,
) -> Bool {
  opaque
  is_kept(line, tables, variant) and any span in mentions {
    may_be_renamed(line, tables, span)
      and not is_cited(line.chars, span.start)
      and overlaps.lies_within(span, variant.span)
  }
}

pub spec fn is_left_as_cited(line: Line, tables: Tables, span: Span) -> Bool {
  may_be_renamed(line, tables, span) and is_cited(line.chars, span.start)
}

// Whether a mention is to be renamed unless it's cited, or lies within a kept variant.
spec fn may_be_renamed(line: Line, tables: Tables, span: Span) -> Bool {
  tables.has_new_name(line, span)
    and not tables.is_held_back(line, span)
    and not is_in_address(line.chars, span)
}
