// Chooses which of the names in a line are renamed, and why the others stay.
import ./addresses
import ./citations
import ./kept_variants
import ./line
import ./mentions
import ./overlaps
import ./splits

pub data Choice {
  eligible: List<line.Span>,  // the names in `to_rename` and in `cited`
  to_rename: List<line.Span>,
  cited: List<line.Span>,         // the names that are only left for being cited as former ones
  in_addresses: List<line.Span>,  // the names that are left there, though they have new ones
  holders: Set<line.Span>,        // the names that run on or are split, and have held another back
  // the variants that are cited or split, and have prevented a renaming
  kept: List<kept_variants.KeptVariant>,
}

// A name that runs on or is split doesn't compete with those that overlap it, but holds back any
// within it.
pub fn choose(
  line: line.Line,
  tables: mentions.Tables,
  unsettled: [line.Span],
  splits: [splits.Split],
  mentions: [line.Span],
) -> Choice {
  proved require splits == tables.splits(line)
  proved require every span: line.Span { unsettled.has(span) == tables.is_unsettled(line, span) }
  proved require every span in mentions { tables.is_listed(line, span) }
  proved require overlaps.are_in_order(mentions)
  claim overlaps.are_in_order(result.eligible) and overlaps.are_in_order(result.to_rename)
  claim every span: line.Span {
    result.eligible.has(span) == (result.to_rename.has(span) or result.cited.has(span))
  }

  claim every span: line.Span {
    result.to_rename.has(span) == (mentions.has(span) and is_due(line, tables, span))
  }

  claim every span: line.Span {
    result.cited.has(span) == (mentions.has(span) and is_left_as_cited(line, tables, span))
  }

  claim every span in mentions {
    if tables.has_new_name(line, span) and addresses.is_in_address(line.chars, span) {
      result.in_addresses.has(span)
    }
  }

  claim every span in mentions {
    every longer: line.Span {
      if tables.has_new_name(line, span) and tables.holds_back(line, longer, span) {
        result.holders.has(longer)
      }
    }
  }

  claim every variant: kept_variants.KeptVariant {
    result.kept.has(variant) == prevents_renaming(line, tables, mentions, variant)
  }

  candidates = mentions.filter(span => not tables.renaming_at(line, span).keeps_name())
  prove overlaps.are_in_order(candidates)
  holds = overlaps.nestings(unsettled, candidates)
  prove every span: line.Span {
    candidates.has(span) == (mentions.has(span) and tables.has_new_name(line, span))
  }

  prove every span in candidates {
    every longer: line.Span {
      tables.holds_back(line, longer, span)
        == holds.has(overlaps.Nesting { outer: longer, inner: span })
    }
  }

  prove every hold in holds { tables.holds_back(line, hold.outer, hold.inner) }

  held_back = Set.of(holds.map(hold => hold.inner))
  prove every span in candidates { held_back.has(span) == tables.is_held_back(line, span) }
  in_addresses = addresses.names_within(line.chars, candidates)
  addressed = Set.of(in_addresses)
  free = candidates.filter(span => not held_back.has(span) and not addressed.has(span))
  prove overlaps.are_in_order(free)
  cited_starts = citations.starts(line)
  uncited = free.filter(span => not cited_starts.has(span.start))
  prove every span: line.Span {
    uncited.has(span)
      == (mentions.has(span)
        and may_be_renamed(line, tables, span)
        and not citations.is_cited(line.chars, span.start))
  }

  kept = kept_variants.holding(line, tables, splits, cited_starts, uncited)
  prove every variant: kept_variants.KeptVariant {
    kept.variants.has(variant) == prevents_renaming(line, tables, mentions, variant)
  } by {
    unfold prevents_renaming(line, tables, mentions, variant)
    cases any span in uncited { overlaps.lies_within(span, variant.span) }
  }

  eligible = free.filter(span => not kept.names.has(span))
  prove overlaps.are_in_order(eligible)
  to_rename = eligible.filter(span => not cited_starts.has(span.start))
  cited = eligible.filter(span => cited_starts.has(span.start))
  holders = Set.of(holds.map(hold => hold.outer))
  Choice { eligible, to_rename, cited, in_addresses, holders, kept: kept.variants }
}

pub spec fn is_due(line: line.Line, tables: mentions.Tables, span: line.Span) -> Bool {
  may_be_renamed(line, tables, span)
    and not citations.is_cited(line.chars, span.start)
    and not kept_variants.is_in_kept_variant(line, tables, span)
}

pub spec fn prevents_renaming(
  line: line.Line,
  tables: mentions.Tables,
  mentions: [line.Span],
  variant: kept_variants.KeptVariant,
) -> Bool {
  opaque
  kept_variants.is_kept(line, tables, variant) and any span in mentions {
    may_be_renamed(line, tables, span)
      and not citations.is_cited(line.chars, span.start)
      and overlaps.lies_within(span, variant.span)
  }
}

pub spec fn is_left_as_cited(line: line.Line, tables: mentions.Tables, span: line.Span) -> Bool {
  may_be_renamed(line, tables, span) and citations.is_cited(line.chars, span.start)
}

// Whether a mention is to be renamed unless it's cited, or lies within a kept variant.
spec fn may_be_renamed(line: line.Line, tables: mentions.Tables, span: line.Span) -> Bool {
  tables.has_new_name(line, span)
    and not tables.is_held_back(line, span)
    and not addresses.is_in_address(line.chars, span)
}
