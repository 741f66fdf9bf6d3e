// Without --any-spacing a variant isn't a name, but one that's cited or split is still kept whole.
import ./citations { is_cited }
import ./line { Line, Span }
import ./mentions { Tables }
import ./overlaps { lies_within }
import ./splits { Split }

// `name` is the listed one.
pub data KeptVariant { span: Span, name: Text, is_split: Bool }

// The names that lie within kept variants, and those variants.
pub data Holds { names: Set<Span> = Set(), variants: List<KeptVariant> = [] }

pub fn holding(
  line: Line,
  tables: Tables,
  splits: [Split],
  cited_starts: Set<Int>,
  names: [Span],
) -> Holds {
  proved require splits == tables.splits(line) and are_cited_starts(line, cited_starts)
  claim every name: Span {
    result.names.has(name) == (names.has(name) and is_in_kept_variant(line, tables, name))
  }

  claim every variant: KeptVariant {
    result.variants.has(variant)
      == (is_kept(line, tables, variant) and any name in names { lies_within(name, variant.span) })
  }

  if names.is_empty() { return Holds {} }
  kept = find(line, tables, splits, cited_starts)
  holds = overlaps.nestings(kept.map(variant => variant.span), names)
  holders = Set.of(holds.map(hold => hold.outer))
  prove every span in holders {
    any name in names { lies_within(name, span) }
  }

  prove every variant in kept {
    every name in names {
      if lies_within(name, variant.span) {
        holds.has(overlaps.Nesting { outer: variant.span, inner: name })
      }
    }
  }

  Holds {
    names: Set.of(holds.map(hold => hold.inner)),
    variants: kept.filter(variant => holders.has(variant.span)),
  }
}

fn find(line: Line, tables: Tables, splits: [Split], cited_starts: Set<Int>) -> List<KeptVariant> {
  proved require splits == tables.splits(line) and are_cited_starts(line, cited_starts)
  claim every variant: KeptVariant { result.has(variant) == is_kept(line, tables, variant) }

  if tables.variants_are_names() { return [] }
  split = splits.filter(found => found.is_variant).map(of_split)
  if cited_starts.is_empty() { return split }
  cited = tables.variants.occurrences(line.chars).filter(span => cited_starts.has(span.start))
  prove every span: Span {
    cited.has(span)
      == (tables.variants.is_at(line.chars, span) and is_cited(line.chars, span.start))
  }

  split + cited.map(span => of_cited(line, tables, span))
}

fn of_split(split: Split) -> KeptVariant {
  claim result.span == split.span and result.is_split

  KeptVariant { span: split.span, name: split.renaming.from.text, is_split: true }
}

fn of_cited(line: Line, tables: Tables, span: Span) -> KeptVariant {
  claim result.span == span and not result.is_split

  row = tables.variants.row_for(line.chars[span.start..span.end])
  KeptVariant { span, name: row.from.text, is_split: false }
}

// What's cited always starts a word, and a split name is only found where it does.
pub spec fn is_kept(line: Line, tables: Tables, variant: KeptVariant) -> Bool {
  opaque
  if tables.variants_are_names() { return false }
  any split in tables.splits(line) { split.is_variant and variant == of_split(split) }
    or (tables.variants.is_at(line.chars, variant.span)
      and is_cited(line.chars, variant.span.start)
      and variant == of_cited(line, tables, variant.span))
}

pub spec fn is_in_kept_variant(line: Line, tables: Tables, name: Span) -> Bool {
  opaque
  any variant: KeptVariant {
    is_kept(line, tables, variant) and lies_within(name, variant.span)
  }
}

pub spec fn are_cited_starts(line: Line, starts: Set<Int>) -> Bool {
  every at in 0..line.chars.size { starts.has(at) == is_cited(line.chars, at) }
}
