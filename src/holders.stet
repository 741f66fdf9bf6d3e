// Finds the holders: names and variants that are left whole, and so hold back each name within
// them. A holder has no effect on a name that only partly overlaps it.
import ./citations { are_cited_starts, is_cited }
import ./line { Line, Span }
import ./mentions { Tables }
import ./names { Renaming }
import ./overlaps { are_sorted_names, lies_within }
import ./splits { Split }

// Split text may fit several rows, and is then a holder for each.
pub type Cause = runs_on | split(Renaming) | cited

pub data Holder { span: Span, cause: Cause }

pub data Holders {
  names: List<Holder>,     // those that start a word, and run on or are split
  variants: List<Holder>,  // those that aren't names without --any-spacing, but are split or cited
}

pub fn Holders.new(
  line: Line,
  tables: Tables,
  occurrences: [Span],
  splits: [Split],
  cited_starts: Set<Int>,
) -> Holders {
  proved require every span: Span { occurrences.has(span) == tables.is_listed(line, span) }
  proved require splits == tables.splits(line) and are_cited_starts(line, cited_starts)
  claim result.are_all_in(line, tables)

  Holders {
    names: names_that_run_on(line, tables, occurrences)
      + splits.filter(split => tables.is_name(split)).map(of_split),
    variants: splits.filter(split => not tables.is_name(split)).map(of_split)
      + cited_variants(line, tables, cited_starts),
  }
}

// Such a name starts a word, but its last word goes on past it, as 한빛 회관 does in 한빛 회관인.
// An ambiguous variant is treated the same.
fn names_that_run_on(line: Line, tables: Tables, occurrences: [Span]) -> List<Holder> {
  proved require every span: Span { occurrences.has(span) == tables.is_listed(line, span) }
  claim every holder: Holder {
    result.has(holder) == (holder.cause is :runs_on and is_holding_name(line, tables, holder))
  }

  spans = occurrences.filter(
    span => not line.splits_word(span.start) and not tables.stands_alone(line, span)
  )
  prove every span: Span {
    spans.has(span)
      == (tables.is_listed(line, span)
        and not line.splits_word(span.start)
        and not tables.stands_alone(line, span))
  }

  spans.map(span => Holder { span, cause: :runs_on })
}

fn of_split(split: Split) -> Holder { Holder { span: split.span, cause: :split(split.renaming) } }

fn cited_variants(line: Line, tables: Tables, cited_starts: Set<Int>) -> List<Holder> {
  proved require are_cited_starts(line, cited_starts)
  claim every holder: Holder {
    result.has(holder) == (holder.cause is :cited and is_holding_variant(line, tables, holder))
  }

  if tables.variants_are_names() or cited_starts.is_empty() { return [] }
  cited = tables.variants.occurrences(line.chars).filter(span => cited_starts.has(span.start))
  cited.map(span => Holder { span, cause: :cited })
}

// Those of these names that lie within any of the holders.
pub fn names_held_by(holders: [Holder], names: [Span]) -> Set<Span> {
  proved require are_sorted_names(names)
  claim every name in names {
    result.has(name) == any holder in holders { lies_within(name, holder.span) }
  }

  var held = Set<Span>()
  for holder in holders { held.extend(overlaps.names_within(holder.span, names)) }
  held
}

pub fn Holder.holds_any(self, names: [Span]) -> Bool {
  proved require are_sorted_names(names)
  claim result == @encloses_any(names)

  not overlaps.names_within(@span, names).is_empty()
}

pub spec fn Holder.encloses_any(self, names: [Span]) -> Bool {
  any name in names { lies_within(name, @span) }
}

pub spec fn Holders.are_all_in(self, line: Line, tables: Tables) -> Bool {
  every holder: Holder {
    @names.has(holder) == is_holding_name(line, tables, holder)
      and @variants.has(holder) == is_holding_variant(line, tables, holder)
  }
}

pub spec fn is_holding_name(line: Line, tables: Tables, holder: Holder) -> Bool {
  opaque
  match holder.cause {
    :runs_on => tables.is_listed(line, holder.span)
      and not line.splits_word(holder.span.start)
      and not tables.stands_alone(line, holder.span)
    :split(renaming) => any split in tables.splits(line) {
      split.span == holder.span
        and split.renaming == renaming
        and (tables.spacing is :any_spacing or not split.is_variant)
    }
    :cited => false
  }
}

// What's cited always starts a word, and a split variant is only found where it does.
pub spec fn is_holding_variant(line: Line, tables: Tables, holder: Holder) -> Bool {
  opaque
  tables.spacing is :exact(_) and match holder.cause {
    :runs_on => false
    :split(renaming) => any split in tables.splits(line) {
      split.span == holder.span and split.renaming == renaming and split.is_variant
    }
    :cited =>
      tables.variants.is_at(line.chars, holder.span) and is_cited(line.chars, holder.span.start)
  }
}

pub spec fn is_held_by_name(line: Line, tables: Tables, name: Span) -> Bool {
  any holder: Holder {
    is_holding_name(line, tables, holder) and lies_within(name, holder.span)
  }
}

pub spec fn is_held_by_variant(line: Line, tables: Tables, name: Span) -> Bool {
  any holder: Holder {
    is_holding_variant(line, tables, holder) and lies_within(name, holder.span)
  }
}
