// Decides how each name in a line changes, and the particle with it.
import ./addresses { is_in_address }
import ./choices { Choice, choose, is_due, is_left_as_cited, names_with, prevents_renaming }
import ./citations { is_cited }
import ./corrections {
  fits_particle, has_particle_at, is_correction, is_in_doubt, settles, takes_from_head,
}
import ./holders { Holder, Holders, is_held_by_name, is_held_by_variant, is_holding_name }
import ./line { Line, Span }
import ./mentions { Tables }
import ./notes { address_note, cited_note, points_out, variant_note }
import ./outcomes { Decision }
import ./overlaps
import ./site_terms { is_in_text }
import ./sites { Brackets }
import ./variants { differs_only_in_spaces }

pub fn decide(line: Line, tables: Tables) -> List<Decision> {
  spec found = tables.mentions(line, tables.occurrences(line))

  claim outcomes.are_in_order(result)

  // No name is renamed within a listed one that starts a word and runs on, or is split.
  claim every decision in result {
    if decision.outcome is :renamed(name, _) { not is_held_by_name(line, tables, name.span) }
  }

  // Nor is one within a variant that's cited or split, without --any-spacing.
  claim every decision in result {
    if decision.outcome is :renamed(name, _) { not is_held_by_variant(line, tables, name.span) }
  }

  // Nor is one in an address.
  claim every decision in result {
    if decision.outcome is :renamed(name, _) { not is_in_address(line.chars, name.span) }
  }

  // Nor is one that's cited, which needs no reading either.
  claim every decision in result {
    if decision.outcome is :renamed(_, _) | :unknown_reading(_, _) {
      not is_cited(line.chars, decision.at)
    }
  }

  // Every other mention that has a new name gets it, unless a reading is reported as unknown.
  claim every span in found {
    if is_due(line, tables, span) {
      any decision in result { settles(line, tables, span, decision) }
    }
  }

  // Nothing else is renamed, or holds up the document.
  claim every decision in result {
    if decision.outcome is :renamed(_, _) | :unknown_reading(_, _) {
      any span in found {
        is_due(line, tables, span) and settles(line, tables, span, decision)
      }
    }
  }

  // A particle that's changed takes the table's form for the new name.
  claim every decision in result {
    if decision.outcome is :renamed(name, some(change)) {
      is_correction(line, tables, name.span, change)
    }
  }

  // One that follows the name or its closing quotes always ends up in that form, unless it's part
  // of a name, or is also past another and a mark that may be read aloud, as in 회관<강당>은.
  claim every span in found {
    every start in 0..line.chars.size {
      if is_due(line, tables, span)
          and has_particle_at(line, tables, span, start)
          and not overlaps.is_in_any(found, start)
          and not starts_split(line, tables, start)
          and not is_in_doubt(line, found, start) {
        any decision in result { fits_particle(line, tables, span, start, decision) }
      }
    }
  }

  // A particle after parentheses that suits the unchanged word before them is never changed.
  claim every pair: Brackets {
    if pair.head is some(head) and every span in found {
      not (span.start <= head < span.end and is_due(line, tables, span))
    } {
      every decision in result { not takes_from_head(line, tables, pair, decision) }
    }
  }

  // A name that runs on or is split gets a note wherever it has held back a renaming.
  claim every span in found {
    every holder: Holder {
      if tables.has_new_name(line, span)
          and is_holding_name(line, tables, holder)
          and overlaps.lies_within(span, holder.span) {
        any decision in result { points_out(line, tables, holder, decision) }
      }
    }
  }

  // So does each name in an address, unless it's protected.
  claim every span in found {
    if tables.has_new_name(line, span) and is_in_address(line.chars, span) {
      result.has(address_note(line, tables, span))
    }
  }

  // And each cited or split variant that prevents a renaming.
  claim every variant: Holder {
    if prevents_renaming(line, tables, found, variant) {
      any decision in result { points_out(line, tables, variant, decision) }
    }
  }

  // Each cited name that would otherwise be renamed is noted as cited. Nothing else is, but for
  // those variants.
  claim every span in found {
    if is_left_as_cited(line, tables, span) { result.has(cited_note(line, tables, span)) }
  }

  claim every decision in result {
    if decision.outcome is :cited(_) {
      any span in found {
        is_left_as_cited(line, tables, span) and decision == cited_note(line, tables, span)
      }
        or any variant: Holder {
          prevents_renaming(line, tables, found, variant)
            and points_out(line, tables, variant, decision)
        }
    }
  }

  occurrences = tables.occurrences(line)
  splits = tables.splits(line)
  if occurrences.is_empty() and not splits.any(split => tables.is_name(split)) { return [] }
  mentions = tables.mentions(line, occurrences)
  cited_starts = citations.starts(line)
  holders = Holders(line, tables, occurrences, splits, cited_starts)
  choices = choose(line, tables, mentions, holders, cited_starts)
  to_rename = names_with(choices, :renamed)
  prove every span: Span {
    to_rename.has(span) == (found.has(span) and is_due(line, tables, span))
  }

  prove every span in found {
    choices.has(Choice { span, fate: :cited }) == is_left_as_cited(line, tables, span)
  }

  prove every span in found {
    choices.has(Choice { span, fate: :in_address })
      == (tables.has_new_name(line, span) and is_in_address(line.chars, span))
  }

  in_variants = names_with(choices, :held_by_variant)
  prove every variant: Holder {
    prevents_renaming(line, tables, found, variant)
      == (holders.variants.has(variant) and variant.encloses_any(in_variants))
  } by {
    unfold prevents_renaming(line, tables, found, variant)
    cases variant.encloses_any(in_variants)
  }

  // The positions where no particle can start: in a name, or at another name's particle.
  var taken = taken_by_names(mentions, holders.names)
  doubts = corrections.doubtful_particles(line, tables, to_rename, taken)
  prove every doubt in doubts { is_in_doubt(line, found, doubt.at) }
  taken.extend(doubts.map(doubt => doubt.at))
  prove every at in taken {
    overlaps.is_in_any(found, at) or starts_split(line, tables, at) or is_in_doubt(line, found, at)
  }

  prove every pair: Brackets {
    if pair.head is some(head) and every span in found {
      not (span.start <= head < span.end and is_due(line, tables, span))
    } {
      not sites.is_head_in(to_rename, pair)
    }
  }

  var decisions = corrections.rename_each(line, tables, choices, to_rename, edit taken)
  spec renamings = decisions

  // The sort is stable, so the notes at one position are printed in this order.
  decisions.append(notes.on_inner_names(line, tables, occurrences, taken))
  decisions.append(notes.on_holding_names(line, tables, holders.names, choices, taken))
  decisions.append(doubts)
  decisions.append(notes.on_fates(line, tables, choices))
  decisions.append(notes.on_holding_variants(line, tables, holders.variants, in_variants))
  decisions.sort_by(decision => decision.at)

  // The rest only guides the proof.
  spec on_fates = notes.on_fates(line, tables, choices)
  spec on_variants = notes.on_holding_variants(line, tables, holders.variants, in_variants)
  prove every decision in renamings { decisions.has(decision) }
  prove every decision in decisions {
    if decision.outcome is :renamed(_, _) | :unknown_reading(_, _) { renamings.has(decision) }
  }

  prove every note in decisions {
    if note.outcome is :cited(_) { on_fates.has(note) or on_variants.has(note) }
  }

  prove every choice in choices {
    every holder in holders.names {
      if overlaps.lies_within(choice.span, holder.span) {
        any note in decisions { points_out(line, tables, holder, note) }
      }
    }
  }

  prove every span in to_rename {
    every start in 0..line.chars.size {
      if has_particle_at(line, tables, span, start)
          and not overlaps.is_in_any(found, start)
          and not starts_split(line, tables, start)
          and not is_in_doubt(line, found, start) {
        any decision in decisions { fits_particle(line, tables, span, start, decision) }
      }
    }
  }

  decisions
}

// Only spaces set what's renamed apart from an old name, and it gets that row's new one.
pub proof fn only_spaces_differ(line: Line, tables: Tables, decision: Decision) {
  claim if decide(line, tables).has(decision) and decision.outcome is :renamed(change, _) {
    any name, row in tables.names.entries {
      differs_only_in_spaces(line.chars[change.span.start..change.span.end], name)
        and change.to == row.to.text
    }
  }

  if decide(line, tables).has(decision) and decision.outcome is :renamed(change, _) {
    renaming = tables.renaming_at(line, change.span)
    prove tables.has_new_name(line, change.span) and change.to == renaming.to.text
  }
}

// No part of a variant that starts a word is renamed, unless it has lost to an overlapping name.
pub proof fn variants_stay_whole(line: Line, tables: Tables, variant: Span, decision: Decision) {
  require tables.spacing is :any_spacing
  require tables.variants.is_at(line.chars, variant), not line.splits_word(variant.start)

  spec found = tables.mentions(line, tables.occurrences(line))

  claim if decide(line, tables).has(decision)
      and decision.outcome is :renamed(change, _)
      and overlaps.lies_within(change.span, variant) {
    change.span == variant or overlaps.gives_way(variant, found)
  }

  if decide(line, tables).has(decision)
      and decision.outcome is :renamed(change, _)
      and overlaps.lies_within(change.span, variant) {
    prove found.has(change.span) and is_due(line, tables, change.span)
    prove tables.occurrences(line).has(variant)
    prove not is_holding_name(line, tables, Holder { span: variant, cause: :runs_on })
    prove tables.stands_alone(line, variant)
    prove overlaps.overlap(change.span, variant)
  }
}

// A variant is only renamed to the new name that every one of its rows gives.
pub proof fn rows_agree(line: Line, tables: Tables, decision: Decision) {
  claim if decide(line, tables).has(decision) and decision.outcome is :renamed(change, _) {
    every name, row in tables.names.entries {
      if tables.variants.fits(line.chars[change.span.start..change.span.end], name) {
        change.to == row.to.text
      }
    }
  }

  if decide(line, tables).has(decision) and decision.outcome is :renamed(change, _) {
    text = line.chars[change.span.start..change.span.end]
    renaming = tables.renaming_at(line, change.span)
    prove tables.has_new_name(line, change.span) and change.to == renaming.to.text
    prove tables.stands_alone(line, change.span)
    prove not tables.variants.is_ambiguous(text)
    prove if not tables.names.entries.has(text) { tables.variants.is_row_for(text, renaming) }
    prove if not tables.names.entries.has(text) { not tables.variants.is_protected(text) }
    prove if not tables.names.entries.has(text) { not tables.variants.has_rival_rows(text) }
  }
}

// The particle that's joined to a cited name is never changed, whatever else is renamed.
pub proof fn cited_particles_stay(line: Line, tables: Tables, cited: Span, decision: Decision) {
  spec found = tables.mentions(line, tables.occurrences(line))

  claim if found.has(cited)
      and is_cited(line.chars, cited.start)
      and is_in_text(line.chars, cited.end - 1)
      and decide(line, tables).has(decision)
      and decision.outcome is :renamed(_, some(change)) {
    change.span.start != cited.end
  }

  if decision.outcome is :renamed(name, _)
      and name.span.end < cited.end
      and is_in_text(line.chars, cited.end - 1) {
    site_terms.words_are_heard(line, name.span.end, cited.end, cited.end)
  }
}

// Points out each variant that these tables would rename, given any reading that it needs.
pub fn note_variants(line: Line, tables: Tables) -> List<Decision> {
  spec found = tables.mentions(line, tables.occurrences(line))

  claim every span in found {
    if is_due(line, tables, span) and not tables.is_listed_as_written(line, span) {
      result.has(variant_note(line, tables, span))
    }
  }

  claim every note in result {
    any span in found {
      is_due(line, tables, span)
        and not tables.is_listed_as_written(line, span)
        and note == variant_note(line, tables, span)
    }
  }

  if tables.variants.occurrences(line.chars).is_empty() { return [] }
  occurrences = tables.occurrences(line)
  cited_starts = citations.starts(line)
  holders = Holders(line, tables, occurrences, tables.splits(line), cited_starts)
  choices = choose(line, tables, tables.mentions(line, occurrences), holders, cited_starts)
  respaced = names_with(choices, :renamed)
    .filter(span => not tables.names.entries.has(line.chars[span.start..span.end]))
  respaced.map(span => variant_note(line, tables, span))
}

// Every position in a mention, and the first of each split name.
fn taken_by_names(mentions: [Span], holders: [Holder]) -> Set<Int> {
  claim every at: Int {
    result.has(at)
      == (overlaps.is_in_any(mentions, at)
        or any holder in holders { holder.cause is :split(_) and holder.span.start == at })
  }

  var positions = Set<Int>()
  for span in mentions {
    for at in span.start..span.end { positions.add(at) }
  }

  for holder in holders {
    if holder.cause is :split(_) { positions.add(holder.span.start) }
  }

  positions
}

spec fn starts_split(line: Line, tables: Tables, at: Int) -> Bool {
  any holder: Holder {
    is_holding_name(line, tables, holder) and holder.cause is :split(_) and holder.span.start == at
  }
}
