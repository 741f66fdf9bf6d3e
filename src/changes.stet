// Decides how each name in a line changes, and the particle with it.
import ./addresses { is_in_address }
import ./choices { Choice, is_due, is_left_as_cited, prevents_renaming }
import ./citations { is_cited }
import ./corrections {
  fits_particle, has_particle_at, is_correction, is_in_doubt, settles, takes_from_head,
}
import ./kept_variants { KeptVariant, is_in_kept_variant, is_kept }
import ./line { Line, Span }
import ./mentions { Tables }
import ./names { Renaming }
import ./outcomes { Decision, Edit, Outcome }
import ./overlaps
import ./site_terms { is_in_text }
import ./sites { Brackets }
import ./splits { Split }
import ./variants { differs_only_in_spaces }

pub fn decide(line: Line, tables: Tables) -> List<Decision> {
  spec found = tables.mentions(line, tables.occurrences(line))

  claim outcomes.are_in_order(result)

  // No name is renamed within a listed one that starts a word and runs on, or is split.
  claim every decision in result {
    if decision.outcome is :renamed(name, _) { not tables.is_held_back(line, name.span) }
  }

  // Nor is one within a variant that's cited or split, without --any-spacing.
  claim every decision in result {
    if decision.outcome is :renamed(name, _) { not is_in_kept_variant(line, tables, name.span) }
  }

  // Nor is one in an address.
  claim every decision in result {
    if decision.outcome is :renamed(name, _) { not is_in_address(line.chars, name.span) }
  }

  // Nor is one that's cited, which needs no reading either.
  claim every decision in result {
    if decision.outcome is :renamed(_, _) | :unknown_reading(_, _) {
      not is_cited(line.chars, decision.at)
    }
  }

  // Every other mention that has a new name gets it, unless a reading is reported as unknown.
  claim every span in found {
    if is_due(line, tables, span) {
      any decision in result { settles(line, tables, span, decision) }
    }
  }

  // Nothing else is renamed, or holds up the document.
  claim every decision in result {
    if decision.outcome is :renamed(_, _) | :unknown_reading(_, _) {
      any span in found {
        is_due(line, tables, span) and settles(line, tables, span, decision)
      }
    }
  }

  // A particle that's changed takes the table's form for the new name.
  claim every decision in result {
    if decision.outcome is :renamed(name, some(change)) {
      is_correction(line, tables, name.span, change)
    }
  }

  // One that follows the name or its closing quotes always ends up in that form, unless it's part
  // of a name, or is also past another and a mark that may be read aloud, as in 회관<강당>은.
  claim every span in found {
    every start in 0..line.chars.size {
      if is_due(line, tables, span)
          and has_particle_at(line, tables, span, start)
          and not overlaps.is_in_any(found, start)
          and not starts_split(line, tables, start)
          and not is_in_doubt(line, found, start) {
        any decision in result { fits_particle(line, tables, span, start, decision) }
      }
    }
  }

  // A particle after parentheses that suits the unchanged word before them is never changed.
  claim every pair: Brackets {
    if pair.head is some(head) and every span in found {
      not (span.start <= head < span.end and is_due(line, tables, span))
    } {
      every decision in result { not takes_from_head(line, tables, pair, decision) }
    }
  }

  // A name that runs on or is split gets a note wherever it has held back a renaming.
  claim every span in found {
    every longer: Span {
      if tables.has_new_name(line, span) and tables.holds_back(line, longer, span) {
        any decision in result { points_out(line, tables, longer, decision) }
      }
    }
  }

  // So does each name in an address, unless it's protected.
  claim every span in found {
    if tables.has_new_name(line, span) and is_in_address(line.chars, span) {
      result.has(address_note(line, tables, span))
    }
  }

  // And each cited or split variant that prevents a renaming.
  claim every variant: KeptVariant {
    if prevents_renaming(line, tables, found, variant) { result.has(kept_note(variant)) }
  }

  // Each cited name that would otherwise be renamed is noted as cited. Nothing else is, but for
  // those variants.
  claim every span in found {
    if is_left_as_cited(line, tables, span) { result.has(cited_note(line, tables, span)) }
  }

  claim every decision in result {
    if decision.outcome is :cited(_) {
      any span in found {
        is_left_as_cited(line, tables, span) and decision == cited_note(line, tables, span)
      }
        or any variant: KeptVariant {
          prevents_renaming(line, tables, found, variant) and decision == kept_note(variant)
        }
    }
  }

  occurrences = tables.occurrences(line)
  splits = tables.splits(line)
  split_names = splits.filter(split => tables.is_name(split))
  if occurrences.is_empty() and split_names.is_empty() { return [] }
  mentions = tables.mentions(line, occurrences)
  choice =
    choices.choose(line, tables, tables.unsettled(line, occurrences, split_names), splits, mentions)

  // The positions where no particle can start: in a name, or at another name's particle.
  var taken = positions_in(mentions)
  taken.extend(split_names.map(split => split.span.start))
  doubts = corrections.doubtful_particles(line, tables, choice.to_rename, taken)
  prove every doubt in doubts { is_in_doubt(line, found, doubt.at) }
  taken.extend(doubts.map(doubt => doubt.at))
  prove every at in taken {
    overlaps.is_in_any(found, at) or starts_split(line, tables, at) or is_in_doubt(line, found, at)
  }

  prove every pair: Brackets {
    if pair.head is some(head) and every span in found {
      not (span.start <= head < span.end and is_due(line, tables, span))
    } {
      not sites.is_head_in(choice.to_rename, pair)
    }
  }

  var decisions = corrections.rename_each(line, tables, choice, edit taken)
  spec renamings = decisions
  decisions.append(note_longer_words(line, tables, occurrences, choice.holders, taken))
  decisions.append(note_splits(split_names, choice.holders, taken))
  decisions.append(choice.in_addresses.map(span => address_note(line, tables, span)))
  decisions.append(doubts)

  // The notes on former names come from the cited names and variants alone.
  prove every decision in decisions { decision.outcome is not :cited(_) }
  decisions.append(choice.cited.map(span => cited_note(line, tables, span)))
  kept_notes = choice.kept.map(kept_note)
  prove every note in kept_notes {
    any variant: KeptVariant {
      prevents_renaming(line, tables, found, variant) and note == kept_note(variant)
    }
  }

  decisions.append(kept_notes)
  decisions.sort_by(decision => decision.at)

  prove every decision in renamings { decisions.has(decision) }
  prove every span in choice.to_rename {
    every start in 0..line.chars.size {
      if has_particle_at(line, tables, span, start)
          and not overlaps.is_in_any(found, start)
          and not starts_split(line, tables, start)
          and not is_in_doubt(line, found, start) {
        any decision in decisions { fits_particle(line, tables, span, start, decision) }
      }
    }
  }

  prove every span in occurrences {
    if choice.holders.has(span) {
      any decision in decisions { points_out(line, tables, span, decision) }
    }
  }

  prove every split in split_names {
    if choice.holders.has(split.span) {
      any decision in decisions { points_out(line, tables, split.span, decision) }
    }
  }

  decisions
}

// Only spaces set what's renamed apart from an old name, and it gets that row's new one.
pub proof fn only_spaces_differ(line: Line, tables: Tables, decision: Decision) {
  claim if decide(line, tables).has(decision) and decision.outcome is :renamed(change, _) {
    any name, row in tables.names.entries {
      differs_only_in_spaces(line.chars[change.span.start..change.span.end], name)
        and change.to == row.to.text
    }
  }
}

// No part of a variant that starts a word is renamed, unless it has lost to an overlapping name.
pub proof fn variants_stay_whole(line: Line, tables: Tables, variant: Span, decision: Decision) {
  require tables.variants_are_names()
  require tables.variants.is_at(line.chars, variant), not line.splits_word(variant.start)

  spec found = tables.mentions(line, tables.occurrences(line))

  claim if decide(line, tables).has(decision)
      and decision.outcome is :renamed(change, _)
      and overlaps.lies_within(change.span, variant) {
    change.span == variant or overlaps.gives_way(variant, found)
  }

  if decide(line, tables).has(decision)
      and decision.outcome is :renamed(change, _)
      and overlaps.lies_within(change.span, variant) {
    prove found.has(change.span) and is_due(line, tables, change.span)
    prove tables.occurrences(line).has(variant)
    prove tables.stands_alone(line, variant)
    prove overlaps.overlap(change.span, variant)
  }
}

// A variant is only renamed to the new name that every one of its rows gives.
pub proof fn rows_agree(line: Line, tables: Tables, decision: Decision) {
  claim if decide(line, tables).has(decision) and decision.outcome is :renamed(change, _) {
    every name, row in tables.names.entries {
      if tables.variants.fits(line.chars[change.span.start..change.span.end], name) {
        change.to == row.to.text
      }
    }
  }

  if decide(line, tables).has(decision) and decision.outcome is :renamed(change, _) {
    text = line.chars[change.span.start..change.span.end]
    renaming = tables.renaming_at(line, change.span)
    prove tables.has_new_name(line, change.span) and change.to == renaming.to.text
    prove tables.stands_alone(line, change.span)
    prove not tables.variants.is_ambiguous(text)
    prove if not tables.names.entries.has(text) { tables.variants.is_row_for(text, renaming) }
    prove if not tables.names.entries.has(text) { not tables.variants.is_protected(text) }
    prove if not tables.names.entries.has(text) { not tables.variants.has_rival_rows(text) }
  }
}

// The particle that's joined to a cited name is never changed, whatever else is renamed.
pub proof fn cited_particles_stay(line: Line, tables: Tables, cited: Span, decision: Decision) {
  spec found = tables.mentions(line, tables.occurrences(line))

  claim if found.has(cited)
      and is_cited(line.chars, cited.start)
      and is_in_text(line.chars, cited.end - 1)
      and decide(line, tables).has(decision)
      and decision.outcome is :renamed(_, some(change)) {
    change.span.start != cited.end
  }

  if decision.outcome is :renamed(name, _)
      and name.span.end < cited.end
      and is_in_text(line.chars, cited.end - 1) {
    site_terms.words_are_heard(line, name.span.end, cited.end, cited.end)
  }
}

// Points out each variant that these tables would rename, given any reading that it needs.
pub fn note_variants(line: Line, tables: Tables) -> List<Decision> {
  spec found = tables.mentions(line, tables.occurrences(line))

  claim every span in found {
    if is_due(line, tables, span) and not tables.is_listed_as_written(line, span) {
      result.has(variant_note(line, tables, span))
    }
  }

  claim every note in result {
    any span in found {
      is_due(line, tables, span)
        and not tables.is_listed_as_written(line, span)
        and note == variant_note(line, tables, span)
    }
  }

  if tables.variants.occurrences(line.chars).is_empty() { return [] }
  occurrences = tables.occurrences(line)
  splits = tables.splits(line)
  unsettled = tables.unsettled(line, occurrences, splits.filter(split => tables.is_name(split)))
  choice = choices.choose(line, tables, unsettled, splits, tables.mentions(line, occurrences))
  respaced =
    choice.to_rename.filter(span => not tables.names.entries.has(line.chars[span.start..span.end]))
  respaced.map(span => variant_note(line, tables, span))
}

fn positions_in(spans: [Span]) -> Set<Int> {
  claim every at: Int { result.has(at) == overlaps.is_in_any(spans, at) }

  var positions = Set<Int>()
  for span in spans {
    for at in span.start..span.end { positions.add(at) }
  }

  positions
}

// The rest of such a word may be a mistyped particle, or one that the table lacks.
fn note_longer_words(
  line: Line,
  tables: Tables,
  occurrences: [Span],
  holders: Set<Span>,
  taken: Set<Int>,
) -> List<Decision> {
  proved require every span in occurrences { tables.is_listed(line, span) }
  claim every note in result { note.outcome is :inside_word(_, _) | :ambiguous(_, _) }
  claim every span in occurrences {
    if holders.has(span) {
      any note in result { points_out(line, tables, span, note) }
    }
  }

  var notes = List<Decision>()
  for span in occurrences {
    renaming = tables.renaming_at(line, span)
    is_settled = is_accounted_for(renaming, span, taken) or tables.stands_alone(line, span)
    if is_settled and not holders.has(span) { continue }
    outcome = if tables.is_ambiguous(line, span) {
      text = line.chars[span.start..span.end]
      Outcome.ambiguous(Text.from_chars(text), tables.variants.old_names(text))
    } else {
      Outcome.inside_word(renaming.from.text, line.excerpt(span))
    }

    notes.push(Decision { at: span.start, outcome })
  }

  notes
}

fn note_splits(split_names: [Split], holders: Set<Span>, taken: Set<Int>) -> List<Decision> {
  claim every note in result { note.outcome is :split(_) }
  claim every split in split_names {
    if holders.has(split.span) {
      any note in result { note.at == split.span.start }
    }
  }

  var notes = List<Decision>()
  for Split { span, renaming, .. } in split_names {
    if is_accounted_for(renaming, span, taken) and not holders.has(span) { continue }
    notes.push(Decision { at: span.start, outcome: :split(renaming.from.text) })
  }

  notes
}

// Whether a name that's left is protected, or lies wholly within other names and their particles.
fn is_accounted_for(renaming: Renaming, span: Span, taken: Set<Int>) -> Bool {
  renaming.keeps_name() or every at in span.start..span.end { taken.has(at) }
}

fn address_note(line: Line, tables: Tables, span: Span) -> Decision {
  claim result.at == span.start and result.outcome is :in_address(_)

  Decision { at: span.start, outcome: :in_address(tables.renaming_at(line, span).from.text) }
}

fn cited_note(line: Line, tables: Tables, span: Span) -> Decision {
  claim result.at == span.start
  claim result.outcome is :cited(name) and name == tables.renaming_at(line, span).from.text

  Decision { at: span.start, outcome: :cited(tables.renaming_at(line, span).from.text) }
}

fn kept_note(variant: KeptVariant) -> Decision {
  claim result.at == variant.span.start
  claim if variant.is_split { result.outcome is :split(_) } else { result.outcome is :cited(_) }

  outcome: Outcome = if variant.is_split { :split(variant.name) } else { :cited(variant.name) }

  Decision { at: variant.span.start, outcome }
}

fn variant_note(line: Line, tables: Tables, span: Span) -> Decision {
  claim result.at == span.start and result.outcome is :variant(_)

  Decision { at: span.start, outcome: :variant(tables.renaming_at(line, span).from.text) }
}

spec fn starts_split(line: Line, tables: Tables, at: Int) -> Bool {
  any split in tables.splits(line) { tables.is_name(split) and split.span.start == at }
}

spec fn points_out(line: Line, tables: Tables, span: Span, decision: Decision) -> Bool {
  decision.at == span.start
    and if not tables.is_listed(line, span) {
      decision.outcome is :split(_)
    } else if tables.is_ambiguous(line, span) {
      decision.outcome is :ambiguous(_, _)
    } else {
      decision.outcome is :inside_word(name, _) and name == tables.renaming_at(line, span).from.text
    }
}
