// Gives the chosen names their new ones, and corrects the particles that follow them.
import ./choices
import ./escapes
import ./hangul
import ./line
import ./mentions
import ./names
import ./outcomes
import ./overlaps
import ./particles
import ./site_terms
import ./sites
import ./tags

// What a new name means for the particle that's attached to the old one.
type Correction = unchanged | corrected(from: Text, to: Text) | needs_reading(particle: Text)

// The particle in 회관①은 or 회관<3층>은 may follow the name or the mark, so it's left to a person.
pub fn doubtful_particles(
  line: line.Line,
  tables: mentions.Tables,
  spans: [line.Span],
  taken: Set<Int>,
) -> List<outcomes.Decision> {
  claim every note in result {
    note.outcome is :doubtful_particle(_) and is_in_doubt(line, spans, note.at)
  }

  tag_ends = tags.other_tag_ends(line.chars)
  spans.filter_map(span => {
    is_numbered = line.chars.get(span.end) is some('①'..='⑳')
    opener = escapes.past_escape(line.chars, span.end)
    start = if is_numbered { span.end + 1 } else { try tag_ends.get(opener) }
    if taken.has(start) or tables.particles.has_both_forms_at(line, start) { return none }
    attached = tables.particles.written_at(line, start)
    written = try particle_of(tables.renaming_at(line, span), attached, sites.Site { start })
    if not written.particle.varies() { return none }
    outcomes.Decision { at: start, outcome: :doubtful_particle(written.form) }
  })
}

pub fn rename_each(
  line: line.Line,
  tables: mentions.Tables,
  choice: choices.Choice,
  edit taken: Set<Int>,
) -> List<outcomes.Decision> {
  spec spans = choice.to_rename

  proved require overlaps.are_in_order(choice.eligible) and overlaps.are_apart(choice.eligible)
  proved require every span in choice.eligible { tables.is_listed(line, span) }
  proved require overlaps.are_in_order(spans)
  proved require every span: line.Span {
    spans.has(span) == (choice.eligible.has(span) and not choice.cited.has(span))
  }

  claim every span in spans {
    any decision in result { settles(line, tables, span, decision) }
  }

  claim every decision in result {
    decision.outcome is :unlisted_ending(_)
      or any span in spans { settles(line, tables, span, decision) }
  }

  claim every decision in result {
    if decision.outcome is :renamed(name, some(change)) {
      is_correction(line, tables, name.span, change)
    }
  }

  claim every span in spans {
    every start in 0..line.chars.size {
      if has_particle_at(line, tables, span, start) and not (old taken).has(start) {
        any decision in result { fits_particle(line, tables, span, start, decision) }
      }
    }
  }

  claim every pair: sites.Brackets {
    if not sites.is_head_in(spans, pair) {
      every decision in result { not takes_from_head(line, tables, pair, decision) }
    }
  }

  site_after = sites.of_line(line, tables.particles, choice.eligible, choice.to_rename)
  cited = Set.of(choice.cited)
  var decisions = List<outcomes.Decision>()
  for done, span in choice.eligible {
    invariant every seen in choice.eligible[..done] {
      cited.has(seen) or any decision in decisions { settles(line, tables, seen, decision) }
    }

    invariant every at in taken {
      (old taken).has(at)
        or any seen in choice.eligible[..done] { site_terms.is_silent(line, seen.end, at) }
    }

    invariant every seen in choice.eligible[..done] {
      every start in 0..line.chars.size {
        if spans.has(seen)
            and has_particle_at(line, tables, seen, start)
            and not (old taken).has(start) {
          any decision in decisions { fits_particle(line, tables, seen, start, decision) }
        }
      }
    }

    site = sites.of_name(span, site_after)
    prove every start in 0..line.chars.size {
      if has_particle_at(line, tables, span, start) { site == sites.Site { start } }
    } by {
      prove every at in span.start..span.end { site_after[at].start != start } by {
        site_terms.words_are_heard(line, at, span.end, start)
      }
    }

    prove every start in 0..line.chars.size {
      if has_particle_at(line, tables, span, start)
          and not (old taken).has(start)
          and not choice.eligible[..done].has(span) {
        not taken.has(start)
      }
    } by {
      prove every seen in choice.eligible[..done] {
        not site_terms.is_silent(line, seen.end, start)
      } by {
        site_terms.words_are_heard(line, seen.end, span.end, start)
      }
    }

    (decision, unlisted) = rename_at(line, tables, span, site, edit taken)

    // A cited name has taken its particle too, so that no later name can change it.
    if cited.has(span) { continue }
    spec earlier = decisions
    decisions.push(decision)
    if unlisted is some(word) {
      decisions.push(outcomes.Decision { at: site.start, outcome: :unlisted_ending(word) })
    }

    // This step keeps the invariants' proofs short.
    prove every made in earlier { decisions.has(made) }
      and any made in decisions { settles(line, tables, span, made) }
  }

  decisions
}

// Also returns any word at the site that the table of particles lacks.
fn rename_at(
  line: line.Line,
  tables: mentions.Tables,
  span: line.Span,
  site: sites.Site,
  edit taken: Set<Int>,
) -> (outcomes.Decision, Text?) {
  proved require tables.is_listed(line, span) and site_terms.is_silent(line, span.end, site.start)
  claim settles(line, tables, span, result.0)
  claim every at in taken { (old taken).has(at) or at == site.start }
  claim if result.0.outcome is :renamed(_, some(change)) {
    change.span.start == site.start
      and not site.is_another_words
      and is_correction(line, tables, span, change)
  }

  claim if has_particle_at(line, tables, span, site.start)
      and not (site.follows_aside or site.is_another_words or (old taken).has(site.start)) {
    fits_particle(line, tables, span, site.start, result.0)
  }

  renaming = tables.renaming_at(line, span)
  may_change =
    not taken.has(site.start) and not tables.particles.has_both_forms_at(line, site.start)
  attached = if may_change { tables.particles.written_at(line, site.start) } else { [] }
  particle = particle_of(renaming, attached, site)
  if particle is not none { taken.add(site.start) }
  own_particle = if site.is_another_words { none } else { particle }
  name = outcomes.Edit { span, from: tables.name_at(line, span), to: renaming.to.text }
  outcome = rename(renaming, name, own_particle, site.start)
  unlisted = if may_change and attached.is_empty() {
    hangul_word_at(line, site.start)
  } else {
    none
  }

  (outcomes.Decision { at: span.start, outcome }, unlisted)
}

fn hangul_word_at(line: line.Line, start: Size) -> Text? {
  if not hangul.is_syllable(try line.chars.get(start)) { return none }
  line.excerpt(line.Span { start, end: start + 1 })
}

// Of the rows that have the written form, chooses the first that explains it after the old name.
// If none does, the form is a slip to mend, unless it can be another word's particle.
fn particle_of(
  renaming: names.Renaming,
  attached: [particles.Written],
  site: sites.Site,
) -> particles.Written? {
  claim if attached.first_where(written => renaming.from.may_take(written)) is some(own) {
    result == own
  } else if site.follows_aside {
    result is none
  } else {
    result == attached.first()
  }

  ending = renaming.from.ending else return attached.first()
  if attached.first_where(written => written.agrees_with(ending)) is some(own) { return own }
  if site.follows_aside { none } else { attached.first() }
}

fn rename(
  renaming: names.Renaming,
  take name: outcomes.Edit,
  particle: particles.Written?,
  particle_start: Size,
) -> outcomes.Outcome {
  claim if particle is some(written) {
    follows(renaming.to, written, particle_start, result)
  } else {
    result is :renamed(_, none)
  }

  written = particle else return :renamed(name, none)
  match correction(renaming, written) {
    :unchanged => :renamed(name, none)
    :corrected(from, to) => {
      particle_span = line.Span { start: particle_start, end: particle_start + from.char_count() }
      :renamed(name, outcomes.Edit { span: particle_span, from, to })
    }
    :needs_reading(form) => :unknown_reading(renaming.to.text, form)
  }
}

fn correction(renaming: names.Renaming, written: particles.Written) -> Correction {
  // Whether it's changed or not, the form that ends up after the new name agrees with it.
  claim if renaming.to.ending is some(ending) {
    match result {
      :unchanged => written.form == written.particle.form_after(ending)
      :corrected(from, to) => from == written.form and to == written.particle.form_after(ending)
      :needs_reading(_) => false
    }
  }

  // With no reading, to keep one of two forms would be as much of a guess as to change it.
  claim if renaming.to.ending is none {
    if written.particle.after_consonant == written.particle.after_vowel {
      result is :unchanged
    } else {
      result is :needs_reading(_)
    }
  }

  if not written.particle.varies() { return :unchanged }
  ending = renaming.to.ending else return :needs_reading(written.form)
  if written.agrees_with(ending) { return :unchanged }
  :corrected(written.form, written.particle.form_after(ending))
}

pub spec fn is_in_doubt(line: line.Line, spans: [line.Span], start: Int) -> Bool {
  any span in spans { site_terms.may_be_read_aloud(line.chars, span.end, start) }
}

// Whether this decision gives the name at `span` its new name, or reports that it has no reading.
pub spec fn settles(
  line: line.Line,
  tables: mentions.Tables,
  span: line.Span,
  decision: outcomes.Decision,
) -> Bool {
  renaming = tables.renaming_at(line, span)
  decision.at == span.start and match decision.outcome {
    :renamed(name, _) =>
      name.span == span and name.from == tables.name_at(line, span) and name.to == renaming.to.text
    :unknown_reading(name, _) => name == renaming.to.text and renaming.to.ending is none
    else => false
  }
}

// Whether this edit is to a particle from the table that follows `name`, and gives it the form for
// the new name.
pub spec fn is_correction(
  line: line.Line,
  tables: mentions.Tables,
  name: line.Span,
  change: outcomes.Edit,
) -> Bool {
  opaque
  ending = tables.renaming_at(line, name).to.ending else return false
  site_terms.is_silent(line, name.end, change.span.start)
    and change.span.end <= line.chars.size
    and line.chars[change.span.start..change.span.end] == particles.chars_of(change.from)
    and not tables.particles.has_both_forms_at(line, change.span.start)
    and any written in tables.particles.written_at(line, change.span.start) {
      change.from == written.form and change.to == written.particle.form_after(ending)
    }
}

// Whether a particle at `start` follows a name's last letter, directly or past closing quotes.
pub spec fn has_particle_at(
  line: line.Line,
  tables: mentions.Tables,
  name: line.Span,
  start: Size,
) -> Bool {
  site_terms.is_in_text(line.chars, name.end - 1)
    and site_terms.only_marks(line, name.end, start)
    and site_terms.is_in_text(line.chars, start)
    and tables.particles.written_at(line, start).size > 0
    and not tables.particles.has_both_forms_at(line, start)
}

// Whether the particle at `start` follows the new name, by a row that fitted the old one if any
// did.
pub spec fn fits_particle(
  line: line.Line,
  tables: mentions.Tables,
  name: line.Span,
  start: Size,
  decision: outcomes.Decision,
) -> Bool {
  opaque
  renaming = tables.renaming_at(line, name)
  rows = tables.particles.written_at(line, start)
  settles(line, tables, name, decision) and any written in rows {
    follows(renaming.to, written, start, decision.outcome)
      and (renaming.from.may_take(written) or every row in rows { not renaming.from.may_take(row) })
  }
}

// Whether `written` is left in the form for this name, or else the name's reading is reported as
// unknown.
spec fn follows(
  name: names.Name,
  written: particles.Written,
  start: Size,
  outcome: outcomes.Outcome,
) -> Bool {
  ending = name.ending else {
    has_one_form = written.particle.after_consonant == written.particle.after_vowel
    return if has_one_form {
      outcome is :renamed(_, none)
    } else {
      outcome is :unknown_reading(_, _)
    }
  }

  match outcome {
    :renamed(_, none) => written.form == written.particle.form_after(ending)
    :renamed(_, some(change)) => change.span.start == start
      and change.span.end == start + particles.chars_of(written.form).size
      and change.from == written.form
      and change.to == written.particle.form_after(ending)
    else => false
  }
}

// Whether a name in or before these parentheses changes a particle that suits the word before them.
pub spec fn takes_from_head(
  line: line.Line,
  tables: mentions.Tables,
  pair: sites.Brackets,
  decision: outcomes.Decision,
) -> Bool {
  decision.outcome is :renamed(name, some(change))
    and name.span.start <= pair.closer
    and sites.is_heads_particle(line, tables.particles, pair, change.span.start)
}
