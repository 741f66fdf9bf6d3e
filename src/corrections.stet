// Gives the chosen names their new ones, and corrects the particles that follow them.
import ./choices { Choice, are_sorted }
import ./escapes { past_escape }
import ./hangul
import ./line { Line, Span }
import ./mentions { Tables }
import ./names { Name, Renaming }
import ./outcomes { Decision, Edit, Outcome }
import ./overlaps { are_sorted_names }
import ./particles { Written, chars_of }
import ./site_terms { is_in_text, is_silent, may_be_read_aloud, only_marks }
import ./sites { Brackets, Site }
import ./tags

// What stands at a name's site. `unlisted` is anything that the table of particles lacks.
type Sequel = particle(read Written) | unlisted | nothing_to_change

// What a new name means for the particle that's attached to the old one.
type Correction = unchanged | corrected(from: Text, to: Text) | needs_reading(particle: Text)

// The particle in 회관①은 or 회관<3층>은 may follow the name or the mark, so it's left to a person.
pub fn doubtful_particles(
  line: Line,
  tables: Tables,
  spans: [Span],
  taken: Set<Int>,
) -> List<Decision> {
  claim every note in result {
    note.outcome is :doubtful_particle(_) and is_in_doubt(line, spans, note.at)
  }

  tag_ends = tags.other_tag_ends(line.chars)
  spans.filter_map(span => {
    is_numbered = line.chars.get(span.end) is some('①'..='⑳')
    opener = past_escape(line.chars, span.end)
    start = if is_numbered { span.end + 1 } else { try tag_ends.get(opener) }
    if taken.has(start) or tables.particles.has_both_forms_at(line, start) { return none }
    attached = tables.particles.written_at(line, start)
    written = try particle_of(tables.renaming_at(line, span), attached, Site { start })
    if not written.particle.varies() { return none }
    Decision { at: start, outcome: :doubtful_particle(written.form) }
  })
}

pub fn rename_each(
  line: Line,
  tables: Tables,
  choices: [Choice],
  to_rename: [Span],
  edit taken: Set<Int>,
) -> List<Decision> {
  proved require are_sorted(choices) and are_sorted_names(to_rename)
  proved require every choice in choices { tables.is_listed(line, choice.span) }
  proved require every span: Span {
    to_rename.has(span) == choices.has(Choice { span, fate: :renamed })
  }

  claim every span in to_rename {
    any decision in result { settles(line, tables, span, decision) }
  }

  claim every decision in result {
    decision.outcome is :unlisted_ending(_)
      or any span in to_rename { settles(line, tables, span, decision) }
  }

  claim every decision in result {
    if decision.outcome is :renamed(name, some(change)) {
      is_correction(line, tables, name.span, change)
    }
  }

  claim every span in to_rename {
    every start in 0..line.chars.size {
      if has_particle_at(line, tables, span, start) and not (old taken).has(start) {
        any decision in result { fits_particle(line, tables, span, start, decision) }
      }
    }
  }

  claim every pair: Brackets {
    if not sites.is_head_in(to_rename, pair) {
      every decision in result { not takes_from_head(line, tables, pair, decision) }
    }
  }

  takers =
    choices.filter_map(choice => if choice.fate is :renamed | :cited { choice.span } else { none })
  if takers.is_empty() { return [] }
  site_after = sites.of_line(line, tables.particles, takers, to_rename)
  var decisions = List<Decision>()
  for done, Choice { span, fate } in choices {
    invariant every seen in choices[..done] {
      seen.fate is not :renamed
        or any decision in decisions { settles(line, tables, seen.span, decision) }
    }

    invariant every made in decisions {
      made.outcome is :unlisted_ending(_)
        or any seen in to_rename { settles(line, tables, seen, made) }
    }

    invariant every at in taken {
      (old taken).has(at) or any seen in choices[..done] { is_silent(line, seen.span.end, at) }
    }

    invariant every seen in to_rename {
      every start in 0..line.chars.size {
        if choices[..done].has(Choice { span: seen, fate: :renamed })
            and has_particle_at(line, tables, seen, start)
            and not (old taken).has(start) {
          any decision in decisions { fits_particle(line, tables, seen, start, decision) }
        }
      }
    }

    if fate is not :renamed | :cited { continue }
    site = sites.of_name(span, site_after)
    prove every start in 0..line.chars.size {
      if has_particle_at(line, tables, span, start) { site == Site { start } }
    } by {
      prove every at in span.start..span.end { site_after[at].start != start } by {
        site_terms.words_are_heard(line, at, span.end, start)
      }
    }

    prove every start in 0..line.chars.size {
      if has_particle_at(line, tables, span, start)
          and not (old taken).has(start)
          and not choices[..done].has(Choice { span, fate }) {
        not taken.has(start)
      }
    } by {
      prove every seen in choices[..done] { not is_silent(line, seen.span.end, start) } by {
        site_terms.words_are_heard(line, seen.span.end, span.end, start)
      }
    }

    // A cited name takes its particle too, so that no later name can change it.
    sequel = take_particle(line, tables, span, site, edit taken)
    if fate is :cited { continue }
    decision = rename_at(line, tables, span, site, sequel)
    prove every start in 0..line.chars.size {
      if has_particle_at(line, tables, span, start)
          and not (old taken).has(start)
          and not choices[..done].has(Choice { span, fate }) {
        fits_particle(line, tables, span, start, decision)
      }
    }

    spec earlier = decisions
    spec added = decision
    decisions.push(decision)
    if sequel is :unlisted and hangul_word_at(line, site.start) is some(word) {
      decisions.push(Decision { at: site.start, outcome: :unlisted_ending(word) })
    }

    // This step keeps the invariants' proofs short.
    prove every made in earlier { decisions.has(made) } and decisions.has(added)
  }

  decisions
}

// Reads what stands at a name's site. If that could be its particle, no other name can have it.
fn take_particle(
  line: Line,
  tables: Tables,
  span: Span,
  site: Site,
  edit taken: Set<Int>,
) -> Sequel {
  spec may_change =
    not (old taken).has(site.start) and not tables.particles.has_both_forms_at(line, site.start)
  spec found =
    particle_of(tables.renaming_at(line, span), tables.particles.written_at(line, site.start), site)

  proved require tables.is_listed(line, span)
  claim every at in taken { (old taken).has(at) or at == site.start }
  claim if result is :particle(written) {
    may_change and found == written
  } else {
    not may_change or found is none
  }

  if taken.has(site.start) or tables.particles.has_both_forms_at(line, site.start) {
    return :nothing_to_change
  }

  attached = tables.particles.written_at(line, site.start)
  if attached.is_empty() { return :unlisted }
  written =
    particle_of(tables.renaming_at(line, span), attached, site) else return :nothing_to_change
  taken.add(site.start)
  :particle(written)
}

fn rename_at(line: Line, tables: Tables, span: Span, site: Site, sequel: Sequel) -> Decision {
  claim settles(line, tables, span, result)
  claim if sequel is :particle(written) and not site.is_another_words {
    follows(tables.renaming_at(line, span).to, written, site.start, result.outcome)
  } else {
    result.outcome is :renamed(_, none)
  }

  renaming = tables.renaming_at(line, span)
  name = Edit { span, from: tables.name_at(line, span), to: renaming.to.text }
  outcome = if sequel is :particle(written) and not site.is_another_words {
    rename(renaming, name, written, site.start)
  } else {
    Outcome.renamed(name, none)
  }

  Decision { at: span.start, outcome }
}

fn hangul_word_at(line: Line, start: Size) -> Text? {
  if not hangul.is_syllable(try line.chars.get(start)) { return none }
  line.excerpt(Span { start, end: start + 1 })
}

// Of the rows that have the written form, chooses the first that explains it after the old name.
// If none does, the form is a slip to mend, unless it can be another word's particle.
fn particle_of(renaming: Renaming, attached: [Written], site: Site) -> read Written? {
  claim if attached.first_where(written => renaming.from.may_take(written)) is some(own) {
    result == own
  } else if site.follows_aside {
    result is none
  } else {
    result == attached.first()
  }

  ending = renaming.from.ending else return attached.first()
  if attached.first_where(written => written.agrees_with(ending)) is some(own) { return own }
  if site.follows_aside { none } else { attached.first() }
}

fn rename(renaming: Renaming, take name: Edit, written: Written, particle_start: Size) -> Outcome {
  claim follows(renaming.to, written, particle_start, result)

  match correction(renaming, written) {
    :unchanged => :renamed(name, none)
    :corrected(from, to) => {
      particle_span = Span { start: particle_start, end: particle_start + from.char_count() }
      :renamed(name, Edit { span: particle_span, from, to })
    }
    :needs_reading(form) => :unknown_reading(renaming.to.text, form)
  }
}

fn correction(renaming: Renaming, written: Written) -> Correction {
  // Whether it's changed or not, the form that ends up after the new name agrees with it.
  claim if renaming.to.ending is some(ending) {
    match result {
      :unchanged => written.form == written.particle.form_after(ending)
      :corrected(from, to) => from == written.form and to == written.particle.form_after(ending)
      :needs_reading(_) => false
    }
  }

  // With no reading, to keep one of two forms would be as much of a guess as to change it.
  claim if renaming.to.ending is none {
    if written.particle.after_consonant == written.particle.after_vowel {
      result is :unchanged
    } else {
      result is :needs_reading(_)
    }
  }

  if not written.particle.varies() { return :unchanged }
  ending = renaming.to.ending else return :needs_reading(written.form)
  if written.agrees_with(ending) { return :unchanged }
  :corrected(written.form, written.particle.form_after(ending))
}

pub spec fn is_in_doubt(line: Line, spans: [Span], start: Int) -> Bool {
  any span in spans { may_be_read_aloud(line.chars, span.end, start) }
}

// Whether this decision gives the name at `span` its new name, or reports that it has no reading.
pub spec fn settles(line: Line, tables: Tables, span: Span, decision: Decision) -> Bool {
  renaming = tables.renaming_at(line, span)
  decision.at == span.start and match decision.outcome {
    :renamed(name, _) =>
      name.span == span and name.from == tables.name_at(line, span) and name.to == renaming.to.text
    :unknown_reading(name, _) => name == renaming.to.text and renaming.to.ending is none
    else => false
  }
}

// Whether this edit is to a particle from the table that follows `name`, and gives it the form for
// the new name.
pub spec fn is_correction(line: Line, tables: Tables, name: Span, change: Edit) -> Bool {
  opaque
  ending = tables.renaming_at(line, name).to.ending else return false
  is_silent(line, name.end, change.span.start)
    and change.span.end <= line.chars.size
    and line.chars[change.span.start..change.span.end] == chars_of(change.from)
    and not tables.particles.has_both_forms_at(line, change.span.start)
    and any written in tables.particles.written_at(line, change.span.start) {
      change.from == written.form and change.to == written.particle.form_after(ending)
    }
}

// Whether a particle at `start` follows a name's last letter, directly or past closing quotes.
pub spec fn has_particle_at(line: Line, tables: Tables, name: Span, start: Size) -> Bool {
  is_in_text(line.chars, name.end - 1)
    and only_marks(line, name.end, start)
    and is_in_text(line.chars, start)
    and tables.particles.written_at(line, start).size > 0
    and not tables.particles.has_both_forms_at(line, start)
}

// Whether the particle at `start` follows the new name, by a row that fitted the old one if any
// did.
pub spec fn fits_particle(
  line: Line,
  tables: Tables,
  name: Span,
  start: Size,
  decision: Decision,
) -> Bool {
  opaque
  renaming = tables.renaming_at(line, name)
  rows = tables.particles.written_at(line, start)
  settles(line, tables, name, decision) and any written in rows {
    follows(renaming.to, written, start, decision.outcome)
      and (renaming.from.may_take(written) or every row in rows { not renaming.from.may_take(row) })
  }
}

// Whether `written` is left in the form for this name, or else the name's reading is reported as
// unknown.
spec fn follows(name: Name, written: Written, start: Size, outcome: Outcome) -> Bool {
  ending = name.ending else {
    has_one_form = written.particle.after_consonant == written.particle.after_vowel
    return if has_one_form {
      outcome is :renamed(_, none)
    } else {
      outcome is :unknown_reading(_, _)
    }
  }

  match outcome {
    :renamed(_, none) => written.form == written.particle.form_after(ending)
    :renamed(_, some(change)) => change.span.start == start
      and change.span.end == start + chars_of(written.form).size
      and change.from == written.form
      and change.to == written.particle.form_after(ending)
    else => false
  }
}

// Whether a name in or before these parentheses changes a particle that suits the word before them.
pub spec fn takes_from_head(
  line: Line,
  tables: Tables,
  pair: Brackets,
  decision: Decision,
) -> Bool {
  decision.outcome is :renamed(name, some(change))
    and name.span.start <= pair.closer
    and sites.is_heads_particle(line, tables.particles, pair, change.span.start)
}
