// Decides how each name in a line changes, and the particle with it.
import ./hangul
import ./line { Line, Span }
import ./mentions { Tables }
import ./names { Renaming }
import ./overlaps
import ./particles { Written }
import ./sites { Site }

pub data Edit { span: Span, from: Text, to: Text }

// What comes of one occurrence of a name.
pub type Outcome =
  | renamed(name: Edit, particle: Edit?)
  | unknown_reading(name: Text, particle: Text)
  | inside_word(name: Text, word: Text)
  | unlisted_ending(word: Text)

// `at` is a position in the line.
pub data Decision { at: Size, outcome: Outcome }

// What a new name means for the particle that's attached to the old one.
type Correction = unchanged | corrected(from: Text, to: Text) | needs_reading(particle: Text)

// Returns the decisions in the order of the line.
pub fn decide(line: Line, tables: Tables) -> List<Decision> {
  // No name is renamed within a listed one that starts a word and runs on.
  claim every decision in result {
    if decision.outcome is :renamed(name, _) { not tables.is_held_back(line, name.span) }
  }

  occurrences = tables.occurrences(line)
  if occurrences.is_empty() { return [] }
  mentions = tables.mentions(line, occurrences)

  // A name that runs on doesn't compete with those that overlap it, but holds back any within it.
  candidates = mentions.filter(span => not tables.renaming_at(line, span).keeps_name())
  holds = overlaps.nestings(occurrences.filter(span => tables.runs_on(line, span)), candidates)
  held_back = Set.of(holds.map(hold => hold.inner))
  to_rename = candidates.filter(span => not held_back.has(span))
  site_after = sites.of_line(line, tables.particles, to_rename)

  // The positions where no particle can start: in a name, or at another name's particle.
  var taken = Set<Int>()
  for span in mentions {
    for at in span.start..span.end { taken.add(at) }
  }

  var decisions = List<Decision>()
  for span in to_rename {
    renaming = tables.renaming_at(line, span)
    site = sites.of_name(span, site_after)
    may_change =
      not taken.has(site.start) and not tables.particles.has_both_forms_at(line, site.start)
    attached = if may_change { tables.particles.written_at(line, site.start) } else { [] }
    particle = particle_of(renaming, attached, site)
    if particle is not none { taken.add(site.start) }
    own_particle = if site.is_another_words { none } else { particle }
    outcome = rename(renaming, span, own_particle, site.start)
    decisions.push(Decision { at: span.start, outcome })
    if may_change and attached.is_empty() and hangul_word_at(line, site.start) is some(word) {
      decisions.push(Decision { at: site.start, outcome: :unlisted_ending(word) })
    }
  }

  // The rest of such a word may be a mistyped particle, or one that the table lacks.
  holders = Set.of(holds.map(hold => hold.outer))
  for span in occurrences {
    renaming = tables.renaming_at(line, span)
    is_within_names = every at in span.start..span.end { taken.has(at) }
    is_settled = renaming.keeps_name() or is_within_names or tables.stands_alone(line, span)
    if is_settled and not holders.has(span) { continue }
    outcome = Outcome.inside_word(renaming.from.text, line.excerpt(span))
    decisions.push(Decision { at: span.start, outcome })
  }

  decisions.sort_by(decision => decision.at)
  decisions
}

fn hangul_word_at(line: Line, start: Size) -> Text? {
  if not hangul.is_syllable(try line.chars.get(start)) { return none }
  line.excerpt(Span { start, end: start + 1 })
}

// Of the rows that have the written form, chooses the first that explains it after the old name.
// If none does, the form is a slip to mend, unless it can be another word's particle.
fn particle_of(renaming: Renaming, attached: [Written], site: Site) -> Written? {
  ending = renaming.from.ending else return attached.first()
  if attached.first_where(written => written.agrees_with(ending)) is some(own) { return own }
  if site.follows_aside { none } else { attached.first() }
}

fn rename(renaming: Renaming, span: Span, particle: Written?, particle_start: Size) -> Outcome {
  name = Edit { span, from: renaming.from.text, to: renaming.to.text }
  written = particle else return :renamed(name, none)
  match correction(renaming, written) {
    :unchanged => :renamed(name, none)
    :corrected(from, to) => {
      particle_span = Span { start: particle_start, end: particle_start + from.char_count() }
      :renamed(name, Edit { span: particle_span, from, to })
    }
    :needs_reading(form) => :unknown_reading(renaming.to.text, form)
  }
}

fn correction(renaming: Renaming, written: Written) -> Correction {
  // Whether it's changed or not, the form that ends up after the new name agrees with it.
  claim if renaming.to.ending is some(ending) {
    match result {
      :unchanged => written.form == written.particle.form_after(ending)
      :corrected(from, to) => from == written.form and to == written.particle.form_after(ending)
      :needs_reading(_) => false
    }
  }

  // With no reading, to keep one of two forms would be as much of a guess as to change it.
  claim if renaming.to.ending is none {
    if written.particle.after_consonant == written.particle.after_vowel {
      result is :unchanged
    } else {
      result is :needs_reading(_)
    }
  }

  if not written.particle.varies() { return :unchanged }
  ending = renaming.to.ending else return :needs_reading(written.form)
  if written.agrees_with(ending) { return :unchanged }
  :corrected(written.form, written.particle.form_after(ending))
}
