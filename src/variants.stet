// Finds the variants of the listed names: those that are written with spaces dropped or added.
import ./hangul
import ./line { Span }
import ./names { Renaming }
import ./particles { Particles }
import ./unspaced { Index, without_spaces }

pub type Variants {
  pub readonly rows: Map<List<Char>, Renaming>,  // by the spelling of the old name
  pub readonly particles: Particles,
  index: Index,
}
  claim every name, _ in @rows { @index.has(name) }

pub fn Variants.new(take rows: Map<List<Char>, Renaming>, take endings: Particles) -> Variants {
  claim result.rows == rows and result.particles == endings

  index = Index(rows.keys())
  Variants { rows, particles: endings, index }
}

// Whether any stretch of this text is a variant of this listed name.
pub fn Variants.occurs_in(self, text: [Char], name: [Char]) -> Bool {
  @index.spans_in(text).any(span => @is_variant_of(text[span.start..span.end], name))
}

// Every place where a variant is spelled, even inside a word or another name.
pub fn Variants.occurrences(self, chars: [Char]) -> List<Span> {
  claim every span: Span { result.has(span) == @is_at(chars, span) }

  if @rows.is_empty() { return [] }
  @index.spans_in(chars).filter(span => @is_variant(chars[span.start..span.end]))
}

pub fn Variants.is_variant(self, text: [Char]) -> Bool {
  claim result == @has(text)

  @candidates(text).any(name => @is_variant_of(text, name))
}

// The row that a variant follows, which is only a protected one if they all are.
pub fn Variants.row_for(self, text: [Char]) -> read Renaming {
  claim @is_row_for(text, result)

  chosen =
    @first_renamed(text) else @candidates(text).first_where(name => @is_variant_of(text, name))
  @row(chosen else panic("an occurrence is a listed name or a variant"))
}

// Whether this is a variant of rows that give different new names, and aren't all protected.
pub fn Variants.is_ambiguous(self, text: [Char]) -> Bool {
  claim result == (@has_rival_rows(text) and not @is_protected(text))

  first = @row(@first_renamed(text) else return false)
  @candidates(text).any(name => @row(name).to.text != first.to.text and @is_variant_of(text, name))
}

// The old names of a variant's rows, as the table has them.
pub fn Variants.old_names(self, text: [Char]) -> List<Text> {
  @candidates(text).filter(name => @is_variant_of(text, name)).map(name => @row(name).from.text)
}

fn Variants.first_renamed(self, text: [Char]) -> read List<Char>? {
  @candidates(text).first_where(name => not @row(name).keeps_name() and @is_variant_of(text, name))
}

// The names that this text may be a variant of, in the table's order.
fn Variants.candidates(self, text: [Char]) -> [List<Char>] {
  claim every name, _ in @rows {
    if @fits(text, name) { result.has(name) }
  }

  if @rows.has(text) { [] } else { @index.names_like(text) }
}

fn Variants.is_variant_of(self, text: [Char], name: [Char]) -> Bool {
  claim result == @fits(text, name)

  is_spacing_of(text, name, @particles) and @rows.has(name) and not @rows.has(text)
}

fn Variants.row(self, name: [Char]) -> read Renaming {
  @rows.get(name) else panic("a variant's name is listed")
}

// Whether `text` is this name, with any spaces dropped or added where a variant's may be.
pub fn is_spacing_of(text: [Char], name: [Char], particles: Particles) -> Bool {
  claim result == is_spacing(text, name, particles)

  // Whatever the rules for spaces are, nothing else differs.
  claim if result { without_spaces(text) == without_spaces(name) }

  if text is [] | [' ', ..] | [.., ' '] { return false }
  var in_text = 0, in_name = 0
  while in_text < text.size or in_name < name.size {
    invariant 0 <= in_text <= text.size and 0 <= in_name <= name.size
    invariant without_spaces(text[..in_text]) == without_spaces(name[..in_name])
    invariant agree_from(text, 0, name, 0, particles)
      == agree_from(text, in_text, name, in_name, particles)

    if text.get(in_text) == name.get(in_name) {
      in_text += 1
      in_name += 1
    } else if may_add_space(text, in_text) {
      in_text += 1
    } else if may_drop_space(name, in_name, particles) {
      in_name += 1
    } else {
      return false
    }
  }

  true
}

// The characters on each side of every space that a variant of this name may add.
pub fn added_joints(name: [Char]) -> List<(Char, Char)> {
  letters = name.filter(char => char != ' ')
  var joints = List<(Char, Char)>()
  for at in 2..letters.size - 1 {
    if letters[at - 2..at + 2].all(hangul.is_syllable) {
      joints.push((letters[at - 1], letters[at]))
    }
  }

  joints
}

// With fewer syllables on one side, it's likely to be two other words, as 한 빛 is.
fn may_add_space(text: [Char], at: Size) -> Bool {
  claim result == is_addable(text, at)

  text.get(at) == ' '
    and has_syllable_at(text, at - 2)
    and has_syllable_at(text, at - 1)
    and has_syllable_at(text, at + 1)
    and has_syllable_at(text, at + 2)
}

// Without a space, 센터 가 would be 센터 and its particle. So the first of a run stays there.
fn may_drop_space(name: [Char], at: Size, particles: Particles) -> Bool {
  claim result == is_droppable(name, at, particles)

  if name.get(at) != ' ' { return false }
  var start = at, end = at + 1
  while name.get(start - 1) == ' ' { start -= 1 }
  while name.get(end) == ' ' { end += 1 }
  prove is_run_of_spaces(name, start, end)
  (has_syllable_at(name, start - 1) or has_syllable_at(name, end))
    and (at > start or not particles.has_ending_at(name, end))
}

fn has_syllable_at(chars: [Char], at: Int) -> Bool {
  chars.get(at) is some(char) and hangul.is_syllable(char)
}

// Whether this text is a variant of this name. Text that's itself listed is no variant.
pub spec fn Variants.fits(self, text: [Char], name: [Char]) -> Bool {
  @rows.has(name) and not @rows.has(text) and is_spacing(text, name, @particles)
}

pub spec fn Variants.has(self, text: [Char]) -> Bool {
  opaque
  any name, _ in @rows { @fits(text, name) }
}

pub spec fn Variants.is_at(self, chars: [Char], span: Span) -> Bool {
  span.start < span.end <= chars.size and @has(chars[span.start..span.end])
}

pub spec fn Variants.is_row_for(self, text: [Char], chosen: Renaming) -> Bool {
  opaque
  any name, row in @rows {
    @fits(text, name) and differs_only_in_spaces(text, name) and row == chosen
  } and (chosen.from.text == chosen.to.text) == @is_protected(text)
}

pub spec fn Variants.is_protected(self, text: [Char]) -> Bool {
  opaque
  every name, row in @rows {
    if @fits(text, name) { row.from.text == row.to.text }
  }
}

pub spec fn Variants.has_rival_rows(self, text: [Char]) -> Bool {
  opaque
  any name, row in @rows {
    @fits(text, name)
      and any other, rival in @rows { @fits(text, other) and row.to.text != rival.to.text }
  }
}

// A variant takes in no space on either side.
pub spec fn differs_only_in_spaces(text: [Char], name: [Char]) -> Bool {
  text == name
    or (without_spaces(text) == without_spaces(name) and text.first() != ' ' and text.last() != ' ')
}

spec fn is_spacing(text: [Char], name: [Char], particles: Particles) -> Bool {
  opaque
  text.size > 0
    and without_spaces(text) == without_spaces(name)
    and text[0] != ' '
    and text[text.size - 1] != ' '
    and agree_from(text, 0, name, 0, particles)
}

spec fn agree_from(
  text: [Char],
  in_text: Int,
  name: [Char],
  in_name: Int,
  particles: Particles,
) -> Bool {
  decreases (text.size - in_text) + (name.size - in_name)

  if not (0 <= in_text <= text.size and 0 <= in_name <= name.size) { return false }
  if text.get(in_text) == name.get(in_name) {
    in_text == text.size or agree_from(text, in_text + 1, name, in_name + 1, particles)
  } else {
    (is_addable(text, in_text) and agree_from(text, in_text + 1, name, in_name, particles))
      or (is_droppable(name, in_name, particles)
        and agree_from(text, in_text, name, in_name + 1, particles))
  }
}

spec fn is_addable(text: [Char], at: Int) -> Bool {
  2 <= at < text.size
    and text[at - 2..] is ['가'..='힣', '가'..='힣', ' ', '가'..='힣', '가'..='힣', ..]
}

spec fn is_droppable(name: [Char], at: Int, particles: Particles) -> Bool {
  name.get(at) == ' ' and any start in 0..at + 1 {
    any end in at + 1..name.size + 1 {
      is_run_of_spaces(name, start, end)
        and (name.get(start - 1) is some('가'..='힣') or name.get(end) is some('가'..='힣'))
        and not (at == start and particles.is_ending(name, end))
    }
  }
}

spec fn is_run_of_spaces(chars: [Char], start: Int, end: Int) -> Bool {
  chars.get(start - 1) != ' '
    and chars.get(end) != ' '
    and every at in start..end { chars.get(at) == ' ' }
}
