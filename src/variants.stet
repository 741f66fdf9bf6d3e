// Says which other spacings of a name are its variants.
import ./hangul
import ./particles { Particles }
import ./unspaced { without_spaces }

// Whether `text` is this name, with any spaces dropped or added where a variant's may be.
pub fn is_spacing_of(text: [Char], name: [Char], particles: Particles) -> Bool {
  claim result == is_spacing(text, name, particles)

  // Whatever the rules for spaces are, nothing else differs.
  claim if result { without_spaces(text) == without_spaces(name) }

  if text is [] | [' ', ..] | [.., ' '] { return false }
  var in_text = 0, in_name = 0
  while in_text < text.size or in_name < name.size {
    invariant 0 <= in_text <= text.size and 0 <= in_name <= name.size
    invariant without_spaces(text[..in_text]) == without_spaces(name[..in_name])
    invariant agree_from(text, 0, name, 0, particles)
      == agree_from(text, in_text, name, in_name, particles)

    if text.get(in_text) == name.get(in_name) {
      in_text += 1
      in_name += 1
    } else if may_add_space(text, in_text) {
      in_text += 1
    } else if may_drop_space(name, in_name, particles) {
      in_name += 1
    } else {
      return false
    }
  }

  true
}

// With fewer syllables on one side, it's likely to be two other words, as 한 빛 is.
fn may_add_space(text: [Char], at: Size) -> Bool {
  claim result == is_addable(text, at)

  text.get(at) == ' '
    and has_syllable_at(text, at - 2)
    and has_syllable_at(text, at - 1)
    and has_syllable_at(text, at + 1)
    and has_syllable_at(text, at + 2)
}

// Without a space, 센터 가 would be 센터 and its particle. So the first of a run stays there.
fn may_drop_space(name: [Char], at: Size, particles: Particles) -> Bool {
  claim result == is_droppable(name, at, particles)

  if name.get(at) != ' ' { return false }
  var start = at, end = at + 1
  while name.get(start - 1) == ' ' { start -= 1 }
  while name.get(end) == ' ' { end += 1 }
  prove is_run_of_spaces(name, start, end)
  (has_syllable_at(name, start - 1) or has_syllable_at(name, end))
    and (at > start or not particles.has_ending_at(name, end))
}

fn has_syllable_at(chars: [Char], at: Int) -> Bool {
  chars.get(at) is some(char) and hangul.is_syllable(char)
}

pub spec fn is_spacing(text: [Char], name: [Char], particles: Particles) -> Bool {
  text.size > 0
    and text[0] != ' '
    and text[text.size - 1] != ' '
    and agree_from(text, 0, name, 0, particles)
}

spec fn agree_from(
  text: [Char],
  in_text: Int,
  name: [Char],
  in_name: Int,
  particles: Particles,
) -> Bool {
  decreases (text.size - in_text) + (name.size - in_name)

  if not (0 <= in_text <= text.size and 0 <= in_name <= name.size) { return false }
  if text.get(in_text) == name.get(in_name) {
    in_text == text.size or agree_from(text, in_text + 1, name, in_name + 1, particles)
  } else {
    (is_addable(text, in_text) and agree_from(text, in_text + 1, name, in_name, particles))
      or (is_droppable(name, in_name, particles)
        and agree_from(text, in_text, name, in_name + 1, particles))
  }
}

spec fn is_addable(text: [Char], at: Int) -> Bool {
  2 <= at < text.size
    and text[at - 2..] is ['가'..='힣', '가'..='힣', ' ', '가'..='힣', '가'..='힣', ..]
}

spec fn is_droppable(name: [Char], at: Int, particles: Particles) -> Bool {
  name.get(at) == ' ' and any start in 0..at + 1 {
    any end in at + 1..name.size + 1 {
      is_run_of_spaces(name, start, end)
        and (name.get(start - 1) is some('가'..='힣') or name.get(end) is some('가'..='힣'))
        and not (at == start and particles.is_ending(name, end))
    }
  }
}

spec fn is_run_of_spaces(chars: [Char], start: Int, end: Int) -> Bool {
  chars.get(start - 1) != ' '
    and chars.get(end) != ' '
    and every at in start..end { chars.get(at) == ' ' }
}
