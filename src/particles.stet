// The table of particles: which endings may be attached to a name, and which form each takes.
import ./escapes
import ./hangul { Ending }
import ./lexicon { Lexicon }
import ./line { Line, spelling }
import ./sheet { Row }
import ./words { is_in_word, is_part_of_word }

// Korean's A, B, C. In 회관(가)이, the 가 is one of these and not a particle.
const labels = "가 나 다 라 마 바 사 아 자 차 카 타 파 하"

// What may set one of a particle's forms apart.
const brackets: List<(Text, Text)> =
  [('(', ')'), ('[', ']'), ('（', '）'), ('［', '］'), ('〔', '〕')].flat_map(spellings_of_pair)

// Markdown may escape either bracket, or both.
fn spellings_of_pair(pair: (Char, Char)) -> List<(Text, Text)> {
  closers = escapes.spellings(pair.1)
  escapes.spellings(pair.0).flat_map(opener => closers.map(closer => (opener, closer)))
}

pub data Particle {
  after_consonant: Text,
  after_vowel: Text,
  exceptions: List<Ending>,  // the final consonants that take the form for a vowel
}

pub fn Particle.form_after(self, ending: Ending) -> Str {
  claim if ending == hangul.vowel { result == @after_vowel }
  claim every exception in @exceptions {
    if ending == exception { result == @after_vowel }
  }

  claim if ending != hangul.vowel and not @exceptions.has(ending) { result == @after_consonant }

  if ending == hangul.vowel or @exceptions.has(ending) { @after_vowel } else { @after_consonant }
}

pub fn Particle.varies(self) -> Bool { @after_consonant != @after_vowel }

// A particle, and the one of its forms that a text has.
pub data Written { particle: Particle, form: Text }
  where form == particle.after_consonant or form == particle.after_vowel

pub fn Written.agrees_with(self, ending: Ending) -> Bool { @particle.form_after(ending) == @form }

pub type Particles {
  // Each key is a whole attachment, such as 으로 or 으로부터, and leads to the rows that it may
  // begin with. Particles aren't chained freely, since 도로 (a road) would then pass for 도 and 로.
  attachments: Lexicon<List<Written>>,
  // Spellings that offer both of a particle's forms, such as 은(는) and (으)로.
  both_forms: Lexicon<Particle>,
}
  claim every attachment, rows in @attachments.entries {
    rows.size > 0 and every written in rows { attachment.starts_with(chars_of(written.form)) }
  }

pub spec fn chars_of(text: Str) -> [Char] { text.chars.remaining() }

pub fn parse(text: Str) -> Particles {
  var particles = Particles { attachments: Lexicon(), both_forms: Lexicon() }
  for row in sheet.rows(text, ["after_consonant", "after_vowel", "exceptions", "followed_by"]) {
    particle = Particle {
      after_consonant: parse_syllables(row, row.cells[0]),
      after_vowel: parse_syllables(row, row.cells[1]),
      exceptions: parse_exceptions(row, row.cells[2]),
    }

    particles.add(particle, "")
    for tail in row.cells[3].words() { particles.add(particle, parse_syllables(row, tail)) }
  }

  particles
}

fn parse_syllables(row: Row, cell: Str) -> Text {
  chars = spelling(cell)
  if chars.is_empty() or not chars.all(char => hangul.is_syllable(char)) {
    fail row.mistake("expected a particle in Hangul syllables, but found \"{cell}\"")
  }

  Text.from_chars(chars)
}

fn parse_exceptions(row: Row, cell: Str) -> List<Ending> {
  spelling(cell).filter(char => char != ' ').map(letter => {
    hangul.ending_named(letter)
      else fail row.mistake("expected a final consonant such as ㄹ, but found \"{letter}\"")
  })
}

fn Particles.add(edit self, particle: Particle, tail: Str) {
  for form in [particle.after_consonant, particle.after_vowel] {
    attachment = form.char_list() + tail.char_list()
    var rows = copy (@attachments.entries.get(attachment) else [])
    rows.push_unique(Written { particle, form })
    @attachments.put(attachment, rows)
  }

  for pair in particle.paired_forms(tail) + particle.optional_forms(tail) {
    @both_forms.put(pair.char_list(), particle)
  }
}

// Writers put (이) before the form for a vowel even where that's a contraction, as 였 is of 이었.
fn Particle.optional_forms(self, tail: Str) -> List<Text> {
  if @after_consonant.starts_with("이") { bracketed("", "이", @after_vowel + tail) } else { [] }
}

// The tail may be written once or with each form, as in 과(와)의 and 과의(와의).
fn Particle.paired_forms(self, tail: Str) -> List<Text> {
  if not @varies() { return [] }
  pairings(@after_consonant, @after_vowel).map(pair => pair + tail)
    + pairings(@after_consonant + tail, @after_vowel + tail)
}

fn pairings(after_consonant: Str, after_vowel: Str) -> List<Text> {
  var pairs = List<Text>()
  for (first, second) in [(after_consonant, after_vowel), (after_vowel, after_consonant)] {
    pairs.append(["{first}/{second}", "{first}\u{ff0f}{second}"])
    pairs.append(bracketed(first, second, ""))
    if not labels.words().has(first) { pairs.append(bracketed("", first, second)) }
  }

  if after_consonant.strip_suffix(after_vowel) is some(extra) {
    pairs.append(bracketed("", extra, after_vowel))
  }

  pairs
}

fn bracketed(before: Str, inside: Str, after: Str) -> List<Text> {
  brackets.map(((opener, closer)) => "{before}{opener}{inside}{closer}{after}")
}

// Whether the particle at `start` is written in both its forms, and so suits any name.
pub fn Particles.has_both_forms_at(self, line: Line, start: Size) -> Bool {
  claim result == any end in start + 1..line.chars.size + 1 { @offers_both(line, start, end) }

  @both_forms.ends_from(line.chars, start).any(end => not line.splits_word(end))
}

// Returns the particles that could stand at `start`, in the table's order. There are none unless
// the table accounts for all the rest of the word.
pub fn Particles.written_at(self, line: Line, start: Size) -> [Written] {
  claim (result.size > 0)
    == any end in start + 1..line.chars.size + 1 { @attaches(line, start, end) }
  claim if result.size > 0 {
    any end in start + 1..line.chars.size + 1 {
      @attaches(line, start, end) and @attachments.entries.get(line.chars[start..end]) == result
    }
  }

  // The text really has each form there.
  claim every written in result { line.chars[start..].starts_with(chars_of(written.form)) }

  ends = @attachments.ends_from(line.chars, start)
  end = ends.first_where(each_end => not line.splits_word(each_end)) else return []
  @attachments.entries.get(line.chars[start..end]) else panic("the lexicon found this spelling")
}

// Whether the word that begins at `start` in a name is itself one of the table's endings.
pub fn Particles.has_ending_at(self, name: [Char], start: Size) -> Bool {
  claim result == @is_ending(name, start)

  @attachments.ends_from(name, start).any(end => not is_in_word(name, end))
}

pub spec fn Particles.is_ending(self, name: [Char], start: Int) -> Bool {
  start >= 0 and any end in start + 1..name.size + 1 {
    @attachments.entries.has(name[start..end]) and not is_part_of_word(name, end)
  }
}

// Whether these characters are one of the table's endings, and finish their word.
pub spec fn Particles.attaches(self, line: Line, start: Int, end: Int) -> Bool {
  0 <= start < end <= line.chars.size
    and @attachments.entries.has(line.chars[start..end])
    and not line.splits_word(end)
}

// The same, for an ending that's written in both its forms.
pub spec fn Particles.offers_both(self, line: Line, start: Int, end: Int) -> Bool {
  0 <= start < end <= line.chars.size
    and @both_forms.entries.has(line.chars[start..end])
    and not line.splits_word(end)
}
