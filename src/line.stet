// A line of text as a reader sees it, so that text which looks the same is matched the same. Lines
// that a name may be wrapped across are read as one, with their line breaks in it.
import unicode
import ./hangul

// How many characters an excerpt shows on each side, in text that has no spaces.
const excerpt_reach = 20

// A run of characters or of bytes, from `start` to just before `end`.
pub data Span { start: Size, end: Size } where start <= end

pub fn Span.size(self) -> Size { @end - @start }

pub type Line {
  pub readonly chars: List<Char>,
  pub readonly in_word: List<Bool>,  // whether each character is part of a word
  sources: List<Span>,               // the bytes that each character was read from
}
  claim @in_word.size == @chars.size and @sources.size == @chars.size
  claim every at in 0..@chars.size { @in_word[at] == is_part_of_word(@chars, at) }

  // Each character has bytes of its own, after those of the ones before it.
  claim follow_each_other(@sources)

spec fn follow_each_other(spans: [Span]) -> Bool {
  every at, span in spans {
    span.start < span.end and every earlier in 0..at { spans[earlier].end <= span.start }
  }
}

// A word is a run of letters, digits and underscores, with the signs that hold a code together.
pub spec fn is_part_of_word(chars: [Char], at: Int) -> Bool {
  char = chars.get(at) else return false
  is_letter_or_digit(char) or is_in_code(chars, at)
}

// By Unicode's categories, which count a letter's marks and an underscore here too.
spec fn is_letter_or_digit(char: Char) -> Bool {
  char != 'ㆍ'
    and unicode.category(char).label is "Lu" | "Ll" | "Lt" | "Lm" | "Lo" | "Mn" | "Mc" | "Nd" | "Nl"
      | "Pc"
}

spec fn is_in_code(chars: [Char], at: Int) -> Bool {
  before = chars.get(at - 1) else return false
  after = chars.get(at + 1) else return false
  match chars[at] {
    '.' | '．' | ',' | '，' | '~' | '～' | '\u{223c}' | '\u{301c}' | '·' | 'ㆍ' | '\u{2024}'
      | '\u{2027}' | '\u{30fb}' | '\u{2219}' => is_numeral(before) and is_numeral(after)
    '-' | '－' | '\u{2010}' | '\u{2011}' => ((is_numeral(before) or is_roman(before))
        and (is_numeral(after) or is_roman(after)))
      or (is_word_of_one_syllable(chars, at - 1) and is_numeral(after))
      or (is_numeral(before) and is_word_of_one_syllable(chars, at + 1))
    else => false
  }
}

spec fn is_word_of_one_syllable(chars: [Char], at: Int) -> Bool {
  chars.get(at) is some('가'..='힣')
    and not (chars.get(at - 1) is some(before) and is_letter_or_digit(before))
    and not (chars.get(at + 1) is some(after) and is_letter_or_digit(after))
}

spec fn is_numeral(char: Char) -> Bool { char is '0'..='9' | '０'..='９' }

spec fn is_roman(char: Char) -> Bool {
  char is 'A'..='Z' | 'a'..='z' | 'Ａ'..='Ｚ' | 'ａ'..='ｚ' | 'Ⅰ'..='ⅿ'
}

// The letters and digits that a Korean notice is likely to have.
pub spec fn is_common_letter(char: Char) -> Bool {
  char is '가'..='힣' | '一'..='龥' | 'A'..='Z' | 'a'..='z' | '0'..='9' | 'Ⅰ'..='ⅿ'
}

proof fn common_letters_count(char: Char) {
  about is_common_letter
  claim if is_common_letter(char) { is_letter_or_digit(char) }
}

// Joins syllables that are stored letter by letter, as a Mac's may be, leaves out invisible
// characters, and reads every kind of space as a plain one.
pub fn Line.new(text: Str) -> Line {
  var chars = List<Char>(), sources = List<Span>()
  most = text.char_count()
  chars.reserve(most)
  sources.reserve(most)
  for (start, char) in unicode.char_indices(text) {
    end = start + char.utf8_size()
    if hangul.is_syllable(char) or char is ' '..='~' {
      // Nearly every character is one of these, and needs no lookup in Unicode's tables.
      chars.push(char)
      sources.push(Span { start, end })
    } else if unicode.is_default_ignorable(char) and not is_blank(char) {
      continue
    } else if chars.last() is some(before) and unicode.compose_chars(before, char) is some(joined) {
      chars[chars.size - 1] = joined
      sources[sources.size - 1].end = end
    } else {
      chars.push(if is_blank(char) { ' ' } else { char })
      sources.push(Span { start, end })
    }
  }

  in_word = List.filled_by(chars.size, at => is_in_word(chars, at))
  Line { chars, in_word, sources }
}

// The characters that `text` has when it's found in a Line.
pub fn spelling(text: Str) -> List<Char> { Line(text).chars }

// Unicode counts the Hangul fillers as invisible, but they show as spaces and are used as such.
fn is_blank(char: Char) -> Bool {
  unicode.category(char) is :space_separator or char is '\u{3164}' | '\u{ffa0}'
}

pub fn is_in_word(chars: [Char], at: Size) -> Bool {
  claim result == is_part_of_word(chars, at)

  at < chars.size and (is_word_char(chars[at]) or joins_code(chars, at))
}

fn is_word_char(char: Char) -> Bool {
  claim result == is_letter_or_digit(char)

  // Unicode counts this as a letter, but Korean notices use it as the dot between a list's items.
  if char == 'ㆍ' { return false }

  match unicode.category(char) {
    :uppercase_letter | :lowercase_letter | :titlecase_letter | :modifier_letter => true
    :other_letter | :nonspacing_mark | :spacing_mark => true
    :decimal_number | :letter_number | :connector_punctuation => true
    else => false
  }
}

// Whether this is a sign inside a number or a code, as in 3-2구역, 가-2구역, 1·2구역 or 2.5층.
fn joins_code(chars: [Char], at: Int) -> Bool {
  if at < 1 or at + 1 >= chars.size { return false }
  before = chars[at - 1]
  after = chars[at + 1]
  match chars[at] {
    '-' | '－' | '\u{2010}' | '\u{2011}' => (is_code_char(before) and is_code_char(after))
      or (is_digit(after) and is_lone_syllable(chars, at - 1))
      or (is_digit(before) and is_lone_syllable(chars, at + 1))
    else => is_digit(before) and is_digit(after) and joins_digits(chars[at])
  }
}

// A point, a comma, or any sign that looks like a tilde or a middle dot.
fn joins_digits(char: Char) -> Bool {
  char is '.' | '．' | ',' | '，'
    or char is '~' | '～' | '\u{223c}' | '\u{301c}'
    or char is '·' | 'ㆍ' | '\u{2024}' | '\u{2027}' | '\u{30fb}' | '\u{2219}'
}

fn is_lone_syllable(chars: [Char], at: Int) -> Bool {
  hangul.is_syllable(chars[at])
    and (at == 0 or not is_word_char(chars[at - 1]))
    and (at == chars.size - 1 or not is_word_char(chars[at + 1]))
}

fn is_digit(char: Char) -> Bool { char is '0'..='9' | '０'..='９' }

fn is_code_char(char: Char) -> Bool {
  is_digit(char) or char is 'A'..='Z' | 'a'..='z' | 'Ａ'..='Ｚ' | 'ａ'..='ｚ' | 'Ⅰ'..='ⅿ'
}

// Whether the characters on both sides of this position belong to one word.
pub fn Line.splits_word(self, at: Int) -> Bool {
  claim result == (is_part_of_word(@chars, at - 1) and is_part_of_word(@chars, at))

  // Whatever the categories say, ordinary letters hold together, and a space parts them. So does a
  // comma or a middle dot, unless it's between two digits.
  claim if @chars.get(at - 1) is some(before) and @chars.get(at) is some(after) {
    (if is_common_letter(before) and is_common_letter(after) { result })
      and (if before == ' ' or after == ' ' { not result })
  }

  claim every sign in at - 1..at + 1 {
    if @chars.get(sign) is some(',' | '·') and result {
      0 < sign < @chars.size - 1 and is_numeral(@chars[sign - 1]) and is_numeral(@chars[sign + 1])
    }
  }

  0 < at < @in_word.size and @in_word[at - 1] and @in_word[at]
}

// Returns these characters with the rest of the words that they cut, to quote in a message.
pub fn Line.excerpt(self, span: Span) -> Text {
  var start = span.start, end = span.end
  while @splits_word(start) and span.start - start < excerpt_reach { start -= 1 }
  while @splits_word(end) and end - span.end < excerpt_reach { end += 1 }
  Text.from_chars(@chars[start..end])
}

// The bytes that these characters were read from.
pub fn Line.source_of(self, span: Span) -> Span {
  require span.start < span.end
  claim result.start < result.end
  claim result.start == @first_byte(span) and result.end == @end_byte(span)

  Span { start: @sources[span.start].start, end: @sources[span.end - 1].end }
}

pub spec fn Line.first_byte(self, span: Span) -> Int { @sources.get(span.start)?.start else 0 }
pub spec fn Line.end_byte(self, span: Span) -> Int { @sources.get(span.end - 1)?.end else 0 }

// A closing quote, bracket or mark of emphasis. These aren't spoken, so a particle looks past them.
pub fn is_closer(char: Char) -> Bool {
  unicode.category(char) is :close_punctuation | :final_punctuation
    or char is '>' | '＞' | '≫'
    or is_two_way_mark(char)
}

pub fn is_opener(char: Char) -> Bool {
  unicode.category(char) is :open_punctuation | :initial_punctuation
    or char is '<' | '＜' | '≪'
    or is_two_way_mark(char)
}

fn is_two_way_mark(char: Char) -> Bool { char is '"' | '\'' | '\u{ff02}' | '＇' | '*' | '`' }

// Whether this is the backslash that Markdown puts before a quote or a bracket, as in \[회관\].
pub fn is_escape(chars: [Char], at: Int) -> Bool {
  claim result == escapes_next(chars, at)

  chars.get(at) == '\\'
    and chars.get(at + 1) is some('"' | '\'' | '(' | ')' | '[' | ']' | '{' | '}' | '<' | '>')
}

pub spec fn escapes_next(chars: [Char], at: Int) -> Bool {
  0 <= at < chars.size - 1
    and chars[at] == '\\'
    and chars[at + 1] is '"' | '\'' | '(' | ')' | '[' | ']' | '{' | '}' | '<' | '>'
}
