// Tells which characters are part of a word, or of a code such as 3-2구역.
import unicode
import ./hangul

pub fn is_in_word(chars: [Char], at: Size) -> Bool {
  claim result == is_part_of_word(chars, at)

  at < chars.size and (is_word_char(chars[at]) or joins_code(chars, at))
}

fn is_word_char(char: Char) -> Bool {
  claim result == is_letter_or_digit(char)

  // Unicode counts this as a letter, but Korean notices use it as the dot between a list's items.
  if char == 'ㆍ' { return false }

  match unicode.category(char) {
    :uppercase_letter | :lowercase_letter | :titlecase_letter | :modifier_letter => true
    :other_letter | :nonspacing_mark | :spacing_mark => true
    :decimal_number | :letter_number | :connector_punctuation => true
    else => false
  }
}

// Whether this is a sign inside a number or a code, as in 3-2구역, 가-2구역, 1·2구역 or 2.5층.
fn joins_code(chars: [Char], at: Int) -> Bool {
  if at < 1 or at + 1 >= chars.size { return false }
  before = chars[at - 1]
  after = chars[at + 1]
  match chars[at] {
    '-' | '－' | '\u{2010}' | '\u{2011}' => (is_code_char(before) and is_code_char(after))
      or (is_digit(after) and is_lone_syllable(chars, at - 1))
      or (is_digit(before) and is_lone_syllable(chars, at + 1))
    else => is_digit(before) and is_digit(after) and joins_digits(chars[at])
  }
}

// A point, a comma, or any sign that looks like a tilde or a middle dot.
fn joins_digits(char: Char) -> Bool {
  char is '.' | '．' | ',' | '，'
    or char is '~' | '～' | '\u{223c}' | '\u{301c}'
    or char is '·' | 'ㆍ' | '\u{2024}' | '\u{2027}' | '\u{30fb}' | '\u{2219}'
}

fn is_lone_syllable(chars: [Char], at: Int) -> Bool {
  hangul.is_syllable(chars[at])
    and (at == 0 or not is_word_char(chars[at - 1]))
    and (at == chars.size - 1 or not is_word_char(chars[at + 1]))
}

fn is_digit(char: Char) -> Bool { char is '0'..='9' | '０'..='９' }

fn is_code_char(char: Char) -> Bool {
  is_digit(char) or char is 'A'..='Z' | 'a'..='z' | 'Ａ'..='Ｚ' | 'ａ'..='ｚ' | 'Ⅰ'..='ⅿ'
}

// A word is a run of letters, digits and underscores, with the signs that hold a code together.
pub spec fn is_part_of_word(chars: [Char], at: Int) -> Bool {
  char = chars.get(at) else return false
  is_letter_or_digit(char) or is_in_code(chars, at)
}

// By Unicode's categories, which count a letter's marks and an underscore here too.
spec fn is_letter_or_digit(char: Char) -> Bool {
  char != 'ㆍ'
    and unicode.category(char).label is "Lu" | "Ll" | "Lt" | "Lm" | "Lo" | "Mn" | "Mc" | "Nd" | "Nl"
      | "Pc"
}

spec fn is_in_code(chars: [Char], at: Int) -> Bool {
  before = chars.get(at - 1) else return false
  after = chars.get(at + 1) else return false
  match chars[at] {
    '.' | '．' | ',' | '，' | '~' | '～' | '\u{223c}' | '\u{301c}' | '·' | 'ㆍ' | '\u{2024}'
      | '\u{2027}' | '\u{30fb}' | '\u{2219}' => is_numeral(before) and is_numeral(after)
    '-' | '－' | '\u{2010}' | '\u{2011}' => ((is_numeral(before) or is_roman(before))
        and (is_numeral(after) or is_roman(after)))
      or (is_word_of_one_syllable(chars, at - 1) and is_numeral(after))
      or (is_numeral(before) and is_word_of_one_syllable(chars, at + 1))
    else => false
  }
}

spec fn is_word_of_one_syllable(chars: [Char], at: Int) -> Bool {
  chars.get(at) is some('가'..='힣')
    and not (chars.get(at - 1) is some(before) and is_letter_or_digit(before))
    and not (chars.get(at + 1) is some(after) and is_letter_or_digit(after))
}

pub spec fn is_numeral(char: Char) -> Bool { char is '0'..='9' | '０'..='９' }

spec fn is_roman(char: Char) -> Bool {
  char is 'A'..='Z' | 'a'..='z' | 'Ａ'..='Ｚ' | 'ａ'..='ｚ' | 'Ⅰ'..='ⅿ'
}

// The letters and digits that a Korean notice is likely to have.
pub spec fn is_common_letter(char: Char) -> Bool {
  char is '가'..='힣' | '一'..='龥' | 'A'..='Z' | 'a'..='z' | '0'..='9' | 'Ⅰ'..='ⅿ'
}

proof fn common_letters_count(char: Char) {
  about is_common_letter
  claim if is_common_letter(char) { is_letter_or_digit(char) }
}
