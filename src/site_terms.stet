// Terms for the claims about where a particle stands. They describe a line without the code in
// sites.stet, so that a slip there can't change what's claimed.
import ./escapes { escapes_next }
import ./line { Line }
import ./punctuation { is_closer }
import ./tags { is_in_closing_tag, is_other_tag }
import ./words { is_part_of_word }

pub spec fn opens(char: Char) -> Bool { char is '(' | '（' | '[' | '［' | '〔' }
pub spec fn closes(char: Char) -> Bool { char is ')' | '）' | ']' | '］' | '〕' }

// A closing quote, bracket or tag, a footnote mark, Markdown's ~~ or backslash, or one of the marks
// that end a quotation.
pub spec fn is_mark(chars: [Char], at: Int) -> Bool {
  char = chars.get(at) else return false
  is_closer(char)
    or char is '⁰' | '¹' | '²' | '³' | '⁴' | '⁵' | '⁶' | '⁷' | '⁸' | '⁹' | '™' | '®'
    or char is '⁽' | '⁾' | '†' | '‡' | '※'
    or (char == '~' and (chars.get(at - 1) == '~' or chars.get(at + 1) == '~'))
    or escapes_next(chars, at)
    or is_in_closing_tag(chars, at)
    or stops_before_closer(chars, at)
}

// Part of a word that a reader sees, as the b of </b> isn't.
pub spec fn is_in_text(chars: [Char], at: Int) -> Bool {
  is_part_of_word(chars, at) and not is_in_closing_tag(chars, at)
}

pub spec fn stops_before_closer(chars: [Char], at: Int) -> Bool {
  decreases chars.size - at

  char = chars.get(at) else return false
  next = chars.get(at + 1) else return false
  (char is '.' | '!' | '?' | '…' | '．' | '。' | '！' | '？' or escapes_next(chars, at))
    and (is_closer(next) or stops_before_closer(chars, at + 1))
}

// Whether this stretch has nothing but marks, none of which could close an aside.
pub spec fn only_marks(line: Line, start: Int, end: Int) -> Bool {
  0 <= start <= end <= line.chars.size
    and every at in start..end { is_mark(line.chars, at) and not closes(line.chars[at]) }
}

// Whether this stretch could be a mark that some would read aloud, such as ① or <3층>.
pub spec fn may_be_read_aloud(chars: [Char], start: Int, end: Int) -> Bool {
  (chars.get(start) is some('①'..='⑳') and end == start + 1)
    or is_other_tag(chars, start, end)
    or (escapes_next(chars, start) and is_other_tag(chars, start + 1, end))
}

// Whether all of this stretch is marks, or stands between an opening bracket and a closing one.
pub spec fn is_silent(line: Line, start: Int, end: Int) -> Bool {
  0 <= start <= end <= line.chars.size and every at in start..end {
    is_mark(line.chars, at)
      or (any opener in start..at + 1 { opens(line.chars[opener]) }
        and any closer in at..end { closes(line.chars[closer]) })
  }
}

pub spec fn could_pair(chars: [Char], opener: Int, closer: Int) -> Bool {
  0 <= opener < closer < chars.size and opens(chars[opener]) and closes(chars[closer])
}

// How many brackets are open just before `end`, from the one at `opener` inward. None stays
// open past a line break.
pub spec fn open_count(chars: [Char], opener: Int, end: Int) -> Int {
  decreases end - opener
  claim result >= 0

  if not (0 <= opener < end <= chars.size) { return 0 }
  last = chars[end - 1]
  if end == opener + 1 {
    return if opens(last) { 1 } else { 0 }
  }

  before = open_count(chars, opener, end - 1)
  if before == 0 or last == '\n' {
    0
  } else if opens(last) {
    before + 1
  } else if closes(last) {
    before - 1
  } else {
    before
  }
}

// Part of a word, or a sign that's read as one: a unit or a company's.
spec fn is_heard(chars: [Char], at: Int) -> Bool {
  char = chars.get(at) else return false
  is_in_text(chars, at) or char is '%' | '％' | '‰' | '°' | '℃' | '℉' | '㎀'..='㏟' | '㈜'
}

pub spec fn is_word_before(line: Line, head: Int, at: Int) -> Bool {
  is_heard(line.chars, head) and only_marks(line, head + 1, at)
}

proof fn marks_are_apart(chars: [Char], at: Int) {
  about is_mark(chars, at)
  claim if is_mark(chars, at) { not is_heard(chars, at) and not opens(chars[at]) }
}

proof fn brackets_are_apart(chars: [Char], at: Int) {
  about is_mark(chars, at)
  claim if chars.get(at) is some(char) and (opens(char) or closes(char)) {
    not is_part_of_word(chars, at) and is_mark(chars, at) == closes(char)
  }
}

// Where only marks follow a word, nothing earlier is a silent stretch away from what's past them.
pub proof fn words_are_heard(line: Line, earlier: Int, word_end: Int, start: Int) {
  require earlier < word_end, is_word_before(line, word_end - 1, start)
  claim not is_silent(line, earlier, start)

  prove not is_mark(line.chars, word_end - 1)
}
