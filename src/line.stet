// A line of text as a reader sees it, so that text which looks the same is matched the same. Lines
// that a name may be wrapped across are read as one, with their line breaks in it.
import unicode
import ./hangul
import ./words { is_common_letter, is_in_word, is_numeral, is_part_of_word }

// How many characters an excerpt shows on each side, in text that has no spaces.
const excerpt_reach = 20

// A run of characters or of bytes, from `start` to just before `end`.
pub data Span { start: Size, end: Size } where start <= end

pub fn Span.size(self) -> Size { @end - @start }

pub type Line {
  pub readonly chars: List<Char>,
  pub readonly in_word: List<Bool>,  // whether each character is part of a word
  sources: List<Span>,               // the bytes that each character was read from
}
  claim @in_word.size == @chars.size and @sources.size == @chars.size
  claim every at in 0..@chars.size { @in_word[at] == is_part_of_word(@chars, at) }

  // Each character has bytes of its own, after those of the ones before it.
  claim follow_each_other(@sources)

spec fn follow_each_other(spans: [Span]) -> Bool {
  every at, span in spans {
    span.start < span.end and every earlier in 0..at { spans[earlier].end <= span.start }
  }
}

// Joins syllables that are stored letter by letter, as a Mac's may be, leaves out invisible
// characters, and reads every kind of space as a plain one.
pub fn Line.new(text: Str) -> Line {
  var chars = List<Char>(), sources = List<Span>()
  most = text.char_count()
  chars.reserve(most)
  sources.reserve(most)
  for (start, char) in unicode.char_indices(text) {
    end = start + char.utf8_size()
    if hangul.is_syllable(char) or char is ' '..='~' {
      // Nearly every character is one of these, and needs no lookup in Unicode's tables.
      chars.push(char)
      sources.push(Span { start, end })
    } else if unicode.is_default_ignorable(char) and not is_blank(char) {
      continue
    } else if chars.last() is some(before) and unicode.compose_chars(before, char) is some(joined) {
      chars[chars.size - 1] = joined
      sources[sources.size - 1].end = end
    } else {
      chars.push(if is_blank(char) { ' ' } else { char })
      sources.push(Span { start, end })
    }
  }

  in_word = List.filled_by(chars.size, at => is_in_word(chars, at))
  Line { chars, in_word, sources }
}

// The characters that `text` has when it's found in a Line.
pub fn spelling(text: Str) -> List<Char> { Line(text).chars }

// Unicode counts the Hangul fillers as invisible, but they show as spaces and are used as such.
fn is_blank(char: Char) -> Bool {
  unicode.category(char) is :space_separator or char is '\u{3164}' | '\u{ffa0}'
}

// Whether the characters on both sides of this position belong to one word.
pub fn Line.splits_word(self, at: Int) -> Bool {
  claim result == (is_part_of_word(@chars, at - 1) and is_part_of_word(@chars, at))

  // Whatever the categories say, ordinary letters hold together, and a space parts them. So does a
  // comma or a middle dot, unless it's between two digits.
  claim if @chars.get(at - 1) is some(before) and @chars.get(at) is some(after) {
    (if is_common_letter(before) and is_common_letter(after) { result })
      and (if before == ' ' or after == ' ' { not result })
  }

  claim every sign in at - 1..at + 1 {
    if @chars.get(sign) is some(',' | '·') and result {
      0 < sign < @chars.size - 1 and is_numeral(@chars[sign - 1]) and is_numeral(@chars[sign + 1])
    }
  }

  0 < at < @in_word.size and @in_word[at - 1] and @in_word[at]
}

// Returns these characters with the rest of the words that they cut, to quote in a message.
pub fn Line.excerpt(self, span: Span) -> Text {
  var start = span.start, end = span.end
  while @splits_word(start) and span.start - start < excerpt_reach { start -= 1 }
  while @splits_word(end) and end - span.end < excerpt_reach { end += 1 }
  Text.from_chars(@chars[start..end])
}

// The bytes that these characters were read from.
pub fn Line.source_of(self, span: Span) -> Span {
  require span.start < span.end
  claim result.start < result.end
  claim result.start == @first_byte(span) and result.end == @end_byte(span)

  Span { start: @sources[span.start].start, end: @sources[span.end - 1].end }
}

pub spec fn Line.first_byte(self, span: Span) -> Int { @sources.get(span.start)?.start else 0 }
pub spec fn Line.end_byte(self, span: Span) -> Int { @sources.get(span.end - 1)?.end else 0 }
