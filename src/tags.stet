// Finds HTML tags in a line, and whatever else is written in angle brackets.
import ./escapes { escapes_next, past_escape }
import ./line { Span }

// Whether each character is part of a closing tag.
pub fn closing_tag_marks(chars: [Char]) -> List<Bool> {
  claim result.size == chars.size
  claim every at in 0..chars.size { result[at] == is_in_closing_tag(chars, at) }

  var marks = List.filled(chars.size, false)
  for start in 0..chars.size {
    invariant every at in 0..chars.size {
      marks[at] == any tag: Span {
        is_closing_tag(chars, tag) and tag.start < start and tag.start <= at < tag.end
      }
    }

    if closing_tag_at(chars, start) is some(tag) { marks[tag.start..tag.end].fill(true) }
  }

  marks
}

// Where each <…> that isn't a closing tag ends, by where it starts. They may nest.
pub fn other_tag_ends(chars: [Char]) -> Map<Int, Size> {
  claim every start, end in result { is_other_tag(chars, start, end) }

  var ends = Map<Int, Size>(), unclosed = List<Size>()
  for at, char in chars {
    invariant every start in unclosed { start < at and chars[start] == '<' }
    invariant every tag: Span {
      if is_closing_tag(chars, tag) and tag.start < at < tag.end { unclosed.last() == tag.start }
    }

    if char == '<' {
      unclosed.push(at)
    } else if char == '\n' {
      unclosed.clear()
    } else if char == '>'
        and unclosed.pop() is some(start)
        and closing_tag_at(chars, start) is none {
      ends[start] = at + 1
    }
  }

  ends
}

fn closing_tag_at(chars: [Char], start: Size) -> Span? {
  claim every tag: Span {
    (result == tag) == (tag.start == start and is_closing_tag(chars, tag))
  }

  if chars[start..] is not ['<', '/', 'A'..='Z' | 'a'..='z', ..] { return none }
  var last = start + 3
  while last < chars.size and may_be_in_tag(chars[last]) { last += 1 }
  last = past_escape(chars, last)
  if chars.get(last) == '>' { Span { start, end: last + 1 } } else { none }
}

fn may_be_in_tag(char: Char) -> Bool { char is 'A'..='Z' | 'a'..='z' | '0'..='9' | '-' | ':' | ' ' }

pub spec fn is_in_closing_tag(chars: [Char], at: Int) -> Bool {
  opaque
  any tag: Span { is_closing_tag(chars, tag) and tag.start <= at < tag.end }
}

// This doesn't say that the two brackets match.
pub spec fn is_other_tag(chars: [Char], start: Int, end: Int) -> Bool {
  0 <= start < end - 1 < chars.size
    and chars[start] == '<'
    and chars[end - 1] == '>'
    and not is_in_closing_tag(chars, start)
    and not is_in_closing_tag(chars, end - 1)
}

// Such as </b>, </H1>, </o:p > or </b\>.
spec fn is_closing_tag(chars: [Char], tag: Span) -> Bool {
  tag.start + 4 <= tag.end <= chars.size
    and chars[tag.start] == '<'
    and chars[tag.start + 1] == '/'
    and chars[tag.start + 2] is 'A'..='Z' | 'a'..='z'
    and chars[tag.end - 1] == '>'
    and every at in tag.start + 3..tag.end - 1 {
      chars[at] is 'A'..='Z' | 'a'..='z' | '0'..='9' | '-' | ':' | ' '
        or (escapes_next(chars, at) and at == tag.end - 2)
    }
}
