// Finds HTML tags in a line.
import ./line { Span }

// Whether each character is part of a closing tag.
pub fn closing_tag_marks(chars: [Char]) -> List<Bool> {
  claim result.size == chars.size
  claim every at in 0..chars.size { result[at] == is_in_closing_tag(chars, at) }

  var marks = List.filled(chars.size, false)
  for start in 0..chars.size {
    invariant marks.size == chars.size
    invariant every at in 0..chars.size {
      marks[at] == any tag: Span {
        is_closing_tag(chars, tag) and tag.start < start and tag.start <= at < tag.end
      }
    }

    if closing_tag_at(chars, start) is some(tag) { marks[tag.start..tag.end].fill(true) }
  }

  marks
}

fn closing_tag_at(chars: [Char], start: Size) -> Span? {
  claim every tag: Span {
    (result == tag) == (tag.start == start and is_closing_tag(chars, tag))
  }

  if chars[start..] is not ['<', '/', 'A'..='Z' | 'a'..='z', ..] { return none }
  var last = start + 3
  while last < chars.size and may_be_in_tag(chars[last]) { last += 1 }
  if chars.get(last) == '>' { Span { start, end: last + 1 } } else { none }
}

fn may_be_in_tag(char: Char) -> Bool { char is 'A'..='Z' | 'a'..='z' | '0'..='9' | '-' | ':' | ' ' }

pub spec fn is_in_closing_tag(chars: [Char], at: Int) -> Bool {
  opaque
  any tag: Span { is_closing_tag(chars, tag) and tag.start <= at < tag.end }
}

// Such as </b>, </H1> or </o:p >.
spec fn is_closing_tag(chars: [Char], tag: Span) -> Bool {
  tag.start + 4 <= tag.end <= chars.size
    and chars[tag.start] == '<'
    and chars[tag.start + 1] == '/'
    and chars[tag.start + 2] is 'A'..='Z' | 'a'..='z'
    and chars[tag.end - 1] == '>'
    and every at in tag.start + 3..tag.end - 1 {
      chars[at] is 'A'..='Z' | 'a'..='z' | '0'..='9' | '-' | ':' | ' '
    }
}
