// Finds HTML tags in a line.
import ./line { Span }

pub spec fn is_in_closing_tag(chars: [Char], at: Int) -> Bool {
  opaque
  any tag: Span { is_closing_tag(chars, tag) and tag.start <= at < tag.end }
}

// Such as </b>, </H1> or </o:p >.
pub spec fn is_closing_tag(chars: [Char], tag: Span) -> Bool {
  tag.start + 4 <= tag.end <= chars.size
    and chars[tag.start] == '<'
    and chars[tag.start + 1] == '/'
    and chars[tag.start + 2] is 'A'..='Z' | 'a'..='z'
    and chars[tag.end - 1] == '>'
    and every at in tag.start + 3..tag.end - 1 {
      chars[at] is 'A'..='Z' | 'a'..='z' | '0'..='9' | '-' | ':' | ' '
    }
}
