// Tells which names are in links, file names and e-mail addresses, which a new name would break.
import ./line { Span, is_closer, is_opener }

// Whether the text around a name has the sign of an address, outside the name itself.
pub spec fn is_in_address(chars: [Char], name: Span) -> Bool {
  has_sign_before(chars, name.start) or has_sign_after(chars, name.end)
}

spec fn has_sign_before(chars: [Char], at: Int) -> Bool {
  any end in 0..at + 1 {
    (is_point_before_letter(chars, end - 1) or is_scheme_end(chars, end - 3))
      and is_unbroken(chars, end, at)
  }
}

spec fn has_sign_after(chars: [Char], at: Int) -> Bool {
  any start in at..chars.size {
    (is_point_before_letter(chars, start) or is_scheme_end(chars, start))
      and is_unbroken(chars, at, start)
  }
}

spec fn is_point_before_letter(chars: [Char], at: Int) -> Bool {
  chars.get(at) == '.' and chars.get(at + 1) is some('A'..='Z' | 'a'..='z')
}

spec fn is_scheme_end(chars: [Char], at: Int) -> Bool {
  chars.get(at) == ':' and chars.get(at + 1) == '/' and chars.get(at + 2) == '/'
}

spec fn is_unbroken(chars: [Char], start: Int, end: Int) -> Bool {
  every at in start..end {
    chars.get(at) is some(char)
      and char is not ' ' | '\t' | '\r' | '\n' | ',' | '，' | '|' | '*' | '`'
      and not (is_opener(char) or is_closer(char))
  }
}
