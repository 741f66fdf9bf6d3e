// Tells which names are in links, file names and e-mail addresses, which a new name would break.
import ./line { Span }
import ./punctuation { is_closer, is_opener }

// Returns those of these names that are in an address. One pass each way keeps this linear, however
// many names an address has.
pub fn names_within(chars: [Char], names: [Span]) -> List<Span> {
  proved require every name in names { name.end <= chars.size }
  claim every name: Span {
    result.has(name) == (names.has(name) and is_in_address(chars, name))
  }

  has_sign = any at in 0..chars.size { has_extension_at(chars, at) or has_scheme_at(chars, at) }
  if not has_sign { return [] }
  follows_sign = positions_after_signs(chars)
  precedes_sign = positions_before_signs(chars)
  names.filter(name => follows_sign[name.start] or precedes_sign[name.end])
}

fn positions_after_signs(chars: [Char]) -> List<Bool> {
  claim result.size == chars.size + 1
  claim every at in 0..result.size { result[at] == has_sign_before(chars, at) }

  var follows = List.filled(chars.size + 1, false)
  for at, char in chars {
    ends_sign = has_extension_at(chars, at) or has_scheme_at(chars, at - 2)
    follows[at + 1] = ends_sign or (follows[at] and not ends_address(char))
  }

  follows
}

fn positions_before_signs(chars: [Char]) -> List<Bool> {
  claim result.size == chars.size + 1
  claim every at in 0..result.size { result[at] == has_sign_after(chars, at, 0) }

  var precedes = List.filled(chars.size + 1, false)
  var reach = 0  // A later sign counts if fewer parentheses than this are open since the name.
  for at in reverse 0..chars.size {
    invariant every depth in 0..at + 1 { has_sign_after(chars, at, depth) == (depth < reach) }

    char = chars[at]
    starts_sign = has_extension_at(chars, at) or has_scheme_at(chars, at)
    prove starts_sign == (is_point_before_letter(chars, at) or is_scheme_end(chars, at))
    prove is_unbroken(chars, at, at + 1) == not ends_address(char)
    if char is '(' | '（' {
      if reach > 0 { reach -= 1 }
    } else if char is ')' | '）' {
      if reach > 0 { reach += 1 }
    } else if starts_sign {
      reach = max(reach, 1)
    } else if reach > 0 and ends_address(char) {
      reach = 0
    }

    precedes[at] = reach > 0
  }

  precedes
}

// A file's extension, or the next part of a host's name.
fn has_extension_at(chars: [Char], at: Size) -> Bool {
  chars[at..] is ['.', 'A'..='Z' | 'a'..='z', ..]
}

fn has_scheme_at(chars: [Char], at: Int) -> Bool { at >= 0 and chars[at..] is [':', '/', '/', ..] }

fn ends_address(char: Char) -> Bool {
  char is ' ' | '\t' | '\r' | '\n' | ',' | '，' | '|' or is_opener(char) or is_closer(char)
}

// Whether the text around a name has the sign of an address, outside the name itself.
pub spec fn is_in_address(chars: [Char], name: Span) -> Bool {
  opaque
  has_sign_before(chars, name.start) or has_sign_after(chars, name.end, 0)
}

spec fn has_sign_before(chars: [Char], at: Int) -> Bool {
  any end in 0..at + 1 {
    (is_point_before_letter(chars, end - 1) or is_scheme_end(chars, end - 3))
      and is_unbroken(chars, end, at)
  }
}

// `depth` counts the round parentheses that have opened since the name, and haven't closed.
spec fn has_sign_after(chars: [Char], at: Int, depth: Int) -> Bool {
  decreases chars.size - at
  claim if result {
    any start in at..chars.size {
      is_point_before_letter(chars, start) or is_scheme_end(chars, start)
    }
  }

  char = chars.get(at) else return false
  match char {
    '(' | '（' => has_sign_after(chars, at + 1, depth + 1)
    ')' | '）' => has_sign_after(chars, at + 1, max(depth - 1, 0))
    else => (depth == 0 and (is_point_before_letter(chars, at) or is_scheme_end(chars, at)))
      or (is_unbroken(chars, at, at + 1) and has_sign_after(chars, at + 1, depth))
  }
}

spec fn is_point_before_letter(chars: [Char], at: Int) -> Bool {
  chars.get(at) == '.' and chars.get(at + 1) is some('A'..='Z' | 'a'..='z')
}

spec fn is_scheme_end(chars: [Char], at: Int) -> Bool {
  chars.get(at) == ':' and chars.get(at + 1) == '/' and chars.get(at + 2) == '/'
}

spec fn is_unbroken(chars: [Char], start: Int, end: Int) -> Bool {
  every at in start..end {
    chars.get(at) is some(char)
      and char is not ' ' | '\t' | '\r' | '\n' | ',' | '，' | '|' | '*' | '`'
      and not (is_opener(char) or is_closer(char))
  }
}
