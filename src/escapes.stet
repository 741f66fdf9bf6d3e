// Markdown may put a backslash before an ASCII quote or bracket, as in \[회관\], which then counts
// as it would without it. No other module spells that backslash out.

pub fn is_escape(chars: [Char], at: Int) -> Bool {
  claim result == escapes_next(chars, at)

  chars.get(at) == '\\' and chars.get(at + 1) is some(next) and may_be_escaped(next)
}

fn may_be_escaped(char: Char) -> Bool {
  char is '"' | '\'' | '(' | ')' | '[' | ']' | '{' | '}' | '<' | '>'
}

// Steps forward over any escape at this position, to the character that it escapes.
pub fn past_escape(chars: [Char], at: Size) -> Size {
  if is_escape(chars, at) { at + 1 } else { at }
}

// Steps back from a character to its escape, if it has one.
pub fn back_to_escape(chars: [Char], at: Size) -> Size {
  if is_escape(chars, at - 1) { at - 1 } else { at }
}

pub fn without_escapes(chars: [Char]) -> List<Char> {
  var kept = List<Char>()
  for at, char in chars {
    if not is_escape(chars, at) { kept.push(char) }
  }

  kept
}

// Each way that a quote or a bracket may be written.
pub fn spellings(char: Char) -> List<Text> {
  if may_be_escaped(char) { ["{char}", "\\{char}"] } else { ["{char}"] }
}

pub spec fn escapes_next(chars: [Char], at: Int) -> Bool {
  0 <= at < chars.size - 1
    and chars[at] == '\\'
    and chars[at + 1] is '"' | '\'' | '(' | ')' | '[' | ']' | '{' | '}' | '<' | '>'
}
