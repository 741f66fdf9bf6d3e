// Tells where a name is cited as the former one, as in 누리홀(구 한빛 회관) or 옛 「한빛 회관」.
import ./escapes { back_to_escape, escapes_next, is_escape }
import ./line { Line }
import ./punctuation { is_opener }
import ./words { is_part_of_word }

// The positions where a name would be cited if it started there.
pub fn starts(line: Line) -> Set<Int> {
  claim are_cited_starts(line, result)

  // Most lines have none of the forms' words, and needn't be searched.
  if not line.chars.any(char => char is '구' | '舊' | '옛') { return Set() }
  var found = Set<Int>(), is_past_opener = false
  for at, char in line.chars {
    invariant every start: Int {
      found.has(start) == (0 <= start < at and is_cited(line.chars, start))
    }

    invariant is_past_opener
      == (at > 0 and is_cited(line.chars, at - 1) and may_precede_name(line.chars, at - 1))

    if is_past_opener or follows_form(line, at) {
      found.add(at)
      is_past_opener = (is_opener(char) and char != '`') or is_escape(line.chars, at)
    }
  }

  found
}

fn follows_form(line: Line, at: Size) -> Bool {
  claim result == any start in 0..at { is_form(line.chars, start, at) }

  match line.chars[..at] {
    [.., '(' | '（', '구' | '舊', ' '] => true
    [.., '(' | '（', '구' | '舊', ',' | '.' | ':', ' '] => true
    [.., ')' | '）'] => closes_form(line.chars, at - 1)
    [.., ')' | '）', ' '] => closes_form(line.chars, at - 2)
    [.., '옛' | '舊', ' '] => not line.splits_word(at - 2)
    else => false
  }
}

// Whether this parenthesis is the end of (구) or (舊).
fn closes_form(chars: [Char], closer: Size) -> Bool {
  chars[..back_to_escape(chars, closer)] is [.., '(' | '（', '구' | '舊']
}

pub spec fn are_cited_starts(line: Line, found: Set<Int>) -> Bool {
  every at in 0..line.chars.size { found.has(at) == is_cited(line.chars, at) }
}

// Whether one of the forms comes before this position, past any opening quotes and the like.
pub spec fn is_cited(chars: [Char], at: Int) -> Bool {
  opaque
  any end in 0..at + 1 {
    any start in 0..end { is_form(chars, start, end) }
      and every between in end..at { may_precede_name(chars, between) }
  }
}

spec fn may_precede_name(chars: [Char], at: Int) -> Bool {
  (chars.get(at) is some(char) and is_opener(char) and char != '`') or escapes_next(chars, at)
}

spec fn is_form(chars: [Char], start: Int, end: Int) -> Bool {
  ends_in_space = chars.get(end - 1) == ' '
  if chars.get(start) is some('옛' | '舊') {
    not is_part_of_word(chars, start - 1) and end == start + 2 and ends_in_space
  } else if chars.get(start) is some('(' | '（') and chars.get(start + 1) is some('구' | '舊') {
    match chars.get(start + 2) {
      some(')' | '）') => end == start + 3 or (end == start + 4 and ends_in_space)
      some(_) if escapes_next(chars, start + 2) =>
        chars.get(start + 3) == ')' and (end == start + 4 or (end == start + 5 and ends_in_space))
      some(',' | '.' | ':') => end == start + 4 and ends_in_space
      else => end == start + 3 and ends_in_space
    }
  } else {
    false
  }
}
