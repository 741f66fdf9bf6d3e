// Finds names by their characters alone, wherever the spaces are. A long name has far too many
// variants to list.
import ./line { Span }

// A hash of the characters that have been read. A collision only offers a name that doesn't fit.
pub type Fingerprint = u64

pub const nothing_read: Fingerprint = 0xcbf29ce484222325

const slot_count = 4096

// The names that have each fingerprint. Every beginning of a name has an entry too, so that a
// search can stop at the first character that leads to none.
pub type Index {
  names: Map<Fingerprint, List<List<Char>>> = Map(),
  // Whether a name starts with a character in each slot. This spares most of a text any lookup.
  may_start: [Bool; slot_count] = [false; slot_count],
}

pub fn Index.new(names: [List<Char>]) -> Index {
  claim every name in names { result.has(name) }

  var index = Index {}
  for name in names { index.add(name) }
  index
}

fn Index.add(edit self, name: [Char]) {
  claim @has(name)
  claim every other: List<Char> {
    if (old self).has(other) { @has(other) }
  }

  letters = name.filter(char => char != ' ')
  if letters.first() is some(first) { @may_start[slot_of(first)] = true }
  var so_far = nothing_read
  for done, char in letters {
    invariant so_far == fingerprint(letters[..done])
    invariant every size in 0..done { @names.has(fingerprint(letters[..size])) }

    _ = @names.get_or_insert(so_far, [])
    so_far = extended(so_far, char)
  }

  @names.get_or_insert(so_far, []).push(name)
}

// Returns none if no name goes on with this character.
pub fn Index.after(self, so_far: Fingerprint, char: Char) -> Fingerprint? {
  next = extended(so_far, char)
  if @names.has(next) { next } else { none }
}

// Whether what has been read may be all of a name.
pub fn Index.is_whole(self, so_far: Fingerprint) -> Bool { @names.get(so_far) is some([_, ..]) }

// The names that may differ from this text only in their spaces, in the order that they were given.
pub fn Index.names_like(self, text: [Char]) -> [List<Char>] {
  claim every name: List<Char> {
    if @has(name) and without_spaces(name) == without_spaces(text) { result.has(name) }
  }

  var so_far = nothing_read
  for done, char in text {
    invariant so_far == fingerprint(without_spaces(text[..done]))

    if char != ' ' { so_far = extended(so_far, char) }
  }

  names = @names.get(so_far) else return []
  names
}

// Every stretch of a text that may be a name, however it's spaced.
pub fn Index.spans_in(self, text: [Char]) -> List<Span> {
  claim every span in result { span.start < span.end <= text.size }
  claim every span: Span {
    if @is_spelled(text, span.start, span.end) { result.has(span) }
  }

  var spans = List<Span>()
  for start in 0..text.size {
    invariant every span: Span {
      if span.start < start and @is_spelled(text, span.start, span.end) { spans.has(span) }
    }

    prove every end in start + 1..text.size + 1 {
      if @is_spelled(text, start, end) { @may_start[slot_of(text[start])] }
    } by {
      starts_are_kept(self, text[start..end])
    }

    if not @may_start[slot_of(text[start])] { continue }
    spans.append(@ends_from(text, start).map(end => Span { start, end }))
  }

  spans
}

fn Index.ends_from(self, text: [Char], start: Size) -> List<Size> {
  require start <= text.size
  claim every end in result { start < end <= text.size }
  claim every end in start + 1..text.size + 1 {
    if @is_spelled(text, start, end) { result.has(end) }
  }

  if text.get(start) == ' ' { return [] }
  var ends = List<Size>(), so_far = nothing_read
  for at in start..text.size {
    invariant so_far == fingerprint(without_spaces(text[start..at]))

    if text[at] == ' ' { continue }
    so_far = extended(so_far, text[at])
    prove every end in at + 1..text.size + 1 {
      if @has_letters_of(text[start..end]) { @names.has(so_far) }
    } by {
      beginnings_are_kept(self, text[start..end], at + 1 - start)
    }

    names = @names.get(so_far) else break
    if names.size > 0 { ends.push(at + 1) }
  }

  ends
}

fn slot_of(char: Char) -> Size { Int(char) % slot_count }

// This is FNV-1a, a character at a time.
fn extended(so_far: Fingerprint, char: Char) -> Fingerprint {
  (so_far ^ u64(Int(char))) *% 0x100000001b3
}

pub spec fn without_spaces(chars: [Char]) -> [Char] { chars.filter(char => char != ' ') }

spec fn fingerprint(letters: [Char]) -> Fingerprint {
  last = letters.last() else return nothing_read
  extended(fingerprint(letters[..letters.size - 1]), last)
}

pub spec fn Index.has(self, name: [Char]) -> Bool {
  letters = without_spaces(name)
  @names.get(fingerprint(letters)) is some(alike)
    and alike.has(name)
    and (letters.is_empty() or @may_start[slot_of(letters[0])])
    and every size in 0..letters.size { @names.has(fingerprint(letters[..size])) }
}

pub spec fn Index.is_spelled(self, text: [Char], start: Int, end: Int) -> Bool {
  0 <= start < end <= text.size
    and text[start] != ' '
    and text[end - 1] != ' '
    and @has_letters_of(text[start..end])
}

spec fn Index.has_letters_of(self, text: [Char]) -> Bool {
  any name: List<Char> { @has(name) and without_spaces(name) == without_spaces(text) }
}

proof fn beginnings_are_kept(index: Index, text: [Char], size: Int) {
  require 0 <= size <= text.size
  claim if index.has_letters_of(text) { index.names.has(fingerprint(without_spaces(text[..size]))) }

  prove without_spaces(text[..size]) == without_spaces(text)[..without_spaces(text[..size]).size]
}

proof fn starts_are_kept(index: Index, text: [Char]) {
  require text.size > 0
  claim if index.has_letters_of(text) and text[0] != ' ' { index.may_start[slot_of(text[0])] }
}
