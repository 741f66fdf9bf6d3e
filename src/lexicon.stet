// A set of spellings, each with a value, that can be looked for at any position in a text.

pub type Lexicon<V> {
  pub readonly entries: Map<List<Char>, V> = Map(),
  // The size of the longest spelling that starts with each character, so that most positions in a
  // text take a single lookup.
  longest: Map<Char, Size> = Map(),
}
  claim every spelling, _ in @entries {
    spelling.size > 0 and spelling.size <= (@longest.get(spelling[0]) else 0)
  }

pub fn Lexicon.new() -> Lexicon<V> { Lexicon {} }

pub fn Lexicon.put(edit self, spelling: [Char], take value: V) {
  require spelling.size > 0

  @longest[spelling[0]] = max(spelling.size, @longest.get(spelling[0]) else 0)
  @entries[spelling] = value
}

// Returns where each spelling that begins at `start` ends, from the shortest to the longest.
pub fn Lexicon.ends_from(self, text: [Char], start: Size) -> List<Size> {
  claim every end in result { start < end <= text.size and @entries.has(text[start..end]) }
  claim every end in start + 1..text.size + 1 {
    if @entries.has(text[start..end]) { result.has(end) }
  }

  first = text.get(start) else return []
  longest = @longest.get(first) else return []
  var ends = List<Size>()
  for end in start + 1..min(start + longest, text.size) + 1 {
    if @entries.has(text[start..end]) { ends.push(end) }
  }

  ends
}
