// Finds the listed names whose spaces are written some other way, as in **한빛** 회관, or as a
// line break.
import unicode
import ./line { Line, Span, spelling }
import ./names { Names, Renaming }
import ./particles { Particles }
import ./unspaced { Fingerprint, Index }
import ./variants

pub data Split { span: Span, renaming: Renaming, is_variant: Bool }

// The listed names that may be written with a space. A run of spaces in a name counts as one.
pub type Phrases {
  renamings: Map<List<Char>, List<Renaming>> = Map(),
  index: Index = Index([]),
  joints: Map<Char, Set<Char>> = Map(),  // what comes after a space, by what comes before it
}

pub fn Phrases.new(listed: Names) -> Phrases {
  var phrases = Phrases {}
  for name, renaming in listed.entries { phrases.add(name, renaming) }
  phrases.index = Index(phrases.renamings.keys())
  phrases
}

fn Phrases.add(edit self, name: [Char], renaming: Renaming) {
  var phrase = List<Char>(), joints = List<(Char, Char)>()
  for at, char in name {
    if char == ' ' and name.get(at - 1) == ' ' { continue }
    if char == ' ' { joints.push((name[at - 1], name[skip(name, at, ' ')])) }
    phrase.push(char)
  }

  joints.append(variants.added_joints(name))
  for (before, after) in joints { @joints.get_or_insert(before, Set()).add(after) }
  if joints.size > 0 { @renamings.get_or_insert(phrase, []).push(renaming) }
}

// Cuts a text into lines, but keeps together any that a name may be wrapped across.
pub fn Phrases.lines_of(self, text: Str) -> List<Str> {
  claim result.flat_map(source => source.bytes) == text.bytes

  var joined = List<Str>(), start = 0, end = 0
  while end < text.size {
    invariant joined.flat_map(source => source.bytes) == text.bytes[..start]

    source = first_line(text[end..])
    end += source.size
    if end < text.size and @may_wrap(source, text[end..]) { continue }
    joined.push(text[start..end])
    start = end
  }

  joined
}

fn first_line(text: Str) -> Str { text[..(text.find('\n') else return text) + 1] }

// This reads no more than one word of each line, since they'll be read again whole.
fn Phrases.may_wrap(self, source: Str, rest: Str) -> Bool {
  if @joints.is_empty() { return false }
  (only_word, last_word) = visible_part(source).cut_last(' ')
  before = spelling(last_word else only_word)

  // Asterisks there may be emphasis, and a > may mark a quotation. Either may be the name's own.
  for last in [before.last(), before.last_where(char => char != '*')] {
    followers = @joints.get(last else continue) else continue
    next = visible_part(first_line(rest))
    if next.starts_with(">") and followers.has('>') { return true }
    after = spelling(unicode.trim_where(next, char => char == '>' or is_unseen(char)).cut(' ').0)
    for first in [after.first(), after.first_where(char => char != '*')] {
      if first is some(char) and followers.has(char) { return true }
    }
  }

  false
}

fn visible_part(text: Str) -> Str { unicode.trim_where(text, is_unseen) }

fn is_unseen(char: Char) -> Bool { char.is_space() or unicode.is_default_ignorable(char) }

// A stretch of the line that spells the start of a name. With its gaps read as plain spaces, it has
// `depth` characters and then `last`.
data Attempt { end: Size, so_far: Fingerprint, depth: Size, last: Char, is_split: Bool }

// Returns each name or variant that starts a word, and has a space that isn't a plain one.
pub fn Phrases.splits(self, line: Line, particles: Particles) -> List<Split> {
  if not has_unusual_space(line.chars) { return [] }
  var found = List<Split>(), attempts = List<Attempt>(), phrase = List<Char>()
  for start, first in line.chars {
    if first == ' ' or line.splits_word(start) { continue }
    so_far = @index.after(unspaced.nothing_read, first) else continue
    attempts.push(Attempt { end: start + 1, so_far, depth: 0, last: first, is_split: false })
    while attempts.pop() is some(attempt) {
      // The search is depth first, so the phrase still begins with what led to this attempt.
      phrase.truncate(attempt.depth)
      phrase.push(attempt.last)
      if attempt.is_split and attempt.last != ' ' and @index.is_whole(attempt.so_far) {
        span = Span { start, end: attempt.end }
        is_variant = not @renamings.has(phrase)
        for renaming in @renamings_of(phrase, particles) {
          found.push(Split { span, renaming, is_variant })
        }
      }

      @advance(line.chars, attempt, edit attempts)
    }
  }

  found
}

// A phrase that's listed as it stands is no variant.
fn Phrases.renamings_of(self, phrase: [Char], particles: Particles) -> List<Renaming> {
  if @renamings.get(phrase) is some(own) { return own }
  fitting =
    @index.names_like(phrase).filter(name => variants.is_spacing_of(phrase, name, particles))
  fitting.flat_map(name => @renamings.get(name) else panic("the index has only these phrases"))
}

// Most lines have none, and needn't be searched.
fn has_unusual_space(chars: [Char]) -> Bool {
  any at in 1..chars.size {
    (chars[at - 1], chars[at]) is (' ', ' ' | '*') | ('*', ' ') | ('\n', _)
  }
}

// There may be several ways to go on, since an asterisk or a > could be Markdown's or the name's
// own.
fn Phrases.advance(self, chars: [Char], attempt: Attempt, edit attempts: List<Attempt>) {
  at = attempt.end
  depth = attempt.depth + 1
  char = chars.get(at) else return
  if char != ' ' and @index.after(attempt.so_far, char) is some(so_far) {
    attempts.push(Attempt { ..attempt, end: at + 1, so_far, depth, last: char })
  }

  if not @joints.has(attempt.last) { return }
  blank_start = skip(chars, at, '*')
  blank_end = skip_line_break(chars, skip(chars, blank_start, ' '))
  if blank_end == blank_start or chars.get(blank_end) is none | some('\r' | '\n') { return }
  for end in blank_start + 1..=skip(chars, blank_end, '*') {
    if end < blank_end and chars[end] != '>' { continue }
    is_split = attempt.is_split or chars[at..end] != [' ']
    attempts.push(Attempt { ..attempt, end, depth, last: ' ', is_split })
  }
}

// Returns where a run of one character ends.
fn skip(chars: [Char], start: Size, repeated: Char) -> Size {
  var at = start
  while chars.get(at) == repeated { at += 1 }
  at
}

// A line break takes in the next line's indent, and the marks of a quotation.
fn skip_line_break(chars: [Char], start: Size) -> Size {
  var at = match chars[start..] {
    ['\n', ..] => start + 1
    ['\r', '\n', ..] => start + 2
    else => return start
  }

  while chars.get(at) is some(' ' | '>') { at += 1 }
  at
}
