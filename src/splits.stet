// Finds the listed names whose spaces are written some other way, as in **한빛** 회관.
import ./line { Line, Span }
import ./names { Names, Renaming }

pub data Split { span: Span, renaming: Renaming }

// A place in the trie, which stands for the characters that lead to it.
type Node = Size

const root: Node = 0

// The listed names that have spaces, as a trie. A run of spaces in a name counts as one.
pub type Phrases {
  children: Map<(Node, Char), Node> = Map(),
  renamings: Map<Node, List<Renaming>> = Map(),
}

pub fn Phrases.new(listed: Names) -> Phrases {
  var phrases = Phrases {}
  for name, renaming in listed.entries {
    if name.has(' ') { phrases.add(name, renaming) }
  }

  phrases
}

fn Phrases.add(edit self, name: [Char], renaming: Renaming) {
  var node = root
  for at, char in name {
    if char == ' ' and name.get(at - 1) == ' ' { continue }
    unused = @children.size + 1
    node = @children.get_or_insert((node, char), unused)
  }

  @renamings.get_or_insert(node, []).push(renaming)
}

// A stretch of the line that spells the start of a name.
data Attempt { span: Span, node: Node, is_split: Bool }

// Returns each name that starts a word, and has a space that isn't written as a plain one.
pub fn Phrases.splits(self, line: Line) -> List<Split> {
  var found = List<Split>(), attempts = List<Attempt>()
  for start, first in line.chars {
    if line.splits_word(start) { continue }
    node = @children.get((root, first)) else continue
    attempts.push(Attempt { span: Span { start, end: start + 1 }, node, is_split: false })
    while attempts.pop() is some(attempt) {
      if attempt.is_split and @renamings.get(attempt.node) is some(renamings) {
        for renaming in renamings { found.push(Split { span: attempt.span, renaming }) }
      }

      @advance(line.chars, attempt, edit attempts)
    }
  }

  found
}

// There may be several ways to go on, since an asterisk could be emphasis or the name's own.
fn Phrases.advance(self, chars: [Char], attempt: Attempt, edit attempts: List<Attempt>) {
  Span { start, end: at } = attempt.span
  char = chars.get(at) else return
  if char != ' ' and @children.get((attempt.node, char)) is some(node) {
    attempts.push(Attempt { ..attempt, span: Span { start, end: at + 1 }, node })
  }

  node = @children.get((attempt.node, ' ')) else return
  blank_start = skip(chars, at, '*')
  blank_end = skip(chars, blank_start, ' ')
  if blank_end == blank_start { return }
  for end in blank_end..=skip(chars, blank_end, '*') {
    is_split = attempt.is_split or chars[at..end] != [' ']
    attempts.push(Attempt { span: Span { start, end }, node, is_split })
  }
}

// Returns where a run of one character ends.
fn skip(chars: [Char], start: Size, repeated: Char) -> Size {
  var at = start
  while chars.get(at) == repeated { at += 1 }
  at
}
