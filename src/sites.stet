// Finds where a word's particle would stand: past closing quotes and brackets, and past any aside
// or footnote mark that's attached to the word, as in 회관(3층)은 or 회관[1]은.
import ./line { Line, is_closer }
import ./particles { Particles }

// After an aside, a particle may belong to the word before it or to the last word in it.
pub data Site { start: Size, follows_aside: Bool = false }

// Returns the site for a word that ends at each position, up to and including the line's end.
// Working backward keeps this linear, however deeply brackets nest.
pub fn of_line(line: Line, particles: Particles) -> List<Site> {
  asides = find_asides(line)
  aside_closers = Set.of(asides.values())
  var sites = List.filled_by(line.chars.size + 1, start => Site { start })
  for at, char in reverse line.chars {
    if asides.get(at) is some(closer) and not particles.has_both_forms_at(line, at) {
      sites[at] = sites[closer]
    } else if is_closer(char) or is_raised_mark(char) or ends_quotation(line, at) {
      next = sites[at + 1]
      sites[at] = Site { ..next, follows_aside: next.follows_aside or aside_closers.has(at) }
    }
  }

  sites
}

fn is_raised_mark(char: Char) -> Bool { char is '⁰' | '¹' | '²' | '³' | '⁴'..='⁹' | '™' | '®' }

// Whether this is a sentence's last mark, inside its closing quote, as in ‘가자, 회관!’은.
fn ends_quotation(line: Line, at: Int) -> Bool {
  next = line.chars.get(at + 1) else return false
  line.chars[at] is '.' | '!' | '?' | '…' and is_closer(next)
}

// Returns the position of each aside's closing bracket, by that of its opening one.
fn find_asides(line: Line) -> Map<Int, Int> {
  var asides = Map<Int, Int>(), unclosed = List<Int>()
  for at, char in line.chars {
    if char is '(' | '（' | '[' {
      unclosed.push(at)
    } else if char is ')' | '）' | ']'
        and unclosed.pop() is some(opener)
        and is_attached(line, opener) {
      asides[opener] = at
    }
  }

  asides
}

fn is_attached(line: Line, at: Int) -> Bool {
  at > 0 and (line.in_word[at - 1] or is_closer(line.chars[at - 1]))
}
