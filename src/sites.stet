// Finds where a word's particle would stand: past closing quotes and brackets, and past any aside
// or footnote mark that's attached to the word, as in 회관(3층)은 or 회관[1]은.
import ./hangul
import ./line { Line, Span, is_closer }
import ./particles { Particles, Written }

pub data Site {
  start: Size,
  // After an aside, a particle may belong to the word before it or to the last word in it.
  follows_aside: Bool = false,
  // Whether the particle belongs to an unchanged word before parentheses, as in 본관(회관)은.
  is_another_words: Bool = false,
}

// `head` is the position of the last character of the word that the brackets follow, past any
// unspoken marks and earlier asides.
data Brackets { opener: Size, closer: Size, head: Size? }

// Returns the site for a word that ends at each position, up to and including the line's end.
// Working backward keeps this linear, however deeply brackets nest.
// `renamed` has to be in the order of the line.
pub fn of_line(line: Line, particles: Particles, renamed: [Span]) -> List<Site> {
  var asides = Map<Int, Int>()            // each aside's closer, by its opener
  var unchanged_heads = Map<Int, Char>()  // by the closer of the parentheses that follow them
  for pair in pair_brackets(line) {
    if is_attached(line, pair.opener) { asides[pair.opener] = pair.closer }
    if pair.are_round(line) and pair.head is some(head) and not covers(renamed, head) {
      unchanged_heads[pair.closer] = line.chars[head]
    }
  }

  aside_closers = Set.of(asides.values())
  var sites = List.filled_by(line.chars.size + 1, start => Site { start })
  for at in reverse 0..line.chars.size {
    if asides.get(at) is some(closer) and not particles.has_both_forms_at(line, at) {
      sites[at] = sites[closer]
    } else if is_unspoken(line, at) {
      next = sites[at + 1]
      suits_head = unchanged_heads.get(at) is some(last)
        and may_follow(last, particles.written_at(line, next.start))
      sites[at] = Site {
        start: next.start,
        follows_aside: next.follows_aside or aside_closers.has(at),
        is_another_words: next.is_another_words or suits_head,
      }
    }
  }

  sites
}

// Picks a name's site from those of its line. The name itself may close another word's parentheses,
// as a listed (주) does in 한빛(주)은.
pub fn of_name(name: Span, sites: [Site]) -> Site {
  site = sites[name.end]
  is_another_words = any at in name.start..name.end + 1 {
    sites[at].start == site.start and sites[at].is_another_words
  }

  Site { ..site, is_another_words }
}

fn covers(sorted_spans: [Span], at: Size) -> Bool {
  span = sorted_spans.get(sorted_spans.partition_point(each_span => each_span.end <= at))
    else return false
  span.start <= at
}

// Only a Hangul syllable can show that a particle isn't its word's.
fn may_follow(last: Char, attached: [Written]) -> Bool {
  ending = hangul.ending_of(last) else return true
  attached.any(written => written.agrees_with(ending))
}

fn is_unspoken(line: Line, at: Int) -> Bool {
  is_closer(line.chars[at]) or is_raised_mark(line.chars[at]) or ends_quotation(line, at)
}

fn is_raised_mark(char: Char) -> Bool { char is '⁰' | '¹' | '²' | '³' | '⁴'..='⁹' | '™' | '®' }

// Whether this is a sentence's last mark, inside its closing quote, as in ‘가자, 회관!’은.
fn ends_quotation(line: Line, at: Int) -> Bool {
  next = line.chars.get(at + 1) else return false
  line.chars[at] is '.' | '!' | '?' | '…' and is_closer(next)
}

fn pair_brackets(line: Line) -> List<Brackets> {
  var pairs = List<Brackets>(), unclosed = List<(Size, Size?)>(), word: Size? = none
  for at, char in line.chars {
    if line.in_word[at] {
      word = at
    } else if char is '(' | '（' | '[' {
      unclosed.push((at, word))
      word = none
    } else if char is ')' | '）' | ']' and unclosed.pop() is some((opener, head)) {
      pairs.push(Brackets { opener, closer: at, head })
      word = head else word  // Brackets that follow no word only quote the one in them.
    } else if not is_unspoken(line, at) {
      word = none
    }
  }

  pairs
}

fn Brackets.are_round(self, line: Line) -> Bool {
  line.chars[@opener] is '(' | '（' and line.chars[@closer] is ')' | '）'
}

fn is_attached(line: Line, at: Int) -> Bool {
  at > 0 and (line.in_word[at - 1] or is_closer(line.chars[at - 1]))
}
