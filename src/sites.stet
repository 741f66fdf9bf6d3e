// Finds where a word's particle would stand: past closing quotes and brackets, and past any aside
// or footnote mark that's attached to the word, as in 회관(3층)은 or 회관[1]은.
import ./escapes { back_to_escape, is_escape }
import ./hangul
import ./line { Line, Span }
import ./overlaps { are_sorted_names }
import ./particles { Particles, Written }
import ./punctuation { is_closer }
import ./site_terms {
  closes, could_pair, is_in_text, is_mark, is_silent, is_word_before, only_marks, open_count, opens,
  stops_before_closer,
}
import ./tags

pub data Site {
  start: Size,
  // After an aside, a particle may belong to the word before it or to the last word in it.
  follows_aside: Bool = false,
  // Whether the particle belongs to an unchanged word before parentheses, as in 본관(회관)은.
  is_another_words: Bool = false,
}

// `head` is the position of the last character of the word that the brackets follow, past any
// unspoken marks and earlier asides.
pub data Brackets { opener: Size, closer: Size, head: Size? }

// Returns the site for a word that ends at each position, up to and including the line's end.
// Working backward keeps this linear, however deeply brackets nest.
// `names` has those that are cited, as well as those that are renamed.
pub fn of_line(line: Line, particles: Particles, names: [Span], renamed: [Span]) -> List<Site> {
  proved require are_sorted_names(names) and are_sorted_names(renamed)
  claim result.size == line.chars.size + 1

  // A site is never past a word or a space, unless there are brackets on both sides of it.
  claim every at, site in result { is_silent(line, at, site.start) }

  // What follows a word, or its closing quotes, is that word's own.
  claim every at, site in result {
    every start in at..line.chars.size {
      if only_marks(line, at, start) and is_in_text(line.chars, start) { site == Site { start } }
    }
  }

  // A particle that an unchanged word has after parentheses is marked as another's, from wherever
  // it's reached.
  claim every pair: Brackets {
    every start in 0..line.chars.size {
      if is_heads_particle(line, particles, pair, start) and not is_head_in(renamed, pair) {
        is_marked(result, pair.closer, start)
      }
    }
  }

  var asides = Map<Int, Int>()            // each aside's closer, by its opener
  var unchanged_heads = Map<Int, Char>()  // by the closer of the parentheses that follow them
  unspoken = unspoken_marks(line.chars)
  pairs = pair_brackets(line, unspoken, renamed)
  for done, pair in pairs {
    invariant every opener, closer in asides { could_pair(line.chars, opener, closer) }
    invariant every closer, _ in unchanged_heads {
      line.chars.get(closer) is some(char) and closes(char)
    }

    invariant every seen in pairs[..done] {
      if seen.are_round(line) and seen.head is some(head) and not is_head_in(renamed, seen) {
        unchanged_heads.get(seen.closer) == line.chars[head]
      }
    }

    if is_attached(line, unspoken, names, pair.opener) { asides[pair.opener] = pair.closer }
    if pair.are_round(line) and pair.head is some(head) and not covers(renamed, head) {
      unchanged_heads[pair.closer] = line.chars[head]
    }
  }

  aside_closers = Set.of(asides.values())
  prove every closer in aside_closers { line.chars.get(closer) is some(char) and closes(char) }
  var sites = List.filled_by(line.chars.size + 1, start => Site { start })
  for at in reverse 0..line.chars.size {
    invariant sites.size == line.chars.size + 1
    invariant every earlier in 0..at { sites[earlier] == Site { start: earlier } }
    invariant every done in at..sites.size {
      is_silent(line, done, sites[done].start)
        and (if is_mark(line.chars, done) { sites[done].start > done })
    }

    invariant every done in at..sites.size {
      every start in done..line.chars.size {
        if only_marks(line, done, start) and is_in_text(line.chars, start) {
          sites[done] == Site { start }
        }
      }
    }

    invariant every closer, last in unchanged_heads {
      every start in 0..line.chars.size {
        if closer >= at
            and only_marks(line, closer + 1, start)
            and is_in_text(line.chars, start)
            and could_take(last, particles.written_at(line, start)) {
          is_marked(sites, closer, start)
        }
      }
    }

    if asides.get(at) is some(closer) and not particles.has_both_forms_at(line, at) {
      sites[at] = sites[closer]
    } else if unspoken[at] {
      next = sites[at + 1]
      suits_head = unchanged_heads.get(at) is some(last)
        and may_follow(last, particles.written_at(line, next.start))
      sites[at] = Site {
        start: next.start,
        follows_aside: next.follows_aside or aside_closers.has(at),
        is_another_words: next.is_another_words or suits_head,
      }
    }
  }

  sites
}

// Picks a name's site from those of its line. The name itself may close another word's parentheses,
// as a listed (주) does in 한빛(주)은.
pub fn of_name(name: Span, sites: [Site]) -> Site {
  site = sites[name.end]
  is_another_words = any at in name.start..name.end + 1 {
    sites[at].start == site.start and sites[at].is_another_words
  }

  Site { ..site, is_another_words }
}

fn covers(sorted_spans: [Span], at: Size) -> Bool {
  proved require are_sorted_names(sorted_spans)
  claim result == overlaps.is_in_any(sorted_spans, at)

  span = sorted_spans.get(sorted_spans.partition_point(each_span => each_span.end <= at))
    else return false
  span.start <= at
}

// Only a Hangul syllable can show that a particle isn't its word's.
fn may_follow(last: Char, attached: [Written]) -> Bool {
  ending = hangul.ending_of(last) else return true
  attached.any(written => written.agrees_with(ending))
}

// A word may end in a sign that's read aloud, as 30%, 85㎡ and 대림㈜ do.
fn is_spoken(line: Line, at: Int) -> Bool {
  line.in_word[at] or line.chars[at] is '%' | '％' | '‰' | '°' | '℃' | '℉' | '㎀'..='㏟' | '㈜'
}

// Whether each character is one that a particle looks past.
fn unspoken_marks(chars: [Char]) -> List<Bool> {
  claim are_marks_of(chars, result)

  var unspoken = tags.closing_tag_marks(chars)
  var closes_quotation = false  // at a closing quote, or the stops just inside it: ‘가자, 회관!’은
  for at in reverse 0..chars.size {
    invariant every done in at..chars.size { unspoken[done] == is_mark(chars, done) }
    invariant closes_quotation
      == (at < chars.size and (is_closer(chars[at]) or stops_before_closer(chars, at)))

    escapes = is_escape(chars, at)
    closes_quotation =
      is_closer(chars[at]) or (closes_quotation and (is_stop(chars[at]) or escapes))
    if closes_quotation or escapes or is_footnote_mark(chars[at]) or is_strikethrough(chars, at) {
      unspoken[at] = true
    }
  }

  unspoken
}

fn is_footnote_mark(char: Char) -> Bool {
  char is '⁰' | '¹' | '²' | '³' | '⁴'..='⁹' | '⁽' | '⁾' | '†' | '‡' | '※' | '™' | '®'
}

// One tilde alone is a range, as in 회관~본관.
fn is_strikethrough(chars: [Char], at: Size) -> Bool {
  chars[at] == '~' and (chars.get(at - 1) == '~' or chars.get(at + 1) == '~')
}

fn is_stop(char: Char) -> Bool { char is '.' | '!' | '?' | '…' | '．' | '。' | '！' | '？' }

fn pair_brackets(line: Line, unspoken: [Bool], renamed: [Span]) -> List<Brackets> {
  proved require are_marks_of(line.chars, unspoken) and are_sorted_names(renamed)
  claim every pair in result {
    could_pair(line.chars, pair.opener, pair.closer) and (pair.head else 0) <= pair.opener
  }

  claim every a in result {
    every b in result { a == b or a.closer != b.closer }
  }

  // However deeply they nest, brackets are found with the word that they follow.
  claim every pair: Brackets {
    if follows_head(line, pair) { result.has(pair) }
  }

  var pairs = List<Brackets>(), unclosed = List<(Size, Size?)>(), word: Size? = none
  for at, char in line.chars {
    invariant every pair in pairs {
      could_pair(line.chars, pair.opener, pair.closer)
        and (pair.head else 0) <= pair.opener
        and pair.closer < at
    }

    invariant (word else 0) <= at
    invariant every (opener, head) in unclosed {
      (head else 0) <= opener < at and opens(line.chars[opener])
    }

    invariant every head in 0..at {
      if is_word_before(line, head, at) { word == head }
    }

    invariant every opener in 0..at {
      depth = open_count(line.chars, opener, at)
      if depth > 0 {
        depth <= unclosed.size and unclosed[unclosed.size - depth].0 == opener
      }
    }

    invariant every (opener, found) in unclosed {
      every head in 0..opener {
        if is_word_before(line, head, opener) { found == head }
      }
    }

    invariant every pair: Brackets {
      if pair.closer < at and follows_head(line, pair) { pairs.has(pair) }
    }

    if is_spoken(line, at) and not unspoken[at] {
      word = at
    } else if char is '(' | '（' | '[' | '［' | '〔' {
      unclosed.push((at, word))
      word = none
    } else if char is ')' | '）' | ']' | '］' | '〕' and unclosed.pop() is some((opener, head)) {
      pairs.push(Brackets { opener, closer: at, head })
      word = head else word  // Brackets that follow no word only quote the one in them.
    } else if not unspoken[at] {
      if char == '\n' { unclosed.clear() }
      word = if covers(renamed, at) { at } else { none }  // A name may end in any sign.
    }
  }

  pairs
}

fn Brackets.are_round(self, line: Line) -> Bool {
  line.chars[@opener] is '(' | '（' and line.chars[@closer] is ')' | '）'
}

// Whether this follows a word, a mark that a particle looks past, or one of these names.
fn is_attached(line: Line, unspoken: [Bool], names: [Span], at: Size) -> Bool {
  proved require are_sorted_names(names)

  before = back_to_escape(line.chars, at) - 1
  before >= 0 and (is_spoken(line, before) or unspoken[before] or covers(names, before))
}

spec fn are_marks_of(chars: [Char], unspoken: [Bool]) -> Bool {
  unspoken.size == chars.size and every at in 0..chars.size { unspoken[at] == is_mark(chars, at) }
}

// Whether these brackets match, and follow the word that ends at their head.
spec fn follows_head(line: Line, pair: Brackets) -> Bool {
  could_pair(line.chars, pair.opener, pair.closer)
    and open_count(line.chars, pair.opener, pair.closer) == 1
    and pair.head is some(head)
    and is_word_before(line, head, pair.opener)
}

// Whether a particle at `start` follows round parentheses, and could belong to the word before
// them.
pub spec fn is_heads_particle(
  line: Line,
  particles: Particles,
  pair: Brackets,
  start: Size,
) -> Bool {
  follows_head(line, pair)
    and line.chars[pair.opener] is '(' | '（'
    and line.chars[pair.closer] is ')' | '）'
    and only_marks(line, pair.closer + 1, start)
    and is_in_text(line.chars, start)
    and pair.head is some(head)
    and could_take(line.chars[head], particles.written_at(line, start))
}

spec fn could_take(last: Char, attached: [Written]) -> Bool {
  if hangul.ending_of(last) is some(ending) {
    any written in attached { written.form == written.particle.form_after(ending) }
  } else {
    true
  }
}

pub spec fn is_head_in(spans: [Span], pair: Brackets) -> Bool {
  pair.head is some(head) and overlaps.is_in_any(spans, head)
}

// Whether `closer` leads to `start`, and all that lead there through it are marked as another's.
pub spec fn is_marked(sites: [Site], closer: Int, start: Int) -> Bool {
  0 <= closer < sites.size and sites[closer].start == start and every at in 0..closer + 1 {
    if sites[at].start == start { sites[at].is_another_words }
  }
}
