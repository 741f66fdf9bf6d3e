// Finds the sound that a name ends in, from its Hangul or from a reading that the user supplied.
import ./escapes { without_escapes }
import ./hangul { Ending }
import ./line { spelling }
import ./punctuation { is_closer, is_opener }
import ./sheet

pub type Readings { endings: Map<List<Char>, Ending> }

pub fn Readings.new() -> Readings { Readings { endings: Map() } }

pub fn parse(text: Str) -> Readings {
  var readings = Readings()
  for row in sheet.rows(text, ["written", "reading"]) {
    chars = unescaped(row.cells[0])
    written = without_closers(chars)
    if written.is_empty() {
      fail row.mistake("there's nothing to read in the column \"written\"")
    }

    ending = last_syllable_ending(spelling(row.cells[1]))
      else fail row.mistake("a reading has to end in a Hangul syllable")
    if readings.endings.get(written) is some(earlier) and earlier != ending {
      fail row.mistake("\"{row.cells[0]}\" already has a reading that ends differently")
    }

    readings.endings[written] = ending
  }

  readings
}

// Returns none if the name's reading is unknown.
pub fn Readings.ending_of(self, name: Str) -> Ending? {
  @spoken_ending(without_closers(unescaped(name)))
}

// Whether the user has said how this name is read.
pub fn Readings.covers(self, name: Str) -> Bool {
  chars = unescaped(name)
  @supplied_ending(without_closers(chars)) is not none
}

fn Readings.spoken_ending(self, name: [Char]) -> Ending? {
  // The longest reading that applies decides.
  claim every start in 0..name.size {
    if @applies(name, start) and every longer in 0..start { not @applies(name, longer) } {
      result == @endings.get(name[start..])
    }
  }

  // Without one, only a Hangul syllable has an ending, so nothing is guessed.
  claim if every start in 0..name.size { not @applies(name, start) } {
    if name.last() is some(last) and last is '가'..='힣' {
      result == hangul.ending_of(last)
    } else {
      result is none
    }
  }

  @supplied_ending(name) else last_syllable_ending(name)
}

fn Readings.supplied_ending(self, name: [Char]) -> Ending? {
  for start in 0..name.size {
    if is_read_apart(name, start) and @endings.get(name[start..]) is some(ending) { return ending }
  }

  none
}

spec fn Readings.applies(self, name: [Char], start: Size) -> Bool {
  is_read_apart(name, start) and @endings.has(name[start..])
}

// Whether the rest of the name from `start` is read on its own. The 0 of 10 and the B of HUB
// aren't, so their readings say nothing about how the name ends.
fn is_read_apart(name: [Char], start: Size) -> Bool {
  require start < name.size
  claim if start > 0 and name[start - 1] is '0'..='9' | 'A'..='Z' | 'a'..='z' { not result }

  // Nor is the tail of a Hangul word, or of a code such as 2.0, 3-2 or 1,000.
  claim if start > 0 and name[start - 1] is '가'..='힣' {
    result == (name[start] is not '가'..='힣')
  }

  claim if start > 0 and name[start - 1] is '.' | '-' | ',' | '_' { not result }

  // A whole name is, and so is its last word.
  claim if start == 0 or name[start - 1] == ' ' { result }

  if start == 0 { return true }
  before = name[start - 1]
  if hangul.is_syllable(before) { return not hangul.is_syllable(name[start]) }
  before == ' ' or is_opener(before) or is_closer(before)
}

fn unescaped(text: Str) -> List<Char> { without_escapes(spelling(text)) }

fn without_closers(chars: [Char]) -> [Char] {
  last = chars.find_last_where(char => not is_closer(char)) else return []
  chars[..last + 1]
}

fn last_syllable_ending(chars: [Char]) -> Ending? { hangul.ending_of(try chars.last()) }
