// Builds a notice from phrases, once with the old names and once with the new, by grammar that's
// written out here. Revising the first has to give the second.
import unicode
import ../document
import ../helpers { is_note, noted_columns, tables_of }
import ../mentions { Tables }
import ../outcomes { Outcome }

type Sound = vowel | rieul | other_consonant

pub table Noun | old_name: Str  | old_sound: Sound | new_name: Str | new_sound: Sound {
  hall         | "회관"         | :other_consonant | "센터"        | :vowel
  center       | "센터"         | :vowel           | "회관"        | :other_consonant
  annex        | "회관 별채"    | :vowel           | "타워1"       | :rieul
  old_annex    | "옛 회관 별채" | :vowel           | "타워3"       | :other_consonant
  village      | "한빛마을"     | :rieul           | "「누리동」"  | :other_consonant
  block        | "단지3"        | :other_consonant | "청년 HUB"    | :vowel
  office       | "사무국"       | :other_consonant | "사무실"      | :rieul
  union        | "조합"         | :other_consonant | "조합 사무소" | :vowel
  company      | "대림㈜"       | :vowel           | "새빛"        | :other_consonant
  unread_tag   | "한울(주)"     | :rieul           | "다오리"      | :vowel
  read_tag     | "한솔(주)"     | :vowel           | "가온"        | :other_consonant
  wide_tag     | "쉼터（분관）" | :vowel           | "사랑방"      | :other_consonant
  festival     | "모이자!"      | :vowel           | "한마당"      | :other_consonant
}

pub table Suffix | vowel: Str | rieul: Str | other_consonant: Str {
  bare           | ""         | ""         | ""
  topic          | "는"       | "은"       | "은"
  subject        | "가"       | "이"       | "이"
  object         | "를"       | "을"       | "을"
  together       | "와의"     | "과의"     | "과의"
  toward         | "로"       | "로"       | "으로"
  away           | "로부터"   | "로부터"   | "으로부터"
  place          | "에서는"   | "에서는"   | "에서는"
  was            | "였다"     | "이었다"   | "이었다"
  called         | "라는"     | "이라는"   | "이라는"
  either         | "을(를)"   | "을(를)"   | "을(를)"
}

pub table Wrapping | opening: Str | closing: Str {
  plain            | ""           | ""
  quoted           | "“"          | "”"
  nested           | "[『"        | "』]"
  with_aside       | ""           | "(2층)"
}

// Words that contain a name, or look like a particle.
table Decoy | word: Str {
  prefixed  | "시민회관은"
  suffixed  | "센터장이"
  bank      | "회관은행"
  road      | "회관로"
  number    | "단지30을"
  this      | "이"
}

const protected_names: List<Text> = ["센터 앞뜰", "구립 센터 사무국 분실"]

// Listed and protected names that have shorter ones before their last word.
table LongName | words: Str {
  annex        | "회관 별채"
  old_annex    | "옛 회관 별채"
  new_union    | "조합 사무소"
  yard         | "센터 앞뜰"
  branch       | "구립 센터 사무국 분실"
}

// What makes a long name's last word run on. None of those names takes 으로.
table Tail   | letters: Str {
  unlisted   | "인"
  noun       | "장이"
  wrong_form | "으로"
  digit      | "2"
  latin      | "_B"
}

// What a long name's space may be written as.
pub table WrittenSpace | written: Str {
  several              | "   "
  other_kinds          | "\u{a0}\u{3000}"
  bold_before          | "** "
  bold_after           | " *"
  bold_both            | "***  **"
  wrapped              | "\n"
  indented             | " \r\n  "
  bold_wrapped         | "**\n**"
  quoted               | "\n> "
  quoted_twice         | "** \r\n >\u{a0}\u{200b}>**"
  invisible            | " \u{200b}\n\u{feff}\u{3164}"
}

// Which of a name's spaces are written that way. Each name has at least a first and a last.
type Spaces = first | last | each_one

// Words that aren't renamed, though some are listed or have a name in them.
table Head  | word: Str     | sound: Sound {
  office    | "본부"        | :vowel
  village   | "마을"        | :rieul
  building  | "시민회관"    | :other_consonant
  protected | "센터 앞뜰"   | :rieul
  run_on    | "회관 별채동" | :other_consonant
  code      | "B7"          | :rieul
  hanja     | "本部"        | :vowel
  share     | "30%"         | :vowel
  area      | "85 ㎡"       | :vowel
  weight    | "3㎏"         | :other_consonant
  company   | "동아㈜"      | :vowel
}

// What may stand between a word and its particle, on either side of parentheses.
table Mark    | written: Str {
  quote       | "’"
  emphasis    | "**"
  exclaimed   | "!”"
  trailing    | "……’"
  footnote    | "[1]"
  raised      | "¹"
  aside       | "(2층)"
  wide_aside  | "（지하）"
  struck      | "~~"
  tag         | "</b>"
  long_tag    | "</H1 >"
  daggers     | "†‡"
  reference   | "※"
  raised_pair | "⁽²⁾"
  shell       | "〔주〕"
  wide_square | "［1］"
}

type Marks = List<Mark> where it.size <= 3

table Parentheses | opening: Str | closing: Str {
  narrow          | "("          | ")"
  wide            | "（"         | "）"
  with_quotes     | "(이하 ‘"    | "’)"
  with_brackets   | "(["         | "])"
  nested          | "(별실("     | "))"
}

// A word with a name in parentheses, as in 사무소(회관)가. The particle is the word's.
data Glossed { head: Head, before: Marks, parentheses: Parentheses, noun: Noun, after: Marks }

table Gap    | between: Str {
  space      | " "
  dot        | "·"
  line_break | ".\r\n"
}

pub type Phrase =
  | noun(Noun, Wrapping, Marks, Suffix)
  | decoy(Decoy)
  | run_on(LongName, Tail)
  | split(LongName, Spaces, WrittenSpace, Suffix)
  | glossed(Glossed, Suffix)

fn Suffix.after(self, sound: Sound) -> Str {
  match sound {
    :vowel => @vowel
    :rieul => @rieul
    :other_consonant => @other_consonant
  }
}

fn marks_text(marks: Marks) -> Text { marks.map(mark => mark.written).join("") }

fn respaced(words: Str, spaces: Spaces, written: Str) -> Text {
  if spaces is :each_one { return words.replace(" ", written) }
  halves = if spaces is :first { words.cut(' ') } else { words.cut_last(' ') }
  (before, some(after)) = halves else panic("a long name has a space")
  "{before}{written}{after}"
}

pub fn phrase_text(phrase: Phrase, is_renamed: Bool) -> Text {
  match phrase {
    :decoy(decoy) => decoy.word
    :run_on(name, tail) => name.words + tail.letters
    :split(name, spaces, spacing, suffix) =>
      respaced(name.words, spaces, spacing.written) + suffix.vowel
    :noun(noun, wrapping, marks, suffix) => {
      name = if is_renamed { noun.new_name } else { noun.old_name }
      sound = if is_renamed { noun.new_sound } else { noun.old_sound }
      "{wrapping.opening}{name}{wrapping.closing}{marks_text(marks)}{suffix.after(sound)}"
    }
    :glossed(Glossed { head, before, parentheses, noun, after }, suffix) => {
      name = if is_renamed { noun.new_name } else { noun.old_name }
      aside = "{parentheses.opening}{name}{parentheses.closing}"
      "{head.word}{marks_text(before)}{aside}{marks_text(after)}{suffix.after(head.sound)}"
    }
  }
}

fn notice(phrases: [(Phrase, Gap)], is_renamed: Bool) -> Text {
  var text = ""
  for at, (phrase, gap) in phrases {
    if at > 0 and would_make_code(phrases[at - 1], phrase) { text.add(" ") }
    text.add(phrase_text(phrase, is_renamed) + gap.between)
  }

  text
}

// A dot alone doesn't part two digits, as in 단지3·30%.
fn would_make_code(before: (Phrase, Gap), after: Phrase) -> Bool {
  before.1 is :dot
    and phrase_text(before.0, is_renamed: false).char_list().last() is some('0'..='9')
    and phrase_text(after, is_renamed: false).char_list().first() is some('0'..='9')
}

pub fn notice_tables() -> Tables {
  rows = Noun.all.map(noun => "{noun.old_name},{noun.new_name}").join("\n")
  protections = protected_names.map(name => "{name},{name}").join("\n")
  tables_of([rows, protections])
}

fn revise(text: Str) -> document.Revision { document.revise(text, notice_tables()) }

test "a revised notice is the one that the new names would give" (phrases: List<(Phrase, Gap)>) {
  original = notice(phrases, is_renamed: false)
  expected = notice(phrases, is_renamed: true)
  expect revise(original).text == expected
  expect revise(unicode.nfd(original)).text.map(text => unicode.nfc(text)) == expected
}

fn expect_revised(phrase: Phrase, tables: Tables) {
  original = phrase_text(phrase, is_renamed: false)
  expect document.revise(original, tables).text == phrase_text(phrase, is_renamed: true)
}

test "every name's particle is found past any two marks" {
  tables = notice_tables()
  noun = each(Noun.all)
  for first in Mark.all {
    for second in Mark.all {
      for suffix in Suffix.all {
        expect_revised(:noun(noun, :plain, [first, second], suffix), tables)
      }
    }
  }
}

test "every unchanged word keeps its particle, with any mark on either side of the parentheses" {
  tables = notice_tables()
  head = each(Head.all)
  for first in Mark.all {
    for second in Mark.all {
      for noun in [Noun.hall, Noun.center] {
        glossed = Glossed { head, before: [first], parentheses: :narrow, noun, after: [second] }
        expect_revised(:glossed(glossed, :topic), tables)
      }
    }
  }
}

test "every long name that runs on gets a note" (phrases: List<(Phrase, Gap)>) {
  findings = revise(notice(phrases, is_renamed: false)).findings
  for index, (phrase, _) in phrases {
    :run_on(name, tail) = phrase else continue
    (line, column) = place_after(notice(phrases[..index], is_renamed: false))
    outcome = Outcome.inside_word(name.words, name.words + tail.letters)
    expect findings.has(document.Finding { line, column, outcome })
  }
}

test "every long name that's split gets a note, at its start" (phrases: List<(Phrase, Gap)>) {
  findings = revise(notice(phrases, is_renamed: false)).findings
  for index, (phrase, _) in phrases {
    if phrase is not :split(_, _, _, _) { continue }
    place = place_after(notice(phrases[..index], is_renamed: false))
    expect findings.any(found => (found.line, found.column) == place and is_note(found))
  }
}

fn place_after(text: Str) -> (Int, Int) {
  lines = text.replace("\u{200b}", "").replace("\u{feff}", "").split('\n').list()
  (lines.size, lines[lines.size - 1].char_count() + 1)
}

test "every long name stays, however it's split" {
  tables = notice_tables()
  name = each(LongName.all)
  for spaces in Spaces.all {
    for spacing in WrittenSpace.all {
      expect_revised(:split(name, spaces, spacing, :topic), tables)
    }
  }
}

test "past a mark that may be read aloud, a particle stays, and is noted if it has two forms" {
  tables = notice_tables()
  (mark, renamed_mark) = each(
    ("①", "①"),
    ("⑳", "⑳"),
    ("<br />", "<br />"),
    ("<3층, 동쪽>", "<3층, 동쪽>"),
    ("<<별관>>", "<<별관>>"),
    ("</3>", "</3>"),
    ("<회관>", "<센터>"),
    ("<‘센터’>", "<‘회관’>"),
  )
  for noun in Noun.all {
    for suffix in Suffix.all {
      particle = suffix.after(noun.old_sound)
      revision = document.revise("{noun.old_name}{mark}{particle}", tables)
      expect revision.text == "{noun.new_name}{renamed_mark}{particle}"
      column = "{noun.old_name}{mark}".char_count() + 1
      has_two_forms = suffix.vowel != suffix.other_consonant
      expect noted_columns(revision).has(column) == has_two_forms
    }
  }
}
