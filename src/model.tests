// Builds a notice from phrases, once with the old names and once with the new, by grammar that's
// written out here. Revising the first has to give the second.
import random
import unicode
import ./document
import ./helpers { any_spacing_tables_of, is_note, names_of, noted_columns, places_of, tables_of }
import ./mentions { Tables }
import ./outcomes { Outcome }
import ./particles

type Sound = vowel | rieul | other_consonant

table Noun   | old_name: Str  | old_sound: Sound | new_name: Str | new_sound: Sound {
  hall       | "회관"         | :other_consonant | "센터"        | :vowel
  center     | "센터"         | :vowel           | "회관"        | :other_consonant
  annex      | "회관 별채"    | :vowel           | "타워1"       | :rieul
  old_annex  | "옛 회관 별채" | :vowel           | "타워3"       | :other_consonant
  village    | "한빛마을"     | :rieul           | "「누리동」"  | :other_consonant
  block      | "단지3"        | :other_consonant | "청년 HUB"    | :vowel
  office     | "사무국"       | :other_consonant | "사무실"      | :rieul
  union      | "조합"         | :other_consonant | "조합 사무소" | :vowel
  company    | "대림㈜"       | :vowel           | "새빛"        | :other_consonant
  unread_tag | "한울(주)"     | :rieul           | "다오리"      | :vowel
  read_tag   | "한솔(주)"     | :vowel           | "가온"        | :other_consonant
  wide_tag   | "쉼터（분관）" | :vowel           | "사랑방"      | :other_consonant
  festival   | "모이자!"      | :vowel           | "한마당"      | :other_consonant
}

table Suffix | vowel: Str | rieul: Str | other_consonant: Str {
  bare       | ""         | ""         | ""
  topic      | "는"       | "은"       | "은"
  subject    | "가"       | "이"       | "이"
  object     | "를"       | "을"       | "을"
  together   | "와의"     | "과의"     | "과의"
  toward     | "로"       | "로"       | "으로"
  away       | "로부터"   | "로부터"   | "으로부터"
  place      | "에서는"   | "에서는"   | "에서는"
  was        | "였다"     | "이었다"   | "이었다"
  called     | "라는"     | "이라는"   | "이라는"
  either     | "을(를)"   | "을(를)"   | "을(를)"
}

table Wrapping | opening: Str | closing: Str {
  plain        | ""           | ""
  quoted       | "“"          | "”"
  nested       | "[『"        | "』]"
  with_aside   | ""           | "(2층)"
}

// Words that contain a name, or look like a particle.
table Decoy | word: Str {
  prefixed  | "시민회관은"
  suffixed  | "센터장이"
  bank      | "회관은행"
  road      | "회관로"
  number    | "단지30을"
  this      | "이"
}

const protected_names: List<Text> = ["센터 앞뜰", "구립 센터 사무국 분실"]

// Listed and protected names that have shorter ones before their last word.
table LongName | words: Str {
  annex        | "회관 별채"
  old_annex    | "옛 회관 별채"
  new_union    | "조합 사무소"
  yard         | "센터 앞뜰"
  branch       | "구립 센터 사무국 분실"
}

// What makes a long name's last word run on. None of those names takes 으로.
table Tail   | letters: Str {
  unlisted   | "인"
  noun       | "장이"
  wrong_form | "으로"
  digit      | "2"
  latin      | "_B"
}

// What a long name's space may be written as.
table WrittenSpace | written: Str {
  several          | "   "
  other_kinds      | "\u{a0}\u{3000}"
  bold_before      | "** "
  bold_after       | " *"
  bold_both        | "***  **"
  wrapped          | "\n"
  indented         | " \r\n  "
  bold_wrapped     | "**\n**"
  quoted           | "\n> "
  quoted_twice     | "** \r\n >\u{a0}\u{200b}>**"
  invisible        | " \u{200b}\n\u{feff}\u{3164}"
}

// Which of a name's spaces are written that way. Each name has at least a first and a last.
type Spaces = first | last | each_one

// Words that aren't renamed, though some are listed or have a name in them.
table Head  | word: Str     | sound: Sound {
  office    | "본부"        | :vowel
  village   | "마을"        | :rieul
  building  | "시민회관"    | :other_consonant
  protected | "센터 앞뜰"   | :rieul
  run_on    | "회관 별채동" | :other_consonant
  code      | "B7"          | :rieul
  hanja     | "本部"        | :vowel
  share     | "30%"         | :vowel
  area      | "85 ㎡"       | :vowel
  weight    | "3㎏"         | :other_consonant
  company   | "동아㈜"      | :vowel
}

// What may stand between a word and its particle, on either side of parentheses.
table Mark    | written: Str {
  quote       | "’"
  emphasis    | "**"
  exclaimed   | "!”"
  trailing    | "……’"
  footnote    | "[1]"
  raised      | "¹"
  aside       | "(2층)"
  wide_aside  | "（지하）"
  struck      | "~~"
  tag         | "</b>"
  long_tag    | "</H1 >"
  daggers     | "†‡"
  reference   | "※"
  raised_pair | "⁽²⁾"
  shell       | "〔주〕"
  wide_square | "［1］"
}

type Marks = List<Mark> where it.size <= 3

table Parentheses | opening: Str | closing: Str {
  narrow          | "("          | ")"
  wide            | "（"         | "）"
  with_quotes     | "(이하 ‘"    | "’)"
  with_brackets   | "(["         | "])"
  nested          | "(별실("     | "))"
}

// A word with a name in parentheses, as in 사무소(회관)가. The particle is the word's.
data Glossed { head: Head, before: Marks, parentheses: Parentheses, noun: Noun, after: Marks }

table Gap    | between: Str {
  space      | " "
  dot        | "·"
  line_break | ".\r\n"
}

type Phrase =
  | noun(Noun, Wrapping, Marks, Suffix)
  | decoy(Decoy)
  | run_on(LongName, Tail)
  | split(LongName, Spaces, WrittenSpace, Suffix)
  | glossed(Glossed, Suffix)

fn Suffix.after(self, sound: Sound) -> Str {
  match sound {
    :vowel => @vowel
    :rieul => @rieul
    :other_consonant => @other_consonant
  }
}

fn marks_text(marks: Marks) -> Text { marks.map(mark => mark.written).join("") }

fn respaced(words: Str, spaces: Spaces, written: Str) -> Text {
  if spaces is :each_one { return words.replace(" ", written) }
  halves = if spaces is :first { words.cut(' ') } else { words.cut_last(' ') }
  (before, some(after)) = halves else panic("a long name has a space")
  "{before}{written}{after}"
}

fn phrase_text(phrase: Phrase, is_renamed: Bool) -> Text {
  match phrase {
    :decoy(decoy) => decoy.word
    :run_on(name, tail) => name.words + tail.letters
    :split(name, spaces, spacing, suffix) =>
      respaced(name.words, spaces, spacing.written) + suffix.vowel
    :noun(noun, wrapping, marks, suffix) => {
      name = if is_renamed { noun.new_name } else { noun.old_name }
      sound = if is_renamed { noun.new_sound } else { noun.old_sound }
      "{wrapping.opening}{name}{wrapping.closing}{marks_text(marks)}{suffix.after(sound)}"
    }
    :glossed(Glossed { head, before, parentheses, noun, after }, suffix) => {
      name = if is_renamed { noun.new_name } else { noun.old_name }
      aside = "{parentheses.opening}{name}{parentheses.closing}"
      "{head.word}{marks_text(before)}{aside}{marks_text(after)}{suffix.after(head.sound)}"
    }
  }
}

fn notice(phrases: [(Phrase, Gap)], is_renamed: Bool) -> Text {
  var text = ""
  for at, (phrase, gap) in phrases {
    if at > 0 and would_make_code(phrases[at - 1], phrase) { text.add(" ") }
    text.add(phrase_text(phrase, is_renamed) + gap.between)
  }

  text
}

// A dot alone doesn't part two digits, as in 단지3·30%.
fn would_make_code(before: (Phrase, Gap), after: Phrase) -> Bool {
  before.1 is :dot
    and phrase_text(before.0, is_renamed: false).char_list().last() is some('0'..='9')
    and phrase_text(after, is_renamed: false).char_list().first() is some('0'..='9')
}

fn notice_tables() -> Tables {
  rows = Noun.all.map(noun => "{noun.old_name},{noun.new_name}").join("\n")
  protections = protected_names.map(name => "{name},{name}").join("\n")
  tables_of([rows, protections])
}

fn revise(text: Str) -> document.Revision { document.revise(text, notice_tables()) }

test "a revised notice is the one that the new names would give" (phrases: List<(Phrase, Gap)>) {
  original = notice(phrases, is_renamed: false)
  expected = notice(phrases, is_renamed: true)
  expect revise(original).text == expected
  expect revise(unicode.nfd(original)).text.map(text => unicode.nfc(text)) == expected
}

fn expect_revised(phrase: Phrase, tables: Tables) {
  original = phrase_text(phrase, is_renamed: false)
  expect document.revise(original, tables).text == phrase_text(phrase, is_renamed: true)
}

test "every name's particle is found past any two marks" {
  tables = notice_tables()
  noun = each(Noun.all)
  for first in Mark.all {
    for second in Mark.all {
      for suffix in Suffix.all {
        expect_revised(:noun(noun, :plain, [first, second], suffix), tables)
      }
    }
  }
}

test "every unchanged word keeps its particle, with any mark on either side of the parentheses" {
  tables = notice_tables()
  head = each(Head.all)
  for first in Mark.all {
    for second in Mark.all {
      for noun in [Noun.hall, Noun.center] {
        glossed = Glossed { head, before: [first], parentheses: :narrow, noun, after: [second] }
        expect_revised(:glossed(glossed, :topic), tables)
      }
    }
  }
}

test "every long name that runs on gets a note" (phrases: List<(Phrase, Gap)>) {
  findings = revise(notice(phrases, is_renamed: false)).findings
  for index, (phrase, _) in phrases {
    :run_on(name, tail) = phrase else continue
    (line, column) = place_after(notice(phrases[..index], is_renamed: false))
    outcome = Outcome.inside_word(name.words, name.words + tail.letters)
    expect findings.has(document.Finding { line, column, outcome })
  }
}

test "every long name that's split gets a note, at its start" (phrases: List<(Phrase, Gap)>) {
  findings = revise(notice(phrases, is_renamed: false)).findings
  for index, (phrase, _) in phrases {
    if phrase is not :split(_, _, _, _) { continue }
    place = place_after(notice(phrases[..index], is_renamed: false))
    expect findings.any(found => (found.line, found.column) == place and is_note(found))
  }
}

fn place_after(text: Str) -> (Int, Int) {
  lines = text.replace("\u{200b}", "").replace("\u{feff}", "").split('\n').list()
  (lines.size, lines[lines.size - 1].char_count() + 1)
}

test "every long name stays, however it's split" {
  tables = notice_tables()
  name = each(LongName.all)
  for spaces in Spaces.all {
    for spacing in WrittenSpace.all {
      expect_revised(:split(name, spaces, spacing, :topic), tables)
    }
  }
}

// The tickets' words: spaces with at most one line break, which a quotation's marks may follow, and
// asterisks only at either end.
fn could_be_one_space(gap: Str) -> Bool {
  blank = gap.trim_chars("*").replace("\r\n", "\n")
  (before, after) = blank.replace(" ", "").cut('\n')
  not blank.is_empty() and before == "" and (after else "").trim_chars(">") == ""
}

test "of all the gaps between two words, just those that could be one space hold them back" {
  tables = tables_of(["한빛,누리", "회관,센터", "한빛 회관,누리홀"])
  pieces = ["", " ", "*", "\n", "\r", "-", "\t", ">"]
  start = "{each(pieces)}{each(pieces)}"
  for third in pieces {
    for fourth in pieces {
      for fifth in pieces {
        gap = "{start}{third}{fourth}{fifth}"
        if gap is "" | " " { continue }  // These make a longer word, and the name itself.
        revision = document.revise("한빛{gap}회관은", tables)
        is_split = could_be_one_space(gap)
        expect revision.text == if is_split { "한빛{gap}회관은" } else { "누리{gap}센터는" }
        expect noted_columns(revision) == if is_split { [1] } else { [] }
      }
    }
  }
}

// What a zone's number may be joined to, and whether the two then make one code.
table Neighbor | word: Str | takes_hyphen: Bool | takes_dot: Bool {
  digit        | "1"       | true               | true
  wide_digit   | "１"      | true               | true
  number       | "10"      | true               | true
  latin        | "B"       | true               | false
  first_label  | "가"      | true               | false
  last_label   | "힣"      | true               | false
  noun         | "본관"    | false              | false
  hanja        | "東"      | false              | false
  mixed        | "동1동"   | false              | false
}

test "a name is left, with a note, just where it's part of a code" {
  tables = tables_of(["2구역,나구역", "단지3,누리"])
  neighbor = each(Neighbor.all)
  for (signs, is_code) in [
    ("-－\u{2010}\u{2011}", neighbor.takes_hyphen),
    ("·ㆍ~～．,，\u{223c}\u{301c}\u{2024}\u{2027}\u{30fb}\u{2219}", neighbor.takes_dot),
    ("–/; ", false),
  ] {
    for sign in signs.chars {
      for (name, new_name, code) in [
        ("2구역", "나구역", "{neighbor.word}{sign}2구역"),
        ("단지3", "누리", "단지3{sign}{neighbor.word}"),
      ] {
        for text in [code, "새 ‘{code}’", "본부·{code}·본부"] {
          revision = document.revise(text, tables)
          expect revision.text == if is_code { text } else { text.replace(name, new_name) }
          expect revision.findings.any(found => found.outcome == :inside_word(name, code))
            == is_code
        }
      }
    }
  }
}

// What stands on each side of a name, and whether that makes an address of it.
table Setting | before: Str           | after: Str     | is_address: Bool {
  picture     | "img/"                | ".png"         | true
  file        | ""                    | ".HWP"         | true
  folder      | "../"                 | "/안내-1.a"    | true
  mail        | ""                    | "@example.org" | true
  page        | "http://intranet/"    | ""             | true
  query       | "example.org/찾기?q=" | "&쪽=2"        | true
  redirect    | ""                    | "=ftp://서버"  | true
  bare_path   | "docs/"               | "/안내"        | false
  sentences   | "끝."                 | ".다음"        | false
  numbered    | "1./"                 | "/v2.0"        | false
  one_slash   | "C:/"                 | "//:/"         | false
}

test "a name stays with its particle just where it's in an address, and its neighbors don't" {
  tables = notice_tables()
  setting = each(Setting.all)
  for bound in " \u{a0}\t\n\"'‘’「」<>\{},，*|`".chars {
    for noun in Noun.all {
      for suffix in [Suffix.bare, Suffix.topic] {
        phrase = Phrase.noun(noun, :plain, [], suffix)
        original = setting.before + phrase_text(phrase, is_renamed: false) + setting.after
        renamed = setting.before + phrase_text(phrase, is_renamed: true) + setting.after
        expected = if setting.is_address { original } else { renamed }
        expect document.revise("회관은{bound}{original}{bound}회관은", tables).text
          == "센터는{bound}{expected}{bound}센터는"
      }
    }
  }
}

// The ticket's words: up to the first space, there's a sign outside all the parentheses that open.
fn makes_address(sequel: Str) -> Bool {
  var rest = sequel.cut(' ').0.replace("（", "(").replace("）", ")")
  while rest.cut_last('(') is (before, some(inside)) {
    rest = "{before}_{inside.cut(')').1 else ""}"
  }

  rest.contains(".a") or rest.contains("://")
}

test "of all that may follow a name, just a sign outside later parentheses makes an address" {
  tables = tables_of(["회관,센터"])
  pieces = ["", "(", ")", "（", "）", ".a", "://", "/1", " "]
  start = "{each(pieces)}{each(pieces)}"
  for third in pieces {
    for fourth in pieces {
      for fifth in pieces {
        sequel = "{start}{third}{fourth}{fifth}"
        revision = document.revise("회관{sequel}", tables)
        is_address = makes_address(sequel)
        expect revision.text == if is_address { "회관{sequel}" } else { "센터{sequel}" }
        expect revision.findings.any(found => found.outcome == :in_address("회관")) == is_address
      }
    }
  }
}

test "past a mark that may be read aloud, a particle stays, and is noted if it has two forms" {
  tables = notice_tables()
  (mark, renamed_mark) = each(
    ("①", "①"),
    ("⑳", "⑳"),
    ("<br />", "<br />"),
    ("<3층, 동쪽>", "<3층, 동쪽>"),
    ("<<별관>>", "<<별관>>"),
    ("</3>", "</3>"),
    ("<회관>", "<센터>"),
    ("<‘센터’>", "<‘회관’>"),
  )
  for noun in Noun.all {
    for suffix in Suffix.all {
      particle = suffix.after(noun.old_sound)
      revision = document.revise("{noun.old_name}{mark}{particle}", tables)
      expect revision.text == "{noun.new_name}{renamed_mark}{particle}"
      column = "{noun.old_name}{mark}".char_count() + 1
      has_two_forms = suffix.vowel != suffix.other_consonant
      expect noted_columns(revision).has(column) == has_two_forms
    }
  }
}

// Every way to put single spaces between a name's other characters.
fn spacings_of(name: Str) -> List<Text> {
  letters = name.replace(" ", "").char_list()
  var texts: List<Text> = ["{letters[0]}"]
  for letter in letters[1..] {
    texts = texts.flat_map(text => ["{text}{letter}", "{text} {letter}"])
  }

  texts
}

// The words on each side of every space, by how many other characters come before it.
fn words_around_spaces(text: Str) -> Map<Int, (List<Char>, List<Char>)> {
  words = text.words().map(word => word.char_list())
  var around = Map<Int, (List<Char>, List<Char>)>()
  for at in 1..words.size {
    around[words[..at].sum(word => word.size)] = (words[at - 1], words[at])
  }

  around
}

fn syllables_in(chars: [Char]) -> Int { chars.count(char => char is '가'..='힣') }

// The ticket's words, for names whose only endings are 가, 에 and 에서.
fn variants_of(name: Str) -> List<Text> {
  listed = words_around_spaces(name)
  spacings_of(name).filter(text => {
    written = words_around_spaces(text)
    for at, (before, after) in listed {
      may_drop = syllables_in(before.last_items(1) + after.first_items(1)) > 0
        and Text.from_chars(after) is not "가" | "에" | "에서"
      if not written.has(at) and not may_drop { return false }
    }

    for at, (before, after) in written {
      may_add = syllables_in(before.last_items(2) + after.first_items(2)) == 4
      if not listed.has(at) and not may_add { return false }
    }

    true
  })
}

test "of all the spacings of a name, however it's listed, just its variants are renamed" {
  name = each(spacings_of(each("주민공동시설", "센터가B1동", "3층에서회관")))
  with_option = any_spacing_tables_of(["{name},누리"])
  without_option = tables_of(["{name},누리"])
  expected = variants_of(name)
  for text in spacings_of(name) {
    expect document.revise(text, with_option).text == if expected.has(text) { "누리" } else { text }
    findings = document.revise(text, without_option).findings
    expect findings.any(found => found.outcome == :variant(name))
      == (expected.has(text) and text != name)
  }
}

table Part  | letters: Str {
  residents | "주민"
  hall      | "회관"
  block     | "동"
  label     | "가"
  number    | "3"
}

data Compound { first: Part, rest: LaterParts }

// each with whether a space comes before it
type LaterParts = List<(Bool, Part)> where it.size <= 2

fn Compound.spelled(self) -> Text {
  var text: Text = @first.letters
  for (is_spaced, part) in @rest {
    text.add(if is_spaced { " {part.letters}" } else { part.letters })
  }

  text
}

type Fate = protected | ends_in_vowel | ends_in_consonant

fn Fate.new_name(self, old_name: Str) -> Text {
  match self {
    :protected => old_name
    :ends_in_vowel => "누리"
    :ends_in_consonant => "새 빛"
  }
}

// Gives each variant a row of its own, and returns the ambiguous ones apart.
fn spelled_out(rows: Map<Text, Text>) -> (Map<Text, Text>, List<Text>) {
  var fitting = Map<Text, List<Text>>()
  for name, _ in rows {
    for text in variants_of(name) { fitting.get_or_insert(text, []).push(name) }
  }

  var all_rows = copy rows, ambiguous = List<Text>()
  for text, names in fitting {
    if rows.has(text) { continue }
    new_names = Set.of(names.filter_map(name => rows.get(name))).keys()
    if names.all(name => rows.get(name) == name) {
      all_rows[text] = text
    } else if new_names is [new_name] {
      all_rows[text] = new_name
    } else {
      ambiguous.push(text)
    }
  }

  (all_rows, ambiguous)
}

fn csv_of(rows: Map<Text, Text>) -> Text { rows.map((from, to) => "{from},{to}").join("\n") }

// A name with a second fate is also listed with no spaces.
type Compounds = List<(Compound, Fate, Fate?)> where it.size <= 6

test "the option does what listing every variant would, and is suggested just where it renames one" (
  compounds: Compounds,
  seed: u64,
) {
  var rows = Map<Text, Text>()
  for (compound, fate, second_fate) in compounds {
    name = compound.spelled()
    unspaced = name.replace(" ", "")
    rows[name] = fate.new_name(name)
    if second_fate is some(other) { rows[unspaced] = other.new_name(unspaced) }
  }

  (all_rows, ambiguous) = spelled_out(rows)
  with_option = any_spacing_tables_of([csv_of(rows)])
  without_option = tables_of([csv_of(rows)])
  with_all_rows = tables_of([csv_of(all_rows)])
  gaps = ["", "", "", "", " ", " ", " ", "\n", "\n> ", "** ", "은 ", "’는 ", ".kr "]
  var rng = random.new(seed)
  for (first, _, _) in compounds {
    for (second, _, _) in compounds {
      parts = [first, second].flat_map(name => [name.first] + name.rest.map(later => later.1))
      var text = ""
      for part in parts { text.add(part.letters + gaps[rng.below(gaps.size)]) }
      revision = document.revise(text, with_option)
      renamed = revision.findings.filter(found => {
        found.outcome is :renamed(name, _) and not rows.has(name.from)
      })

      suggested =
        document.revise(text, without_option).findings.filter(found => found.outcome is :variant(_))
      expect places_of(suggested) == places_of(renamed)

      // No row can say that a text is ambiguous.
      unsplit = text.replace("\n> ", " ").replace("\n", " ").replace("**", "")
      if ambiguous.any(variant => unsplit.contains(variant)) {
        expect not renamed.any(
          found => found.outcome is :renamed(name, _) and ambiguous.has(name.from)
        )
      } else {
        expected = document.revise(text, with_all_rows)
        expect revision.text == expected.text
        expect places_of(revision.findings)
          == places_of(expected.findings.filter(found => found.outcome is not :variant(_)))
      }
    }
  }
}

// Every run of a text's words but the whole.
fn shorter_phrases(text: Str) -> List<Text> {
  words = text.words().list()
  var phrases = List<Text>()
  for start in 0..words.size {
    for end in start + 1..=words.size { phrases.push(words[start..end].join(" ")) }
  }

  phrases.filter(phrase => phrase != text)
}

test "without the option, just a name's variants stay whole where they're cited or split" {
  name = each(spacings_of(each("주민공동시설", "센터가B동")))
  endings = particles.parse("after_consonant,after_vowel,exceptions,followed_by\n이,가,,")
  variants = variants_of(name)
  for text in spacings_of(name).filter(spacing => spacing != name) {
    for shorter in shorter_phrases(text) {
      tables = Tables(names_of(["{name},누리", "{shorter},새빛"]), endings)
      for form in ["옛 ", "(구 「"] {
        findings = document.revise("{form}{text}", tables).findings
        noted = if text.starts_with(shorter) { shorter } else { name }
        if noted == shorter or variants.has(text) {
          column = form.char_count() + 1
          expect findings == [document.Finding { line: 1, column, outcome: :cited(noted) }]
        } else {
          expect findings is [only] and not is_note(only)
        }
      }

      // The shorter name's own spaces stay plain, so that it could be renamed.
      for spacing in WrittenSpace.all {
        split = text.replace(shorter, "@").replace(" ", spacing.written).replace("@", shorter)
        findings = document.revise(split, tables).findings
        if variants.has(text) {
          expect findings == [document.Finding { line: 1, column: 1, outcome: :split(name) }]
        } else {
          expect findings is [only] and not is_note(only)
        }
      }
    }
  }
}
