// Lists a name's variants by trying all its spacings, to check what's done with each.
import random
import ../document
import ../helpers { any_spacing_tables_of, is_note, names_of, places_of, tables_of }
import ../mentions { Tables }
import ../particles
import ./notices { WrittenSpace }

// Every way to put single spaces between a name's other characters.
fn spacings_of(name: Str) -> List<Text> {
  letters = name.replace(" ", "").char_list()
  var texts: List<Text> = ["{letters[0]}"]
  for letter in letters[1..] {
    texts = texts.flat_map(text => ["{text}{letter}", "{text} {letter}"])
  }

  texts
}

// The words on each side of every space, by how many other characters come before it.
fn words_around_spaces(text: Str) -> Map<Int, (List<Char>, List<Char>)> {
  words = text.words().map(word => word.char_list())
  var around = Map<Int, (List<Char>, List<Char>)>()
  for at in 1..words.size {
    around[words[..at].sum(word => word.size)] = (words[at - 1], words[at])
  }

  around
}

fn syllables_in(chars: [Char]) -> Int { chars.count(char => char is '가'..='힣') }

// A space may be dropped beside a syllable, unless the next word is an ending, and added with two
// syllables on each side. This is for names whose only endings are 가, 에 and 에서.
fn variants_of(name: Str) -> List<Text> {
  listed = words_around_spaces(name)
  spacings_of(name).filter(text => {
    written = words_around_spaces(text)
    for at, (before, after) in listed {
      may_drop = syllables_in(before.last_items(1) + after.first_items(1)) > 0
        and Text.from_chars(after) is not "가" | "에" | "에서"
      if not written.has(at) and not may_drop { return false }
    }

    for at, (before, after) in written {
      may_add = syllables_in(before.last_items(2) + after.first_items(2)) == 4
      if not listed.has(at) and not may_add { return false }
    }

    true
  })
}

test "of all the spacings of a name, however it's listed, just its variants are renamed" {
  name = each(spacings_of(each("주민공동시설", "센터가B1동", "3층에서회관")))
  with_option = any_spacing_tables_of(["{name},누리"])
  without_option = tables_of(["{name},누리"])
  expected = variants_of(name)
  for text in spacings_of(name) {
    expect document.revise(text, with_option).text == if expected.has(text) { "누리" } else { text }
    findings = document.revise(text, without_option).findings
    expect findings.any(found => found.outcome == :variant(name))
      == (expected.has(text) and text != name)
  }
}

table Part  | letters: Str {
  residents | "주민"
  hall      | "회관"
  block     | "동"
  label     | "가"
  number    | "3"
}

data Compound { first: Part, rest: LaterParts }

// Each part comes with whether a space stands before it.
type LaterParts = List<(Bool, Part)> where it.size <= 2

fn Compound.spelled(self) -> Text {
  var text: Text = @first.letters
  for (is_spaced, part) in @rest {
    text.add(if is_spaced { " {part.letters}" } else { part.letters })
  }

  text
}

// What a row renames its name to.
type Target = protected | ends_in_vowel | ends_in_consonant

fn Target.new_name(self, old_name: Str) -> Text {
  match self {
    :protected => old_name
    :ends_in_vowel => "누리"
    :ends_in_consonant => "새 빛"
  }
}

// Gives each variant a row of its own, and returns the ambiguous ones apart.
fn spelled_out(rows: Map<Text, Text>) -> (Map<Text, Text>, List<Text>) {
  var fitting = Map<Text, List<Text>>()
  for name, _ in rows {
    for text in variants_of(name) { fitting.get_or_insert(text, []).push(name) }
  }

  var all_rows = copy rows, ambiguous = List<Text>()
  for text, names in fitting {
    if rows.has(text) { continue }
    new_names = Set.of(names.filter_map(name => rows.get(name))).keys()
    if names.all(name => rows.get(name) == name) {
      all_rows[text] = text
    } else if new_names is [new_name] {
      all_rows[text] = new_name
    } else {
      ambiguous.push(text)
    }
  }

  (all_rows, ambiguous)
}

fn csv_of(rows: Map<Text, Text>) -> Text { rows.map((from, to) => "{from},{to}").join("\n") }

// A name with a second target is also listed with no spaces.
type Compounds = List<(Compound, Target, Target?)> where it.size <= 6

test "the option does what listing every variant would, and is suggested just where it renames one" (
  compounds: Compounds,
  seed: u64,
) {
  var rows = Map<Text, Text>()
  for (compound, target, second_target) in compounds {
    name = compound.spelled()
    unspaced = name.replace(" ", "")
    rows[name] = target.new_name(name)
    if second_target is some(other) { rows[unspaced] = other.new_name(unspaced) }
  }

  (all_rows, ambiguous) = spelled_out(rows)
  with_option = any_spacing_tables_of([csv_of(rows)])
  without_option = tables_of([csv_of(rows)])
  with_all_rows = tables_of([csv_of(all_rows)])
  gaps = ["", "", "", "", " ", " ", " ", "\n", "\n> ", "** ", "은 ", "’는 ", ".kr "]
  var rng = random.new(seed)
  for (first, _, _) in compounds {
    for (second, _, _) in compounds {
      parts = [first, second].flat_map(name => [name.first] + name.rest.map(later => later.1))
      var text = ""
      for part in parts { text.add(part.letters + gaps[rng.below(gaps.size)]) }
      revision = document.revise(text, with_option)
      renamed = revision.findings.filter(found => {
        found.outcome is :renamed(name, _) and not rows.has(name.from)
      })

      suggested =
        document.revise(text, without_option).findings.filter(found => found.outcome is :variant(_))
      expect places_of(suggested) == places_of(renamed)

      // No row can say that a text is ambiguous.
      unsplit = text.replace("\n> ", " ").replace("\n", " ").replace("**", "")
      if ambiguous.any(variant => unsplit.contains(variant)) {
        expect not renamed.any(
          found => found.outcome is :renamed(name, _) and ambiguous.has(name.from)
        )
      } else {
        expected = document.revise(text, with_all_rows)
        expect revision.text == expected.text
        expect places_of(revision.findings)
          == places_of(expected.findings.filter(found => found.outcome is not :variant(_)))
      }
    }
  }
}

// Every run of a text's words but the whole.
fn shorter_phrases(text: Str) -> List<Text> {
  words = text.words().list()
  var phrases = List<Text>()
  for start in 0..words.size {
    for end in start + 1..=words.size { phrases.push(words[start..end].join(" ")) }
  }

  phrases.filter(phrase => phrase != text)
}

test "without the option, just a name's variants stay whole where they're cited or split" {
  name = each(spacings_of(each("주민공동시설", "센터가B동")))
  endings = particles.parse("after_consonant,after_vowel,exceptions,followed_by\n이,가,,")
  variants = variants_of(name)
  for text in spacings_of(name).filter(spacing => spacing != name) {
    for shorter in shorter_phrases(text) {
      tables = Tables(names_of(["{name},누리", "{shorter},새빛"]), endings)
      for form in ["옛 ", "(구 「"] {
        findings = document.revise("{form}{text}", tables).findings
        noted = if text.starts_with(shorter) { shorter } else { name }
        if noted == shorter or variants.has(text) {
          column = form.char_count() + 1
          expect findings == [document.Finding { line: 1, column, outcome: :cited(noted) }]
        } else {
          expect findings is [only] and not is_note(only)
        }
      }

      // The shorter name's own spaces stay plain, so that it could be renamed.
      for spacing in WrittenSpace.all {
        split = text.replace(shorter, "@").replace(" ", spacing.written).replace("@", shorter)
        findings = document.revise(split, tables).findings
        if variants.has(text) {
          expect findings == [document.Finding { line: 1, column: 1, outcome: :split(name) }]
        } else {
          expect findings is [only] and not is_note(only)
        }
      }
    }
  }
}
