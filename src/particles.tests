import unicode
import ./helpers { standard_particles }
import ./sheet { Mistake }

const header = "after_consonant,after_vowel,exceptions,followed_by\n"

// The forms that the rows which account for `attachment` take after `syllable`.
fn forms_after(syllable: Char, attachment: Str) -> List<Text> {
  ending = hangul.ending_of(syllable) else panic("that's a syllable")
  parse(standard_particles)
    .written_at(Line(attachment), 0)
    .map(found => "{found.particle.form_after(ending)}")
}

test "a particle's form follows the syllable before it" {
  expect forms_after('관', each("은", "는")) == ["은"]
  expect forms_after('터', each("은", "는")) == ["는"]
  expect forms_after('관', "로부터") == ["으로"]
  expect forms_after(each('관', '터'), "에서는.") == ["에서"]
}

test "an exception applies only to its own consonant and its own row" {
  expect forms_after('홀', "으로") == ["로"]
  expect forms_after('흙', "로") == ["으로"]
  expect forms_after('홀', "는") == ["은"]
}

test "the table has to account for the whole word" {
  expect forms_after('관', each("은행", "도로", "이사회", "로비", "", " 은")).is_empty()
}

expect forms_after('터', "이다") == ["이다", "다"]

test "a row may have several exceptions, and may be stored decomposed" {
  row = "{unicode.nfd("으로,로")},{each("ㄹㅇ", "ㄹ ㅇ")},{unicode.nfd("부터")}"
  expect parse(header + row).written_at(Line("로부터"), 0) == [
    Written {
      particle: Particle { after_consonant: "으로", after_vowel: "로", exceptions: [8, 21] },
      form: "로",
    },
  ]
}

test "mistakes in the table are refused" {
  expect parse("{header}은,,,") fails Mistake {
    line: 2,
    message: "expected a particle in Hangul syllables, but found \"\"",
  }

  expect parse("{header}과,와,,는/도") fails Mistake { line: 2, .. }
  expect parse("{header}으로,로,를,") fails Mistake {
    line: 2,
    message: "expected a final consonant such as ㄹ, but found \"를\"",
  }
}
