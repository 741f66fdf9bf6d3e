// Names that are only part of a code, as 2구역 is of 3-2구역.
import ../helpers { noted_in_words, revised, usual }

test "a name that runs into a Roman numeral, a hanja or a code is part of a longer word" {
  word = each("회관Ⅱ", "Ⅱ회관", "新회관", "회관A", "회관２", "회관_1")
  expect revised(usual, "{word}은") == "{word}은"
  expect noted_in_words(["회관,센터"], "{word}은") == ["회관"]
}

test "part of a zone's code isn't renamed" {
  renamings = ["회관,센터", "2구역,나구역"]
  text = "가-2구역과 1·2구역, 1ㆍ2구역, 1~2구역, 회관-2구역, 1구역·2구역, 1구역~2구역"
  expect revised(renamings, text)
    == "가-2구역과 1·2구역, 1ㆍ2구역, 1~2구역, 센터-나구역, 1구역·나구역, 1구역~나구역"
  expect noted_in_words(renamings, text) == ["2구역", "2구역", "2구역", "2구역"]
}

test "a code holds together with any kind of hyphen or digit" {
  code = each("3\u{2011}2구역", "3－2구역", "３-2구역", "Ⅲ-2구역", "3．2구역")
  expect revised(["2구역,누리"], "{code}은") == "{code}은"
  expect noted_in_words(["2구역,누리"], "{code}은") == ["2구역"]
}

test "a code holds together at a comma, or a sign that looks like a tilde or a middle dot" {
  renamings = ["2구역,나구역"]
  codes = "1,2구역은 1∼2구역 1〜2구역 1․2구역 1‧2구역 1・2구역 1∙2구역"
  expect revised(renamings, codes) == codes
  expect noted_in_words(renamings, codes).size == 7
  expect revised(renamings, "1, 2구역은 1구역,2구역은") == "1, 나구역은 1구역,나구역은"
}
