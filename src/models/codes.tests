// Joins a zone's name to each kind of word by each sign, against a table of which make a code.
import ../document
import ../helpers { tables_of }

// What a zone's number may be joined to, and whether the two then make one code.
table Neighbor | word: Str | takes_hyphen: Bool | takes_dot: Bool {
  digit        | "1"       | true               | true
  wide_digit   | "１"      | true               | true
  number       | "10"      | true               | true
  latin        | "B"       | true               | false
  first_label  | "가"      | true               | false
  last_label   | "힣"      | true               | false
  noun         | "본관"    | false              | false
  hanja        | "東"      | false              | false
  mixed        | "동1동"   | false              | false
}

test "a name is left, with a note, just where it's part of a code" {
  tables = tables_of(["2구역,나구역", "단지3,누리"])
  neighbor = each(Neighbor.all)
  for (signs, is_code) in [
    ("-－\u{2010}\u{2011}", neighbor.takes_hyphen),
    ("·ㆍ~～．,，\u{223c}\u{301c}\u{2024}\u{2027}\u{30fb}\u{2219}", neighbor.takes_dot),
    ("–/; ", false),
  ] {
    for sign in signs.chars {
      for (name, new_name, code) in [
        ("2구역", "나구역", "{neighbor.word}{sign}2구역"),
        ("단지3", "누리", "단지3{sign}{neighbor.word}"),
      ] {
        for text in [code, "새 ‘{code}’", "본부·{code}·본부"] {
          revision = document.revise(text, tables)
          expect revision.text == if is_code { text } else { text.replace(name, new_name) }
          expect revision.findings.any(found => found.outcome == :inside_word(name, code))
            == is_code
        }
      }
    }
  }
}
