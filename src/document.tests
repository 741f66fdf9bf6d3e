// examples/ has whole revisions by topic, and models/ compares them with slow, plain models.
import unicode
import ./helpers { outcomes_of, revised, usual }

test "names are replaced once, so two can be swapped" {
  expect revised(["회관,센터", "센터,회관"], "회관과 센터를") == "센터와 회관을"
}

test "every other byte is kept" {
  expect revised(usual, "") == ""
  expect revised(usual, "\u{feff}회관은\r\n\r\n\t회관\u{200b}을 😀")
    == "\u{feff}센터는\r\n\r\n\t센터\u{200b}를 😀"
  expect revised(usual, unicode.nfd("회관은 열림")) == "센터는 {unicode.nfd("열림")}"
}

test "notes quote the whole word, and come in the order of the line" {
  expect outcomes_of(usual, "시민회관은 ‘회관’인") is [
    (3, :inside_word("회관", "시민회관은")),
    (8, :renamed(_, none)),
    (11, :unlisted_ending("인")),
  ]
}

test "a note quotes only so much of a very long word" {
  expect outcomes_of(usual, "{"가".repeat(21)}회관{"나".repeat(21)}")
    == [(22, :inside_word("회관", "{"가".repeat(20)}회관{"나".repeat(20)}"))]
}
