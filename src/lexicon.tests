test "finds each spelling that begins at a position" {
  var lexicon = Lexicon<Int>()
  for value, word in ["한빛 회관", "한빛", "회관", "한빛 회관 별관"] {
    lexicon.put(word.char_list(), value)
  }

  text = "새 한빛 회관".char_list()
  expect lexicon.ends_from(text, 2) == [4, 7]
  expect lexicon.ends_from(text, 5) == [7]
  expect lexicon.ends_from(text, each(0, 3, 7)).is_empty()
}
