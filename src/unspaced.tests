fn sample() -> Index {
  Index(["한빛 회관", "한빛", "한빛회관", "한빛 회관 별관"].map(name => name.char_list()))
}

test "finds where each name may end, however it's spaced" {
  text = "새 한 빛  회관 별채".char_list()
  expect sample().ends_from(text, 2) == [5, 9]
  expect sample().ends_from(text, each(0, 1, 4, 12)).is_empty()
}

test "gives the names that have a text's characters, in their order" {
  expect sample().names_like("한 빛회관".char_list()).map(name => Text.from_chars(name))
    == ["한빛 회관", "한빛회관"]
  expect sample().names_like(each("한빛회", "빛한", "").char_list()).is_empty()
}
