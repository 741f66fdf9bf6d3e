import ./sheet { Mistake }

test "a row may be repeated, but not contradicted" {
  expect parse("old,new\n회관,센터\n회관,센터", Readings()).entries.size == 1
  expect parse("old,new\n회관,센터\n회관,홀", Readings()) fails Mistake {
    line: 3,
    message: "\"회관\" is already renamed to \"센터\"",
  }
}

test "both names are needed" {
  expect parse("old,new\n{each("회관,", " ,센터", "\u{200b},센터")}", Readings()) fails Mistake {
    line: 2,
    message: "a name is missing",
  }
}

test "only a reading settles how an old name in parentheses ends" {
  supplied = readings.parse("written,reading\n한빛(주),한빛")
  expect old_name("한빛(주)", supplied).ending == hangul.ending_of('빛')
  expect old_name("한울(주)", supplied).ending is none
}
