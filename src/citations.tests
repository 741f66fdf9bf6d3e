import unicode

fn cites(before: Str) -> Bool {
  line = Line("{before}관")
  starts(line).has(line.chars.size - 1)
}

test "구 or 舊 cites a name after a round parenthesis of either width" {
  rest = each(" ", ", ", ". ", ": ", ")", ") ", "）", "） ")
  expect cites("{each("", "홀", "홀 ")}{each("(", "（")}{each("구", "舊")}{rest}")
}

test "옛 or 舊 cites one just as a word of its own" {
  word = each("옛", "舊")
  for before in ["", "홀 ", "홀\n", "홀(", "홀·", "‘"] { expect cites("{before}{word} ") }
  for before in ["홀", "新", "A", "3", "_"] { expect not cites("{before}{word} ") }
}

test "opening quotes, brackets and asterisks may come between, and nothing else" {
  form = each("(구 ", "(구: ", "(구)", "(舊) ", "옛 ")
  for marks in ["「", "‘", "\"", "(", "<", "**", "**[『"] { expect cites(form + marks) }
  for other in ["」", "「 ", "  ", "\t", "\n", "「\n", "`", "~~", "<b>", "새 "] {
    expect not cites(form + other)
  }
}

test "no other wording cites a name" {
  for before in ["", " ", "구 ", "구)", "구) ", "우리 구 ", "(마포구 ", "종전의 ", "옛날 "] {
    expect not cites(before)
  }

  for before in ["(구", "(구,", "(구  ", "(구 , ", "(구., ", "(구; ", "(구： ", "( 구 ", "(구 )"] {
    expect not cites(before)
  }

  for before in ["[구 ", "[구]", "(구]", "(옛)", "옛", "옛「", "옛  ", "옛\t", "舊, ", "**옛** "] {
    expect not cites(before)
  }
}

test "a form is found however it's stored" {
  expect cites(each(unicode.nfd("옛 "), unicode.nfd("(구)"), "舊\u{3000}", "(\u{200b}구\u{a0}"))
}
