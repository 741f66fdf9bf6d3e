test "quotes, brackets and marks of emphasis are told from other characters" {
  (openers, closers, two_way) =
    ("([\{（［「『〈《【〔‘“«<＜≪", ")]}）］」』〉》】〕’”»>＞≫", "\"'\u{ff02}＇*`")
  char = each("{openers}{closers}{two_way}가A3 _~-.,!/·¹".char_list())
  expect is_opener(char) == (openers + two_way).char_list().has(char)
  expect is_closer(char) == (closers + two_way).char_list().has(char)
}
