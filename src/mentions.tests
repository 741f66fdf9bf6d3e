import ./helpers { tables_of }

fn names_in(text: Str) -> List<Text> {
  tables =
    tables_of(["한빛,누리", "한빛 관,누리홀", "서울 한빛,서울", "한빛 주민 회관,센터", "B7,별관"])
  line = Line(text)
  found = tables.mentions(line, tables.occurrences(line))
  found.map(span => tables.renaming_at(line, span).from.text)
}

test "a name stands alone or before a particle" {
  text =
    each("한빛", "새 한빛.", "‘한빛’건립", "한빛은", "한빛으로부터", "한빛에서는", "한빛입니다")
  expect names_in(text) == ["한빛"]
}

test "a name inside a longer word isn't a mention" {
  text = each(
    "대한빛",
    "제2한빛",
    "한빛2",
    "한빛은행",
    "한빛이사회",
    "한빛도로",
    "한빛로",
    "B70",
    "B7-1",
  )
  expect names_in(text).is_empty()
}

test "either form may follow a name whose reading is unknown" {
  expect names_in(each("B7은", "B7는")) == ["B7"]
}

test "the longest name that stands alone wins" {
  expect names_in("한빛 관과 한빛") == ["한빛 관", "한빛"]
  expect names_in("서울 한빛 주민 회관") == ["한빛 주민 회관"]
  expect names_in("한빛 관리소") == ["한빛"]
}
