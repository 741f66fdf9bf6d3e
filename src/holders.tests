// Examples of variants that are cited or split, without --any-spacing.
import ./document
import ./helpers { tables_of }
import ./report

const rows = "회관,센터\n운영위원회,주민운영단\n위원회,협의체"

fn revised(text: Str, more_rows: [Str] = []) -> Text? {
  document.revise(text, tables_of([rows, more_rows.join("\n")])).text
}

// The changes and the notes.
fn reported(text: Str, more_rows: [Str] = []) -> List<Text> {
  report.lines("", document.revise(text, tables_of([rows, more_rows.join("\n")])).findings)
}

test "a cited variant holds back a shorter name, and the option isn't suggested for it" {
  text = "옛 운영 위원회는 주민운영단(구 운영 위원회), 위원회는\n운영 위원회는\n"
  expect revised(text) == "옛 운영 위원회는 주민운영단(구 운영 위원회), 협의체는\n운영 협의체는\n"
  expect reported(text) == [
    `:1:3: note: "운영위원회" is cited as a former name, and is left as it is`,
    `:1:19: note: "운영위원회" is cited as a former name, and is left as it is`,
    ":1:28: 위원회 → 협의체",
    `:2:1: note: "운영위원회" is spaced differently here, and --any-spacing would rename it`,
    ":2:4: 위원회 → 협의체",
  ]
}

test "so does a split one" {
  text = "**운영** 위원회는 회관을 쓰고 운영\n위원회가 맡습니다. 시설 운영\n\n위원회는\n"
  expect revised(text)
    == "**운영** 위원회는 센터를 쓰고 운영\n위원회가 맡습니다. 시설 운영\n\n협의체는\n"
  expect reported(text) == [
    `:1:3: note: "운영위원회" may be split here, and is left as it is`,
    ":1:13: 회관 → 센터, 을 → 를",
    `:1:20: note: "운영위원회" may be split here, and is left as it is`,
    ":4:1: 위원회 → 협의체",
  ]
}

fn former(column: Int, name: Str) -> Text {
  ":1:{column}: note: \"{name}\" is cited as a former name, and is left as it is"
}

fn split(column: Int, name: Str) -> Text {
  ":1:{column}: note: \"{name}\" may be split here, and is left as it is"
}

test "one that's both is noted as split" {
  expect reported("옛 **운영** 위원회는") == [split(5, "운영위원회")]
}

test "it may run on, or be protected or ambiguous, and what it holds needs no reading" {
  variant_rows = each(
    ["주민공동시설,쉼터"],
    ["주민공동시설,주민공동시설"],
    ["주민공동시설,쉼터", "주민 공동시설,누리홀"],
  )
  more_rows = [variant_rows.join("\n"), "공동,LAB"].join("\n")
  expect reported("옛 주민 공동 시설{each("은", "물")}", [more_rows]) == [former(3, "주민공동시설")]
  expect reported("옛 청년 공방은", ["청년공방,누리", "공방,LAB"]) == [former(3, "청년공방")]
}

test "it gets no note for a name that would have stayed anyway" {
  expect reported("옛 한빛 은행", ["한빛은행,누리", "한빛,새빛"]) == [former(3, "한빛")]
  expect reported("옛 한빛 은행, 한빛  은행", ["한빛은행,누리", "은행,은행"]).is_empty()
  expect reported("옛 운영 위원회.hwp") == [`:1:6: note: "위원회" isn't renamed in an address`]
}

test "a name that only partly overlaps it is renamed, as is one in a variant inside a word" {
  expect revised("옛 운영 위원회 실은", ["위원회 실,쉼터"]) == "옛 운영 쉼터는"
  expect revised("비운영\n위원회는") == "비운영\n협의체는"
}

test "text that's listed or is a variant just as it's written isn't split" {
  expect revised("운영  위원회는", ["운영  위원회,누리홀"]) == "누리홀은"
  expect revised("새마을  회관은", ["새 마을  회관,누리홀"]) == "새마을  센터는"
}

test "a new name that only the option protects makes no difference" {
  expect reported("옛 마을 회관, 마을\n회관", ["마을회관,마을 회관", "회관,센터"])
    == [former(3, "마을회관"), split(10, "마을회관")]
  expect revised("옛 새 마을 회관, 새\n마을 회관", ["마을회관,새 마을 회관"])
    == "옛 새 마을 센터, 새\n마을 센터"
}
