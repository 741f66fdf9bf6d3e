// Variants without --any-spacing, which only hold names back if they are cited or split.
import ../document
import ../helpers { cited_at, reported, revised, tables_of }

const rows: List<Str> = ["회관,센터", "운영위원회,주민운영단", "위원회,협의체"]

fn split_at(column: Int, name: Str) -> Text {
  ":1:{column}: note: \"{name}\" may be split here, and is left as it is"
}

test "a cited variant holds back a shorter name, and the option isn't suggested for it" {
  text = "옛 운영 위원회는 주민운영단(구 운영 위원회), 위원회는\n운영 위원회는\n"
  expect revised(rows, text)
    == "옛 운영 위원회는 주민운영단(구 운영 위원회), 협의체는\n운영 협의체는\n"
  expect reported(rows, text) == [
    `:1:3: note: "운영위원회" is cited as a former name, and is left as it is`,
    `:1:19: note: "운영위원회" is cited as a former name, and is left as it is`,
    ":1:28: 위원회 → 협의체",
    `:2:1: note: "운영위원회" is spaced differently here, and --any-spacing would rename it`,
    ":2:4: 위원회 → 협의체",
  ]
}

test "a split variant holds back a shorter name" {
  text = "**운영** 위원회는 회관을 쓰고 운영\n위원회가 맡습니다. 시설 운영\n\n위원회는\n"
  expect revised(rows, text)
    == "**운영** 위원회는 센터를 쓰고 운영\n위원회가 맡습니다. 시설 운영\n\n협의체는\n"
  expect reported(rows, text) == [
    `:1:3: note: "운영위원회" may be split here, and is left as it is`,
    ":1:13: 회관 → 센터, 을 → 를",
    `:1:20: note: "운영위원회" may be split here, and is left as it is`,
    ":4:1: 위원회 → 협의체",
  ]
}

test "a variant that's both cited and split is noted as split" {
  expect reported(rows, "옛 **운영** 위원회는") == [split_at(5, "운영위원회")]
}

test "a cited variant may run on, or be protected or ambiguous, and asks for no reading" {
  variant_rows = each(
    ["주민공동시설,쉼터"],
    ["주민공동시설,주민공동시설"],
    ["주민공동시설,쉼터", "주민 공동시설,누리홀"],
  )
  more_rows = [variant_rows.join("\n"), "공동,LAB"].join("\n")
  expect reported(rows + [more_rows], "옛 주민 공동 시설{each("은", "물")}")
    == [cited_at(3, "주민공동시설")]
  expect reported(rows + ["청년공방,누리", "공방,LAB"], "옛 청년 공방은")
    == [cited_at(3, "청년공방")]
}

test "a variant gets no note for a name that would have stayed anyway" {
  expect reported(rows + ["한빛은행,누리", "한빛,새빛"], "옛 한빛 은행") == [cited_at(3, "한빛")]
  expect reported(rows + ["한빛은행,누리", "은행,은행"], "옛 한빛 은행, 한빛  은행").is_empty()
  expect reported(rows, "옛 운영 위원회.hwp")
    == [`:1:6: note: "위원회" isn't renamed in an address`]
}

test "a name is renamed if it only partly overlaps a variant, or that begins inside a word" {
  expect revised(rows + ["위원회 실,쉼터"], "옛 운영 위원회 실은") == "옛 운영 쉼터는"
  expect revised(rows, "비운영\n위원회는") == "비운영\n협의체는"
}

test "text that's listed or is a variant just as it's written isn't split" {
  expect revised(rows + ["운영  위원회,누리홀"], "운영  위원회는") == "누리홀은"
  expect revised(rows + ["새 마을  회관,누리홀"], "새마을  회관은") == "새마을  센터는"
}

test "a new name that only the option protects makes no difference" {
  expect reported(rows + ["마을회관,마을 회관", "회관,센터"], "옛 마을 회관, 마을\n회관")
    == [cited_at(3, "마을회관"), split_at(10, "마을회관")]
  expect revised(rows + ["마을회관,새 마을 회관"], "옛 새 마을 회관, 새\n마을 회관")
    == "옛 새 마을 센터, 새\n마을 센터"
}

test "a new name isn't protected for containing a variant of its old one" {
  renamings = ["운영위원회,새 운영 위원회", "위원회,협의체"]
  expect revised(renamings, "새 운영 위원회") == "새 운영 협의체"
}

test "a variant that the option would leave gets no note" {
  tables = tables_of([
    "운영위원회,주민운영단",
    "청년운영위원회,청년단",
    "한빛은행,한빛은행",
    "관리사무소,관리 사무소",
    "주민 공동 시설,쉼터",
    "주민공동시설,누리홀",
  ])
  text = each(
    "운영 위원회장",
    "비운영 위원회",
    "운영 위원회.hwp",
    "운영\n위원회",
    "청년\n운영 위원회",
    "한빛 은행",
    "관리 사무소",
    "주민공동 시설",
  )
  expect document.revise(text, tables) == document.Revision { text, findings: [] }
}
