// Examples of variants that are cited or split, without --any-spacing.
import ./document
import ./helpers { tables_of }
import ./report

const rows = "회관,센터\n운영위원회,주민운영단\n위원회,협의체"

fn revised(text: Str, more_rows: [Str] = []) -> Text? {
  document.revise(text, tables_of([rows, more_rows.join("\n")])).text
}

// The changes and the notes.
fn reported(text: Str, more_rows: [Str] = []) -> List<Text> {
  report.lines("", document.revise(text, tables_of([rows, more_rows.join("\n")])).findings)
}

test "a cited variant holds back a shorter name, and the option isn't suggested for it" {
  text = "옛 운영 위원회는 주민운영단(구 운영 위원회), 위원회는\n운영 위원회는\n"
  expect revised(text) == "옛 운영 위원회는 주민운영단(구 운영 위원회), 협의체는\n운영 협의체는\n"
  expect reported(text) == [
    `:1:3: note: "운영위원회" is cited as a former name, and is left as it is`,
    `:1:19: note: "운영위원회" is cited as a former name, and is left as it is`,
    ":1:28: 위원회 → 협의체",
    `:2:1: note: "운영위원회" is spaced differently here, and --any-spacing would rename it`,
    ":2:4: 위원회 → 협의체",
  ]
}

test "so does a split one" {
  text = "**운영** 위원회는 회관을 쓰고 운영\n위원회가 맡습니다. 시설 운영\n\n위원회는\n"
  expect revised(text)
    == "**운영** 위원회는 센터를 쓰고 운영\n위원회가 맡습니다. 시설 운영\n\n협의체는\n"
  expect reported(text) == [
    `:1:3: note: "운영위원회" may be split here, and is left as it is`,
    ":1:13: 회관 → 센터, 을 → 를",
    `:1:20: note: "운영위원회" may be split here, and is left as it is`,
    ":4:1: 위원회 → 협의체",
  ]
}
