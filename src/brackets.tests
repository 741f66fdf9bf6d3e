// Quotes and brackets that are written another way: escaped for Markdown, or as ≪ and ≫.
import ./document
import ./helpers { tables_of }
import ./report

const rows = "회관,센터\n운영위원회,주민운영단\n공방,LAB"

fn revised(text: Str) -> Text? { document.revise(text, tables_of([rows])).text }

// The changes and the notes.
fn reported(text: Str) -> List<Text> {
  report.lines("", document.revise(text, tables_of([rows])).findings)
}

test "a particle is found past ≫, and a name is cited past ≪" {
  expect revised("≪회관≫은") == "≪센터≫는"
  expect revised("≪공방≫은") is none
  expect reported("옛 ≪회관≫은")
    == [`:1:4: note: "회관" is cited as a former name, and is left as it is`]
}

test "so they are past an escaped quote or bracket" {
  expect revised(`\[회관\]은 \<회관\>을 \"회관\"이 회관\[1\]과 사무소\(운영위원회\)가`)
    == `\[센터\]는 \<센터\>를 \"센터\"가 센터\[1\]와 사무소\(주민운영단\)가`
  expect revised(`\[공방\]은`) is none
  expect reported(`옛 \[회관\]은`)
    == [`:1:5: note: "회관" is cited as a former name, and is left as it is`]
}

test "any other backslash stands in the way" {
  gap = each(`\`, `\\]`, `\*`, `\」`, `\≫`, `]\`)
  expect revised("회관{gap}은") == "센터{gap}은"
  lead_in = each(`옛 \`, `옛 \\[`, `옛 \*`, `옛 \「`, `옛 \]`, `(구\）`)
  expect revised("{lead_in}회관") == "{lead_in}센터"
}
