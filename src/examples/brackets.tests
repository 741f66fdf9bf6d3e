// Quotes and brackets that are written another way: escaped for Markdown, or as ≪ and ≫.
import random
import ../document
import ../helpers { reported, revised, tables_of }
import ../report

const rows: List<Str> = ["회관,센터", "운영위원회,주민운영단", "공방,LAB"]

test "a particle is found past ≫, and a name is cited past ≪" {
  expect revised(rows, "≪회관≫은") == "≪센터≫는"
  expect revised(rows, "≪공방≫은") is none
  expect reported(rows, "옛 ≪회관≫은")
    == [`:1:4: note: "회관" is cited as a former name, and is left as it is`]
}

test "a particle is found and a name is cited past an escaped quote or bracket" {
  expect revised(rows, `\[회관\]은 \<회관\>을 \"회관\"이 회관\[1\]과 사무소\(운영위원회\)가`)
    == `\[센터\]는 \<센터\>를 \"센터\"가 센터\[1\]와 사무소\(주민운영단\)가`
  expect revised(rows, `\[공방\]은`) is none
  expect reported(rows, `옛 \[회관\]은`)
    == [`:1:5: note: "회관" is cited as a former name, and is left as it is`]
}

test "a backslash that escapes no quote or bracket stands in the way" {
  gap = each(`\`, `\\]`, `\*`, `\」`, `\≫`, `]\`)
  expect revised(rows, "회관{gap}은") == "센터{gap}은"
  lead_in = each(`옛 \`, `옛 \\[`, `옛 \*`, `옛 \「`, `옛 \]`, `(구\）`)
  expect revised(rows, "{lead_in}회관") == "{lead_in}센터"
}

// Escapes the ASCII quotes and brackets that `seed` picks, so it picks the same ones in a revision.
fn escaped(text: Str, seed: u64) -> Text {
  var rng = random.new(seed), written = ""
  for char in text.chars {
    if `"'()[]{}<>`.char_list().has(char) and rng.below(3) > 0 { written.add(`\`) }
    written.push_char(char)
  }

  written
}

fn with_look_alikes(text: Str) -> Text { text.replace("《", "≪").replace("》", "≫") }

const lead_ins = `||||본관|본부|옛 |(구 |(구)|(구) |(|(|[|<|{|"|'|《|「|**|<b>|a.kr/`
const names = "회관|회관|운영위원회|C++|강당|별관|사무소"
const marks = `||||||)|)|]|>|}|"|'|》|」|**|!|(3층)|[1]|<3층>|</b>|①|¹|.hwp`
const endings = "|은|는|를|이|인|은(는)|을[를]|(으)로|[이]라는"

fn jumble(seed: u64) -> Text {
  var rng = random.new(seed), text = ""
  for _ in 0..100 {
    for choices in [lead_ins, lead_ins, names, marks, marks, endings, "| | |\n"] {
      pieces = choices.split('|').list()
      text.add(pieces[rng.below(pieces.size)])
    }
  }

  text
}

// The changes and the notes, without their columns.
fn messages(revision: document.Revision) -> List<Text> {
  report.lines("", revision.findings.map(found => document.Finding { ..found, column: 0 }))
}

fn expect_same_revision(text: Str, rewritten: fn(Str) -> Text) {
  tables = tables_of(rows + ["C++,새빛", "강당,누리홀", "별관,쉼터"])
  plain = document.revise(text, tables)
  other = document.revise(rewritten(text), tables)
  expect other.text == rewritten(plain.text else panic("these names have readings"))
  expect messages(other) == messages(plain)
}

test "any notice is revised the same with ≪ ≫ for 《 》" (seed: u64) {
  expect_same_revision(jumble(seed), with_look_alikes)
}

test "any notice is revised the same with any of its quotes and brackets escaped" (seed: u64) {
  expect_same_revision(jumble(seed), text => escaped(text, seed))
}

test "a new name ends the same, however its own quotes and brackets are written" {
  seed = u64(each(0..4))
  for name in [`[누리]`, `"<청년HUB>"`, "타워(2)", "《누리》"] {
    written = with_look_alikes(escaped(name, seed))
    tables = tables_of(["회관,\"{written.replace(`"`, `""`)}\""])
    expect document.revise("회관은", tables).text == "{written}는"
  }
}
