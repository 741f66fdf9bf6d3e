// Names that are cited as the former ones.
import unicode
import ../helpers { cited_at, reported, revised }

const rows: List<Str> = ["한빛 회관,누리홀", "운영위원회,주민운영단", "별관,센터", "공방,LAB"]

test "a name that's cited in parentheses stays" {
  cited = "누리홀(구 한빛 회관)은 주민운영단（舊 운영위원회）이 맡습니다."
  expect revised(rows, "{cited} 한빛 회관으로 오세요.") == "{cited} 누리홀로 오세요."
  text = "누리홀(구, 한빛 회관), 누리홀 (구. 한빛 회관), 누리홀(구: ‘한빛 회관’)"
  expect revised(rows, text) == text
  expect revised(rows, unicode.nfd(text)) == unicode.nfd(text)
}

test "a name after (구) or 옛 stays" {
  before = "(구)한빛 회관으로, (舊) 운영위원회가, 옛 운영위원회와"
  after = "舊 「운영위원회」는, 옛 **한빛 회관**으로"
  expect revised(rows, "{before} 한빛 회관으로, {after}") == "{before} 누리홀로, {after}"
}

test "a name after a district, or any wording but the forms, is renamed" {
  expect revised(rows, "마포구 한빛 회관으로, 우리 구 운영위원회는, 장소(마포구 한빛 회관),")
    == "마포구 누리홀로, 우리 구 주민운영단은, 장소(마포구 누리홀),"
  expect revised(rows, "옛날 운영위원회가, 新舊 운영위원회를, 종전의 한빛 회관은, 옛\n운영위원회와")
    == "옛날 주민운영단이, 新舊 주민운영단을, 종전의 누리홀은, 옛\n주민운영단과"
}

test "a name on the line after 옛 is renamed, even where the two are read as one" {
  expect revised(rows + ["옛 별채,쉼터"], "옛\n별관은") == "옛\n센터는"
}

test "a cited name needs no reading, and leaves a renamed name its particle" {
  expect revised(rows, "별관(구 공방)은 닫습니다. 옛 공방이 별관으로 바뀌었습니다.")
    == "센터(구 공방)는 닫습니다. 옛 공방이 센터로 바뀌었습니다."
  expect revised(rows, "공방(구 별관)은") is none
}

test "a cited name is an unchanged word before round parentheses or angle brackets" {
  expect revised(rows, "옛 별관(공방)은 옛 운영위원회(별관)은 옛 공방<별관>은")
    == "옛 별관(LAB)은 옛 운영위원회(센터)는 옛 공방<센터>는"
  expect revised(rows + ["타워2,새빛"], "옛 타워2(별관)은") == "옛 타워2(센터)은"
}

test "a cited name keeps its own particle from a name in an aside" {
  expect revised(rows, "옛 공방[별관]은 옛 별관〔공방〕은") == "옛 공방[센터]은 옛 별관〔LAB〕은"
  name = each("C++", "Hanbit Inc.", "누리(주)")
  expect revised(rows + ["{name},새빛"], "옛 {name}(별관)은") == "옛 {name}(센터)은"
}

test "a particle that doesn't agree with a cited name follows the name in its aside" {
  expect revised(rows, "옛 운영위원회[별관]은") == "옛 운영위원회[센터]는"
}

test "a cited name's particle isn't noted as another name inside a word" {
  expect reported(rows + ["이,박"], "옛 별관이") == [cited_at(3, "별관")]
}

test "a cited name's ending gets no note" {
  expect reported(rows, each("옛 ‘별관’인", "옛 ‘별관’를", "옛 ‘별관①은")) == [cited_at(4, "별관")]
}

test "a cited name isn't taken for another name's particle" {
  expect revised(rows + ["이 대표,박 대표"], "별관(구)이 대표") == "센터(구)이 대표"
}

test "the longest name still wins" {
  expect reported(rows + ["한빛,누리", "회관,센터"], "옛 한빛 회관은") == [cited_at(3, "한빛 회관")]
  expect reported(rows + ["옛 별관,쉼터"], "옛 별관") == [":1:1: 옛 별관 → 쉼터"]
  expect reported(rows + ["새 한빛,새빛"], "옛 새 한빛 회관") == [":1:5: 한빛 회관 → 누리홀"]
}

test "a cited name may begin with a bracket of its own" {
  expect reported(rows + ["(주)대림,누리"], "옛 「(주)대림」은") == [cited_at(4, "(주)대림")]
}

test "a name that would have stayed anyway isn't noted as cited" {
  expect reported(rows + ["별관 앞뜰,별관 앞뜰"], "옛 별관 앞뜰").is_empty()
  expect reported(rows + ["한빛,누리"], "옛 별관.hwp 옛 한빛 회관인 옛 한빛\n회관") == [
    `:1:3: note: "별관" isn't renamed in an address`,
    `:1:12: note: "한빛 회관" isn't renamed inside "한빛 회관인"`,
    `:1:21: note: "한빛 회관" may be split here, and is left as it is`,
  ]
}

test "with --any-spacing, a cited variant stays, and its note gives the listed name" {
  renamings = rows + ["위원회,협의체"]
  text = "누리홀(구 한빛회관)과 옛 운영 위원회는 한빛회관으로"
  expect revised(renamings, text, any_spacing: true)
    == "누리홀(구 한빛회관)과 옛 운영 위원회는 누리홀로"
  expect reported(renamings, text, any_spacing: true)
    == [cited_at(7, "한빛 회관"), cited_at(16, "운영위원회"), ":1:24: 한빛회관 → 누리홀, 으로 → 로"]
}

test "--any-spacing isn't suggested for a cited variant, and a shorter name in it stays" {
  expect reported(rows + ["위원회,협의체"], "옛 한빛회관, 옛 운영 위원회")
    == [cited_at(11, "운영위원회")]
}
