// Names with a space that is written as several, as a line break or with asterisks.
import ../helpers { revised, revision_of }

// The line, column and name of each note about a split name.
fn split_notes(renamings: [Str], text: Str) -> List<(Int, Int, Text)> {
  revision_of(renamings, text).findings.filter_map(finding => {
    if finding.outcome is :split(name) { (finding.line, finding.column, name) } else { none }
  })
}

test "a name that's split by spaces or emphasis stays" {
  renamings = ["회관,센터", "한빛,누리", "한빛 회관,누리홀"]
  expect revised(renamings, "한빛은 한빛  회관은 **한빛** 회관은 **한빛 회관**으로")
    == "누리는 한빛  회관은 **한빛** 회관은 **누리홀**로"
}

test "a split name gets a note, unless it's protected and holds nothing back" {
  renamings = ["한빛 회관,누리홀", "구 청사,구 청사", "새 본관,새 본관", "본관,별관"]
  expect split_notes(renamings, "구  청사, 한빛  회관인, 새  본관, 새  본관장")
    == [(1, 8, "한빛 회관"), (1, 17, "새 본관")]
}

test "a name is only split where it starts a word" {
  expect revised(["회관,센터", "새 회관,누리홀"], "밤새  회관은") == "밤새  센터는"
}

test "a name that only partly overlaps a split one is treated as any other" {
  renamings = ["한빛,누리", "한빛 관,새터", "관리소,사무소"]
  expect revised(renamings, "한빛  관리소") == "한빛  사무소"
  expect split_notes(renamings, "한빛  관리소") == [(1, 1, "한빛 관")]
}

test "listing a name as it's written settles it" {
  renamings = ["한빛,누리", "한빛 회관,누리홀", "한빛  회관,누리홀", "새 한빛** 회관,새누리"]
  expect revised(renamings, "한빛  회관은 새 한빛** 회관은") == "누리홀은 새누리는"
  expect split_notes(renamings, "한빛  회관은 새 한빛** 회관은").is_empty()
}

test "a name's own asterisks and spaces aren't taken for a split, and don't hide one" {
  renamings = ["타워,누리", "A* 타워,새빛", "타워 *B*,새빛", "새  타워,새빛"]
  expect revised(renamings, "A  타워, 타워  B, 새 타워") == "A  누리, 누리  B, 새 누리"
  text = each(
    "A*  타워",
    "**A*** 타워",
    "타워 ***B***",
    "새   타워",
    "A*\n타워",
    "타워\n*B*",
    "새\n타워",
  )
  expect revised(renamings, text) == text
  expect split_notes(renamings, text).size == 1
}

test "a split name's first word isn't taken for a particle" {
  gap = each("  ", "\n")
  renamings = ["회관,센터", "이 대표,박 대표"]
  expect revised(renamings, "[회관]이{gap}대표") == "[센터]이{gap}대표"
  expect split_notes(renamings, "[회관]이{gap}대표") == [(1, 5, "이 대표")]
}

test "a name that's wrapped stays, though a blank line or a bullet separates two names" {
  renamings = ["회관,센터", "한빛,누리", "한빛 회관,누리홀", "조합,조합 사무소"]
  expect revised(renamings, "한빛은 한빛\n회관은 한빛 \r\n  회관인 경우 회관을\n")
    == "누리는 한빛\n회관은 한빛 \r\n  회관인 경우 센터를\n"
  expect revised(renamings, "한빛\n\n회관은\n* 한빛\n* 회관은\n조합\n사무소는 조합이\n")
    == "누리\n\n센터는\n* 누리\n* 센터는\n조합\n사무소는 조합 사무소가\n"
}

test "a wrapped name holds back the names on each of its lines, and has one note, at its start" {
  renamings = ["구립 한빛 회관,구립 한빛 회관", "회관,센터"]
  text = "안내\n회관은 구립\n한빛\r\n회관은 회관은\n구립\n한빛"
  expect revised(renamings, text) == "안내\n센터는 구립\n한빛\r\n회관은 센터는\n구립\n한빛"
  findings = revision_of(renamings, text).findings
  expect findings.map(finding => (finding.line, finding.column)) == [(2, 1), (2, 5), (4, 5)]
  expect split_notes(renamings, text) == [(2, 5, "구립 한빛 회관")]
}

test "brackets and addresses end with their line, even where a name is wrapped" {
  renamings = ["회관,센터", "새 집,누리"]
  expect revised(
    renamings,
    "회관(새\n집)은 본관(새\n집 회관)은 회관<새\n집 회관>은 회관/새\n집.hwp",
  ) == "센터(새\n집)은 본관(새\n집 센터)는 센터<새\n집 센터>는 센터/새\n집.hwp"
}

test "a name is wrapped within a quotation, but not past one of its blank lines or a tab" {
  renamings = ["회관,센터", "한빛,누리", "한빛 회관,누리홀"]
  text = "> 한빛\n> > 회관은 한빛\n> >\n> 회관은 한빛\n>\t회관은 한빛 > 회관은"
  expect revised(renamings, text)
    == "> 한빛\n> > 회관은 누리\n> >\n> 센터는 누리\n>\t센터는 누리 > 센터는"
  expect split_notes(renamings, text) == [(1, 3, "한빛 회관")]
}

test "a > at the start of a line may be the name's own, unless the line is blank" {
  renamings = ["회관,센터", "안내 > 회관,길잡이"]
  text = each("안내\n> 회관", "안내\n> > 회관", "안내 >\n> 회관")
  expect revised(renamings, text) == text
  expect split_notes(renamings, text) == [(1, 1, "안내 > 회관")]
  expect revised(renamings, "안내\n>\n> 회관") == "안내\n>\n> 센터"
}
