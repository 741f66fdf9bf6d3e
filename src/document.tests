import unicode
import ./helpers { noted_in_words, outcomes_of, revised, revision_of, usual }
import ./outcomes { Outcome }

test "names are replaced once, so two can be swapped" {
  expect revised(["회관,센터", "센터,회관"], "회관과 센터를") == "센터와 회관을"
}

test "a name that's renamed to itself is protected" {
  expect revised(["한빛,누리", "한빛 은행,한빛 은행"], "한빛과 한빛 은행") == "누리와 한빛 은행"
}

test "every other byte is kept" {
  expect revised(usual, "") == ""
  expect revised(usual, "\u{feff}회관은\r\n\r\n\t회관\u{200b}을 😀")
    == "\u{feff}센터는\r\n\r\n\t센터\u{200b}를 😀"
  expect revised(usual, unicode.nfd("회관은 열림")) == "센터는 {unicode.nfd("열림")}"
}

test "a new name that contains the old one isn't renamed again" {
  expect revised(["회관,새 회관"], "회관과 새 회관") == "새 회관과 새 회관"
  expect revised(["회관,새 회관", "새 회관,센터"], "회관과 새 회관") == "새 회관과 센터"
}

test "nor is it if the table stores the two names differently" {
  old_name = each(unicode.nfd("한빛 관"), "한빛\u{a0}관", "한\u{200b}빛 관")
  expect revised(["{old_name},새 한빛 관"], "한빛 관과 새 한빛 관") == "새 한빛 관과 새 한빛 관"
  expect revised(["한빛 관,새 {old_name}"], "새 한빛 관") == "새 한빛 관"
}

test "a row whose names differ only in how they're stored is a renaming" {
  expect revised(["한빛\u{a0}관,한빛 관"], "한빛\u{3000}관은") == "한빛 관은"
}

test "a new name isn't protected for sharing a syllable's first letters with the old one" {
  expect revised([unicode.nfd("누리,누린 회관"), "회관,센터"], "누린 회관") == "누린 센터"
}

test "a name that runs into a Roman numeral, a hanja or a code is part of a longer word" {
  word = each("회관Ⅱ", "Ⅱ회관", "新회관", "회관A", "회관２", "회관_1")
  expect revised(usual, "{word}은") == "{word}은"
  expect noted_in_words(["회관,센터"], "{word}은") == ["회관"]
}

test "so is one in a code that's written with another kind of hyphen or digit" {
  code = each("3\u{2011}2구역", "3－2구역", "３-2구역", "Ⅲ-2구역", "3．2구역")
  expect revised(["2구역,누리"], "{code}은") == "{code}은"
  expect noted_in_words(["2구역,누리"], "{code}은") == ["2구역"]
}

test "a name whose last word runs on is left whole, with a note" {
  renamings = ["한빛,누리", "한빛 회관,누리홀"]
  text = "장소가 한빛 회관인 경우 한빛은 한빛 회관으로 갑니다."
  expect revised(renamings, text) == "장소가 한빛 회관인 경우 누리는 누리홀로 갑니다."
  expect noted_in_words(renamings, text) == ["한빛 회관"]
}

test "so is a protected name that runs on" {
  renamings = ["한빛,누리", "한빛 은행,한빛 은행"]
  text = "한빛 은행장이 한빛을 찾았습니다."
  expect revised(renamings, text) == "한빛 은행장이 누리를 찾았습니다."
  expect noted_in_words(renamings, text) == ["한빛 은행"]
}

test "so is a new name that contains the old one and runs on" {
  renamings = ["조합,조합 사무소"]
  text = "조합은 조합 사무소내 흡연을 금합니다."
  expect revised(renamings, text) == "조합 사무소는 조합 사무소내 흡연을 금합니다."
  expect noted_in_words(renamings, text) == ["조합 사무소"]
}

test "a longer name only holds a shorter one back if it starts a word" {
  renamings = ["한빛,누리", "한빛 관,새터", "회관,새 회관"]
  text = "한빛 관리소는 밤새 회관을 지킵니다."
  expect revised(renamings, text) == "한빛 관리소는 밤새 새 회관을 지킵니다."
  expect noted_in_words(renamings, text) == ["한빛 관"]
}

test "a protected name that runs on only gets a note if it held back a renaming" {
  renamings = [
    "한빛,누리",
    "한빛 은행,한빛 은행",
    "한빛 은행 본점,한빛 은행 본점",
    "구 청사,구 청사",
  ]
  expect noted_in_words(renamings, "구 청사내, 한빛 은행 본점장").is_empty()
}

test "a name that only partly overlaps one that runs on is treated as any other" {
  renamings = ["한빛,누리", "한빛 관,새터", "관리소,사무소", "새 한빛,새누리"]
  expect revised(renamings, "한빛 관리소, 새 한빛 관장") == "한빛 사무소, 새누리 관장"
  expect noted_in_words(renamings, "한빛 관리소") == ["한빛 관"]
}

test "a name that's held back still wins over a shorter one that overlaps it" {
  renamings = ["새 한빛,새누리", "한빛 회관,누리홀", "한빛 회관 별채,타워1"]
  expect revised(renamings, "새 한빛 회관 별채인") == "새 한빛 회관 별채인"
}

test "a name that's held back isn't taken for a particle" {
  renamings = ["회관,센터", "이 대표,박 대표", "이 대표 선거,대표 선거"]
  expect revised(renamings, "[회관]이 대표 선거일") == "[센터]이 대표 선거일"
}

test "listing the whole phrase settles a name that seems to run on" {
  renamings = ["한빛,누리", "한빛 관,새터", "한빛 관리소,누리 관리소"]
  expect revised(renamings, "한빛 관리소는") == "누리 관리소는"
  expect noted_in_words(renamings, "한빛 관리소는").is_empty()
}

test "a name that runs on gets its note even if part of it is renamed as another name" {
  renamings = ["한빛 관,새터", "관리소,사무소"]
  expect revised(renamings, "한빛 관리소") == "한빛 사무소"
  expect noted_in_words(renamings, "한빛 관리소") == ["한빛 관"]
}

test "notes quote the whole word, and come in the order of the line" {
  expect outcomes_of(usual, "시민회관은 ‘회관’인") is [
    (3, :inside_word("회관", "시민회관은")),
    (8, :renamed(_, none)),
    (11, :unlisted_ending("인")),
  ]
}

test "a note quotes only so much of a very long word" {
  expect outcomes_of(usual, "{"가".repeat(21)}회관{"나".repeat(21)}")
    == [(22, :inside_word("회관", "{"가".repeat(20)}회관{"나".repeat(20)}"))]
}

test "part of a zone's code isn't renamed" {
  renamings = ["회관,센터", "2구역,나구역"]
  text = "가-2구역과 1·2구역, 1ㆍ2구역, 1~2구역, 회관-2구역, 1구역·2구역, 1구역~2구역"
  expect revised(renamings, text)
    == "가-2구역과 1·2구역, 1ㆍ2구역, 1~2구역, 센터-나구역, 1구역·나구역, 1구역~나구역"
  expect noted_in_words(renamings, text) == ["2구역", "2구역", "2구역", "2구역"]
}

test "nor is it at a comma, or at a sign that looks like a tilde or a middle dot" {
  renamings = ["2구역,나구역"]
  codes = "1,2구역은 1∼2구역 1〜2구역 1․2구역 1‧2구역 1・2구역 1∙2구역"
  expect revised(renamings, codes) == codes
  expect noted_in_words(renamings, codes).size == 7
  expect revised(renamings, "1, 2구역은 1구역,2구역은") == "1, 나구역은 1구역,나구역은"
}

test "a name in a link, a file's name or an e-mail address stays" {
  renamings = ["회관,센터", "HUB,허브"]
  expect revised(renamings, "![회관](img/회관.png) [회관](docs/회관.md)은 www.HUB.kr,")
    == "![센터](img/회관.png) [센터](docs/회관.md)는 www.HUB.kr,"
  expect revised(renamings, "회관@example.org, http://intranet/회관 참고.\n")
    == "회관@example.org, http://intranet/회관 참고.\n"
  expect revised(renamings, "회관(www.example.org)은 <a href=\"회관.html\">회관")
    == "센터(www.example.org)는 <a href=\"회관.html\">센터"
}

test "it needs no reading, and still wins over shorter names" {
  renamings = ["회관,센터", "한빛,누리", "한빛 회관,누리홀", "공방,LAB", "J.H타워,새빛관"]
  expect revised(renamings, "첨부: 한빛 회관.hwp, example.org/공방을 보세요. J.H타워는 한빛.")
    == "첨부: 한빛 회관.hwp, example.org/공방을 보세요. 새빛관은 누리."
  expect revised(renamings, "docs/회관 |회관|www.example.org| 회관 안내.hwp")
    == "docs/센터 |센터|www.example.org| 센터 안내.hwp"
}

test "the point of an address has to be outside the name, but the letter after it needn't be" {
  renamings = ["HUB,허브", "Inc.,회사", "a://b,누리"]
  expect revised(renamings, "www.HUB Inc.com a://b") == "www.HUB 회사com 누리"
}

test "a file's name may have parentheses" {
  text = "![약도](img/회관(1).png) 회관(최종)_v2.hwp 안내(회관).hwp 회관（최종）.hwp"
  expect revised(usual, text) == text
  expect outcomes_of(usual, text)
    == [11, 22, 39, 47].map(column => (column, outcomes.Outcome.in_address("회관")))
}

test "an address in a name's aside, or before its parentheses, doesn't take it in" {
  expect revised(usual, "회관(안내.hwp)은 info@example.org(회관) [회관](a.md)은 회관(3층)은")
    == "센터(안내.hwp)는 info@example.org(센터) [센터](a.md)는 센터(3층)는"
  expect revised(usual, "회관(안내.hwp 참고)은 회관(안내.hwp")
    == "센터(안내.hwp 참고)는 센터(안내.hwp"
}

test "a name in an address is an unchanged word, and keeps its particle after parentheses" {
  expect revised(usual, "a.kr/강당(회관)은") == "a.kr/강당(센터)은"
}

test "a name that's split by spaces or emphasis stays" {
  renamings = ["회관,센터", "한빛,누리", "한빛 회관,누리홀"]
  expect revised(renamings, "한빛은 한빛  회관은 **한빛** 회관은 **한빛 회관**으로")
    == "누리는 한빛  회관은 **한빛** 회관은 **누리홀**로"
}

// The line, column and name of each note about a split name.
fn split_notes(renamings: [Str], text: Str) -> List<(Int, Int, Text)> {
  revision_of(renamings, text).findings.filter_map(finding => {
    if finding.outcome is :split(name) { (finding.line, finding.column, name) } else { none }
  })
}

test "a split name gets a note, unless it's protected and holds nothing back" {
  renamings = ["한빛 회관,누리홀", "구 청사,구 청사", "새 본관,새 본관", "본관,별관"]
  expect split_notes(renamings, "구  청사, 한빛  회관인, 새  본관, 새  본관장")
    == [(1, 8, "한빛 회관"), (1, 17, "새 본관")]
}

test "a name is only split where it starts a word" {
  expect revised(["회관,센터", "새 회관,누리홀"], "밤새  회관은") == "밤새  센터는"
}

test "a name that only partly overlaps a split one is treated as any other" {
  renamings = ["한빛,누리", "한빛 관,새터", "관리소,사무소"]
  expect revised(renamings, "한빛  관리소") == "한빛  사무소"
  expect split_notes(renamings, "한빛  관리소") == [(1, 1, "한빛 관")]
}

test "listing a name as it's written settles it" {
  renamings = ["한빛,누리", "한빛 회관,누리홀", "한빛  회관,누리홀", "새 한빛** 회관,새누리"]
  expect revised(renamings, "한빛  회관은 새 한빛** 회관은") == "누리홀은 새누리는"
  expect split_notes(renamings, "한빛  회관은 새 한빛** 회관은").is_empty()
}

test "a name's own asterisks and spaces aren't taken for a split, and don't hide one" {
  renamings = ["타워,누리", "A* 타워,새빛", "타워 *B*,새빛", "새  타워,새빛"]
  expect revised(renamings, "A  타워, 타워  B, 새 타워") == "A  누리, 누리  B, 새 누리"
  text = each(
    "A*  타워",
    "**A*** 타워",
    "타워 ***B***",
    "새   타워",
    "A*\n타워",
    "타워\n*B*",
    "새\n타워",
  )
  expect revised(renamings, text) == text
  expect split_notes(renamings, text).size == 1
}

test "a name that's wrapped stays, though a blank line or a bullet separates two names" {
  renamings = ["회관,센터", "한빛,누리", "한빛 회관,누리홀", "조합,조합 사무소"]
  expect revised(renamings, "한빛은 한빛\n회관은 한빛 \r\n  회관인 경우 회관을\n")
    == "누리는 한빛\n회관은 한빛 \r\n  회관인 경우 센터를\n"
  expect revised(renamings, "한빛\n\n회관은\n* 한빛\n* 회관은\n조합\n사무소는 조합이\n")
    == "누리\n\n센터는\n* 누리\n* 센터는\n조합\n사무소는 조합 사무소가\n"
}

test "a wrapped name holds back the names on each of its lines, and has one note, at its start" {
  renamings = ["구립 한빛 회관,구립 한빛 회관", "회관,센터"]
  text = "안내\n회관은 구립\n한빛\r\n회관은 회관은\n구립\n한빛"
  expect revised(renamings, text) == "안내\n센터는 구립\n한빛\r\n회관은 센터는\n구립\n한빛"
  findings = revision_of(renamings, text).findings
  expect findings.map(finding => (finding.line, finding.column)) == [(2, 1), (2, 5), (4, 5)]
  expect split_notes(renamings, text) == [(2, 5, "구립 한빛 회관")]
}

test "brackets and addresses end with their line, even where a name is wrapped" {
  renamings = ["회관,센터", "새 집,누리"]
  expect revised(
    renamings,
    "회관(새\n집)은 본관(새\n집 회관)은 회관<새\n집 회관>은 회관/새\n집.hwp",
  ) == "센터(새\n집)은 본관(새\n집 센터)는 센터<새\n집 센터>는 센터/새\n집.hwp"
}

test "a split name's first word isn't taken for a particle" {
  gap = each("  ", "\n")
  renamings = ["회관,센터", "이 대표,박 대표"]
  expect revised(renamings, "[회관]이{gap}대표") == "[센터]이{gap}대표"
  expect split_notes(renamings, "[회관]이{gap}대표") == [(1, 5, "이 대표")]
}

test "a name is wrapped within a quotation, but not past one of its blank lines or a tab" {
  renamings = ["회관,센터", "한빛,누리", "한빛 회관,누리홀"]
  text = "> 한빛\n> > 회관은 한빛\n> >\n> 회관은 한빛\n>\t회관은 한빛 > 회관은"
  expect revised(renamings, text)
    == "> 한빛\n> > 회관은 누리\n> >\n> 센터는 누리\n>\t센터는 누리 > 센터는"
  expect split_notes(renamings, text) == [(1, 3, "한빛 회관")]
}

test "a > at the start of a line may be the name's own, unless the line is blank" {
  renamings = ["회관,센터", "안내 > 회관,길잡이"]
  text = each("안내\n> 회관", "안내\n> > 회관", "안내 >\n> 회관")
  expect revised(renamings, text) == text
  expect split_notes(renamings, text) == [(1, 1, "안내 > 회관")]
  expect revised(renamings, "안내\n>\n> 회관") == "안내\n>\n> 센터"
}
