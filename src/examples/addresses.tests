// Names in links, files' names and e-mail addresses.
import ../helpers { outcomes_of, revised, usual }
import ../outcomes { Outcome }

test "a name in a link, a file's name or an e-mail address stays" {
  renamings = ["회관,센터", "HUB,허브"]
  expect revised(renamings, "![회관](img/회관.png) [회관](docs/회관.md)은 www.HUB.kr,")
    == "![센터](img/회관.png) [센터](docs/회관.md)는 www.HUB.kr,"
  expect revised(renamings, "회관@example.org, http://intranet/회관 참고.\n")
    == "회관@example.org, http://intranet/회관 참고.\n"
  expect revised(renamings, "회관(www.example.org)은 <a href=\"회관.html\">회관")
    == "센터(www.example.org)는 <a href=\"회관.html\">센터"
}

test "a name in an address needs no reading, and still wins over shorter names" {
  renamings = ["회관,센터", "한빛,누리", "한빛 회관,누리홀", "공방,LAB", "J.H타워,새빛관"]
  expect revised(renamings, "첨부: 한빛 회관.hwp, example.org/공방을 보세요. J.H타워는 한빛.")
    == "첨부: 한빛 회관.hwp, example.org/공방을 보세요. 새빛관은 누리."
  expect revised(renamings, "docs/회관 |회관|www.example.org| 회관 안내.hwp")
    == "docs/센터 |센터|www.example.org| 센터 안내.hwp"
}

test "the point of an address has to be outside the name, but the letter after it needn't be" {
  renamings = ["HUB,허브", "Inc.,회사", "a://b,누리"]
  expect revised(renamings, "www.HUB Inc.com a://b") == "www.HUB 회사com 누리"
}

test "a file's name may have parentheses" {
  text = "![약도](img/회관(1).png) 회관(최종)_v2.hwp 안내(회관).hwp 회관（최종）.hwp"
  expect revised(usual, text) == text
  expect outcomes_of(usual, text)
    == [11, 22, 39, 47].map(column => (column, outcomes.Outcome.in_address("회관")))
}

test "an address in a name's aside, or before its parentheses, doesn't take it in" {
  expect revised(usual, "회관(안내.hwp)은 info@example.org(회관) [회관](a.md)은 회관(3층)은")
    == "센터(안내.hwp)는 info@example.org(센터) [센터](a.md)는 센터(3층)는"
  expect revised(usual, "회관(안내.hwp 참고)은 회관(안내.hwp")
    == "센터(안내.hwp 참고)는 센터(안내.hwp"
}

test "a name in an address is an unchanged word, and keeps its particle after parentheses" {
  expect revised(usual, "a.kr/강당(회관)은") == "a.kr/강당(센터)은"
}
