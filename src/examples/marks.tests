// Which marks a particle is found past, and which leave it in doubt.
import ../helpers { outcomes_of, revised, usual }

test "a particle is found past closing quotes and brackets" {
  (open, close) = each(("\"", "\""), ("‘", "’"), ("(「", "」)"), ("<", ">"), ("**[", "]**"))
  expect revised(usual, "{open}회관{close}은") == "{open}센터{close}는"
}

test "a particle is found past a footnote mark, or the mark that ends a quotation" {
  gap = each("[1]", "¹²", "!’", ".\"")
  expect revised(usual, "회관{gap}이라고") == "센터{gap}라고"
}

test "a particle is found past every footnote mark and trademark sign" {
  mark = each("⁰¹²³⁴⁵⁶⁷⁸⁹⁽⁾†‡※™®".char_list())
  expect revised(usual, "회관{mark}은 본관{mark}(회관)은 본관(회관){mark}은")
    == "센터{mark}는 본관{mark}(센터)은 본관(센터){mark}은"
}

test "a particle is found past every mark that ends a quotation, inside its closing quote" {
  stops = ".!?…．。！？".char_list()
  mark = "{each(stops)}" + "{each(stops)}".repeat(each(0, 1, 5))
  expect revised(usual, "‘회관{mark}’은 ‘본관{mark}’(회관)은")
    == "‘센터{mark}’는 ‘본관{mark}’(센터)은"
  expect revised(usual, "회관{mark}은 회관{mark}") == "센터{mark}은 센터{mark}"
}

test "a quotation may end in several marks, of either width" {
  expect revised(usual, "‘회관……’은 ‘회관?!’이라는 ‘회관！’을")
    == "‘센터……’는 ‘센터?!’라는 ‘센터！’를"
  expect revised(usual, "‘본관...’(회관)은") == "‘본관...’(센터)은"
}

test "a particle is found past strikethrough, closing tags, daggers and other square brackets" {
  expect revised(usual, "~~회관~~은 <u><b>회관</b></u>을 회관†이 회관※과 회관⁽¹⁾은")
    == "~~센터~~는 <u><b>센터</b></u>를 센터†가 센터※와 센터⁽¹⁾는"
  expect revised(usual, "회관〔1〕은 회관［1］으로 <a href=\"회관.html\">회관</a>으로")
    == "센터〔1〕는 센터［1］로 <a href=\"회관.html\">센터</a>로"
  expect revised(usual, "<b>공방</b>은 닫습니다.") is none
}

test "a particle isn't looked for past a comma, an opening quote, a line break and the like" {
  gap = each(",", ",’", "·", "/", "~", "-", ":", "₁", "①", "‘", "\t", "\r\n", "<br>")
  expect revised(usual, "회관{gap}이 층") == "센터{gap}이 층"
}

test "a particle isn't looked for past anything that only looks like a closing tag" {
  gap = each("</>", "</3>", "</층>", "</b층>", "< /b>", "</b ", "/b>", "<b/>")
  expect revised(usual, "회관{gap}이 층") == "센터{gap}이 층"
}

test "a particle isn't looked for in the next sentence" {
  expect revised(usual, "장소는 회관.이 날은") == "장소는 센터.이 날은"
}

test "no particle is in doubt past a closing tag or a space, or where a name starts" {
  outcomes = outcomes_of(
    ["회관,센터", "이 대표,박 대표"],
    each("회관</b>은", "회관 ①은", "회관① 은", "회관①이 대표", "본관①은", "회관<은"),
  )
  expect outcomes.all(((_, outcome)) => outcome is :renamed(_, _))
}

test "a name in angle brackets has its particle if no renamed name stands before them" {
  expect revised(usual, "본관<회관>은 회관 <회관>은") == "본관<센터>는 센터 <센터>는"
}

test "a particle stays with no note past a quote and a mark, or past an opening tag" {
  expect outcomes_of(usual, each("‘회관’①은", "회관<sup>1</sup>은", "<b>(회관)</b>은"))
    is [(_, :renamed(_, none))]
}
