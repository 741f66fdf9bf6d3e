// Which form an ending takes after a new name.
import ../helpers { outcomes_of, revised, usual }

test "particles follow the new name" {
  expect revised(usual, "회관은 회관이 회관을 회관과 회관으로")
    == "센터는 센터가 센터를 센터와 센터로"
  expect revised(usual, "위원회는 위원회가 위원회를 위원회와")
    == "운영단은 운영단이 운영단을 운영단과"
  expect revised(usual, "위원회로부터 회관과의 회관에서는") == "운영단으로부터 센터와의 센터에서는"
  expect revised(usual, "강당으로 강당은") == "누리홀로 누리홀은"
}

test "the verb 이다 follows the new name, and keeps its 이 where that's optional" {
  expect revised(usual, "회관이었다 위원회였다 회관이에요") == "센터였다 운영단이었다 센터예요"
  expect revised(usual, "회관이다 위원회이다 위원회다") == "센터이다 운영단이다 운영단이다"
}

test "readings decide after digits, exceptions included" {
  expect revised(usual, "별관으로 별관은 쉼터로 쉼터는") == "타워1로 타워1은 타워3으로 타워3은"
}

test "an unknown reading only matters before a particle with two forms" {
  expect revised(usual, "공방에서 공방") == "LAB에서 LAB"
  expect revised(usual, "회관은\n‘공방’은") is none
}

test "either form is taken for the particle of an old name that has no reading" {
  expect revised(["B7,센터"], "B7은 B7는 ‘B7’을 B7(3층)과") == "센터는 센터는 ‘센터’를 센터(3층)와"
}

test "a wrong particle after a quote is mended" {
  expect revised(usual, "‘강당’를 ‘회관’를") == "‘누리홀’을 ‘센터’를"
}

test "a separate word isn't a particle" {
  expect revised(usual, "회관 이 층, 회관\n은, ‘회관’이사회")
    == "센터 이 층, 센터\n은, ‘센터’이사회"
  expect revised(["회관,센터", "이 대표,박 대표"], "[회관]이 대표") == "[센터]박 대표"
}

test "a word after a Hangul filler, which shows as a space, isn't a particle" {
  expect revised(usual, "회관\u{3164}이 층") == "센터\u{3164}이 층"
}

test "a particle that's written in both forms suits any name" {
  both = each(
    "은(는)",
    "(이)가",
    "을/를",
    "와(과)의",
    "(으)로",
    "(으)로부터",
    "’(이)라는",
    "(3층)(으)로",
    "은（는）",
    "（으）로",
    "이라는(라는)",
  )
  expect revised(usual, "회관{both} 위원회{both} 공방{both}") == "센터{both} 운영단{both} LAB{both}"
}

test "(이) and the form for a vowel suit any name, if the other form begins with 이" {
  renamings = ["운영위원회,주민운영단", "쉼터,LAB"]
  expect revised(
    renamings,
    "운영위원회(이)였습니다. 운영위원회(이)예요. 운영위원회(이)여서 쉼터(이)였다.",
  ) == "주민운영단(이)였습니다. 주민운영단(이)예요. 주민운영단(이)여서 LAB(이)였다."
  expect revised(renamings, "운영위원회(이)는 운영위원회(5인)였습니다.")
    == "주민운영단(이)은 주민운영단(5인)이었습니다."
}

test "a label in parentheses isn't one of a particle's two forms" {
  expect revised(usual, "회관(가)이 열립니다.") == "센터(가)가 열립니다."
}

test "neither a name nor a particle in both forms is noted as an unlisted ending" {
  outcomes = outcomes_of(
    ["회관,센터", "이 대표,박 대표"],
    each("‘회관’은(는)", "[회관]이 대표", "‘회관’ 인", "‘회관’B"),
  )
  expect outcomes.all(((_, outcome)) => outcome is :renamed(_, none))
}
