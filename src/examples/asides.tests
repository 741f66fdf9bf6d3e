// Particles after an aside, which may follow a name or an unchanged word, as in 본관(회관)은.
import ../helpers { revised, usual }

test "a particle is found past an aside" {
  expect revised(usual, "위원회(이하 ‘회’)는") == "운영단(이하 ‘회’)은"
  expect revised(usual, "‘회관’(3층(동))（옛）으로") == "‘센터’(3층(동))（옛）로"
  expect revised(usual, "회관 (3층)은 회관(3층은") == "센터 (3층)은 센터(3층은"
}

test "a particle is found past an aside that follows a raised mark" {
  expect revised(usual, "회관¹(3층)은 위원회™[1]가") == "센터¹(3층)는 운영단™[1]이"
  expect revised(usual, "공방¹(3층)은") is none
}

test "brackets after a raised mark are an aside for the name in them too" {
  expect revised(usual, "본부¹[강당]를") == "본부¹[누리홀]를"
}

test "an aside may follow a name that ends in a sign" {
  name = each("한빛㈜", "Hanbit Inc.", "C++")
  expect revised(["{name},새빛"], "{name}(이하 ‘회사’)는") == "새빛(이하 ‘회사’)은"
  expect revised(["{name},새빛"], "{name}[1](2층)는") == "새빛[1](2층)은"
}

test "an old name that ends in parentheses has its particle past an aside too" {
  expect revised(["한빛(주),누리"], "한빛(주)(이하 ‘회사’)은 [한빛(주)](a.md)을")
    == "누리(이하 ‘회사’)는 [누리](a.md)를"
}

test "with a name both before an aside and in it, the one before has the first claim" {
  expect revised(usual, "회관(강당)은 강당(회관)은") == "센터(누리홀)는 누리홀(센터)은"
  expect revised(usual, "강당(위원회)는") == "누리홀(운영단)은"
}

test "a particle that didn't agree with the old name stays after an aside" {
  expect revised(usual, "강당(본부)는 강당[본부]’는") == "누리홀(본부)는 누리홀[본부]’는"
  expect revised(usual, "‘강당’(본부)는 본부[‘강당’]를") == "‘누리홀’(본부)는 본부[‘누리홀’]를"
}

test "a particle after parentheses stays with the unchanged word before them" {
  expect revised(usual, "본관(회관)은") == "본관(센터)은"
  expect revised(usual, "본부(강당)는") == "본부(누리홀)는"
}

test "the word before parentheses is found past quotes and asides, and needn't be Hangul" {
  renamings = ["운영위원회,주민운영단", "회관,센터"]
  expect revised(renamings, "사무소(운영위원회)가 맡고, 「본관」(3층)（‘회관’）은 닫습니다.")
    == "사무소(주민운영단)가 맡고, 「본관」(3층)（‘센터’）은 닫습니다."
  expect revised(renamings, "마을(운영위원회)로부터 B1(회관)을 빌립니다.")
    == "마을(주민운영단)로부터 B1(센터)을 빌립니다."
}

test "the word before parentheses is found past strikethrough and closing tags" {
  expect revised(usual, "~~본관~~(회관)은 <b>본부</b>(회관)은")
    == "~~본관~~(센터)은 <b>본부</b>(센터)는"
}

test "the word before parentheses isn't looked for past a space, or in an earlier aside" {
  expect revised(usual, "본관 (회관)은 본부(3층)(회관)은 본부[1](회관)은")
    == "본관 (센터)는 본부(3층)(센터)는 본부[1](센터)는"
  expect revised(usual, "[본관](회관)은 **[본관]**(회관)은") == "[본관](센터)은 **[본관]**(센터)은"
}

test "a bullet or a sign between two words isn't the word before parentheses" {
  sign = each("①㈎○▶→:·/+&~".char_list())
  expect revised(usual, "본관{sign}(회관)은") == "본관{sign}(센터)는"
}

test "a word that doesn't end in Hangul keeps its particle, whatever its reading" {
  expect revised(usual, "타워2(회관)은") == "타워2(센터)은"
}

test "a word that ends in a unit or a company's sign keeps its particle" {
  expect revised(usual, "30%(위원회)를 85㎡(위원회)가 대림㈜(위원회)는")
    == "30%(운영단)를 85㎡(운영단)가 대림㈜(운영단)는"
  expect revised(usual, "85㎡(공방)를 30%[강당]를") == "85㎡(LAB)를 30%[누리홀]를"
}

test "a new name that's already in the text keeps its particle after parentheses" {
  expect revised(["조합,조합 사무소", "단지3,청년 HUB"], "조합 사무소(별실(단지3))로")
    == "조합 사무소(별실(청년 HUB))로"
}

test "a name in parentheses needs no reading for another word's particle" {
  expect revised(usual, "본관(공방)은 닫습니다.") == "본관(LAB)은 닫습니다."
}

test "a particle that doesn't agree with the word before may follow the name inside" {
  expect revised(usual, "본부(회관)은") == "본부(센터)는"
  expect revised(usual, "본부(공방)은 닫습니다.") is none
}

test "in nested parentheses, the outermost word that agrees has the particle" {
  expect revised(usual, "회관(본관(강당))은") == "센터(본관(누리홀))는"
  expect revised(usual, "위원회(본관(회관))은") == "운영단(본관(센터))은"
  expect revised(usual, "본관(회관(3층))은") == "본관(센터(3층))은"
}

test "parentheses that are part of a name leave the particle to the word before them too" {
  expect revised(["(주),(유)"], "한빛(주)은 (주)은") == "한빛(유)은 (유)는"
  expect revised(["한빛(주),누리"], "한빛(주)은") == "누리는"
}

test "only round parentheses on an unchanged word keep a particle from a name" {
  expect revised(usual, "(회관)은, **(회관)**은, 본관[회관]은, 위원회(회관)는")
    == "(센터)는, **(센터)**는, 본관[센터]는, 운영단(센터)은"
}

test "brackets are only round parentheses if both of them are" {
  expect revised(usual, "본관(회관]은 본관[회관)은 본관(회관）은")
    == "본관(센터]는 본관[센터)는 본관(센터）은"
}

test "every kind of square bracket leaves the particle to the name in it" {
  expect revised(usual, "본관〔회관〕은 본관［회관］은") == "본관〔센터〕는 본관［센터］는"
}

test "the brackets just before a particle settle whether an unchanged word keeps it" {
  expect revised(usual, "본관(3층)[회관]은 본관(회관)[1]은 본관[회관](3층)은")
    == "본관(3층)[센터]는 본관(센터)[1]은 본관[센터](3층)은"
  expect revised(usual, "본관(강당)[회관]은") == "본관(누리홀)[센터]은"
}
