import unicode

// Marks each position between two characters where a name could begin or end.
fn boundaries(text: Str) -> Text {
  line = Line(text)
  var marked = ""
  for at, char in line.chars {
    if at > 0 and not line.splits_word(at) { marked.add("|") }
    marked.push_char(char)
  }

  marked
}

expect boundaries("제2회관은 ‘본관’") == "제2회관은| |‘|본관|’"
expect boundaries("①新회관·OLD_HUB") == "①|新회관|·|OLD_HUB"
expect boundaries("회관ㆍ본관") == "회관|ㆍ|본관"
expect boundaries("3-2구역-2.5층") == "3-2구역|-|2.5층"
expect boundaries("1.B동.") == "1|.|B동|."
expect boundaries("A-b-0-Z-z-9-a") == "A-b-0-Z-z-9-a"
expect boundaries("-1--2.B.가-3-가-") == "-|1|-|-|2|.|B|.|가-3-가|-"
expect boundaries("가-나-B 가나-3-가나 3가-1~~2") == "가|-|나|-|B| |가나|-|3|-|가나| |3가|-|1|~|~|2"

test "letters, marks and digits of every kind continue a word, and so does an underscore" {
  letters = "Aaǅʰ々館のㄱⅡⅳ〇"
  marks = "\u{301}\u{903}"
  char = each("{letters}{marks}3３_＿".char_list())
  expect boundaries("회관{char}관") == "회관{char}관"
}

test "punctuation, symbols, spaces and list numbers end a word" {
  char = each(",.·ㆍ/:;!?…~-–&+₩^※★①½¹\u{20dd}()‘’「」 \t\r\u{2028}\u{e000}😀".char_list())
  expect boundaries("회관{char}관") == "회관|{char}|관"
}

test "text that looks the same has the same spelling" {
  text = each(unicode.nfd("한빛 관"), "한빛\u{a0}관", "한빛\u{3000}관", "\u{feff}한\u{200b}빛 관")
  expect spelling(text) == "한빛 관".char_list()
}

// Line.new relies on this.
test "no syllable or printed ASCII character is invisible, or joins the one before it" {
  before = each('가', '\u{1100}', '\u{1161}', 'e', '=')
  (first, last) = each((' ', '~'), ('가', '힣'))
  for code in Int(first)..=Int(last) {
    char = Char.of(u32(code)) else panic("these are all characters")
    expect not unicode.is_default_ignorable(char) and unicode.compose_chars(before, char) is none
  }
}

test "every character that shows as a blank is read as a space" {
  widths =
    "\u{2000}\u{2001}\u{2002}\u{2003}\u{2004}\u{2005}\u{2006}\u{2007}\u{2008}\u{2009}\u{200a}"
  others = "\u{a0}\u{202f}\u{205f}\u{3000}"
  fillers = "\u{3164}\u{ffa0}"
  blank = each("{widths}{others}{fillers}".char_list())
  expect boundaries("회관{blank}이") == "회관| |이"
}

test "characters lead back to their bytes" {
  line = Line("\u{feff}a{unicode.nfd("회관")}\u{200b}은")
  expect line.source_of(Span { start: 1, end: 3 }) == Span { start: 4, end: 19 }
  expect line.source_of(Span { start: 3, end: 4 }) == Span { start: 22, end: 25 }
}
