// Checks tables/particles.csv, which users start from, against grammar that's written out here.
// A row or an ending that's added to the table has to be added here too.
import ./document
import ./helpers { standard_particles, tables_of }
import ./sheet

// A whole ending, as it's written after each kind of syllable.
data Forms { vowel: Text, rieul: Text, other_consonant: Text }

// Each is a form after a vowel, and then the one after any consonant.
const pairs = """
  는/은 는커녕/은커녕 가/이 를/을 와/과 와는/과는 와도/과도 와의/과의 와만/과만 와만의/과만의
  예요/이에요 여/이어 여서/이어서 여도/이어도 여야/이어야
  """

// These gain 으 after any consonant but ㄹ.
const gain_eu = """
  로 로는 로도 로만 로만은 로의 로까지 로라도 로서 로서는 로서도 로서의 로써 로써는
  로부터 로부터는 로부터도 로부터의
  """

// These gain 이 after any consonant.
const gain_i = """
  나 나마 랑 랑은 랑도 든 든지 든가 란 야 야말로 면 면서
  라 라고 라고는 라고도 라는 라도 라면 라며 라서 라야
  """

// So do these, but an 이 that's there already is kept, as it's also right after a vowel.
const keep_i = "다 며 지만"

// In the past tense, 이었 is shortened to 였 after a vowel.
const past = """
  였 였다 였다가 였다고 였다는 였다면 였던 였고 였는데 였으나 였으며 였으므로 였지만 였을 였음
  였습니다 였어요
  """

const never_change = """
  이므로 이고 이거나 이기 이기에 이기도 입니다 입니까 인데 인지 임을 의 도
  에 에는 에도 에만 에의 에나 에까지 에다가
  에서 에서는 에서도 에서만 에서의 에서나 에서부터 에서부터는 에서까지 에서라도 에서조차
  에게 에게는 에게도 에게만 에게서 에게로 에게까지 한테 한테는 한테도 한테만 한테서
  께 께는 께도 께서 께서는 께서도 만 만은 만이 만을 만의 만도 만으로 만으로는 만으로도
  까지 까지는 까지도 까지만 까지의 까지가 까지를 까지로 부터 부터는 부터도 부터의 부터가
  보다 보다는 보다도 처럼 같이 만큼 만큼은 만큼의 만큼도 마다 마다의 마저 마저도 조차 조차도
  밖에 밖에는 뿐 뿐만 뿐이다 뿐입니다
  들 들은 들이 들을 들과 들과의 들도 들만 들의 들에 들에는 들에도 들에서 들에서는 들에게 들에게는
  들께 들께서 들께서는 들로 들로부터
  """

fn forms(vowel: Str, consonant: Str) -> Forms {
  Forms { vowel, rieul: consonant, other_consonant: consonant }
}

// The endings whose form is settled by the syllable before them.
fn settled_endings() -> List<Forms> {
  pairs.words().map(pair => forms(pair.cut('/').0, pair.cut('/').1 else panic("that's a pair")))
    + gain_eu.words().map(word => Forms { vowel: word, rieul: word, other_consonant: "으{word}" })
    + gain_i.words().map(word => forms(word, "이{word}"))
    + past.words().map(word => forms(word, word.replace("였", "이었")))
    + never_change.words().map(word => forms(word, word))
}

// A syllable with each of the 28 endings.
const syllables = "가각갂갃간갅갆갇갈갉갊갋갌갍갎갏감갑값갓갔강갖갗갘같갚갛".char_list()

fn Forms.after(self, syllable: Char) -> Str {
  match syllable {
    '가' => @vowel
    '갈' => @rieul
    else => @other_consonant
  }
}

test "the table gives every ending its right form, after every final consonant" {
  other = each(syllables)
  for (from, to) in [('가', other), ('갈', other), ('간', other), (other, '가'), (other, '간')] {
    endings = settled_endings()
    original = endings.map(ending => "옛{from}{ending.after(from)}").join("\n")
    revised = document.revise(original, tables_of(["옛{from},새{to}"])).text else ""
    expect revised.lines().size == endings.size
    for at, line in revised.lines() { expect line == "새{to}{endings[at].after(to)}" }
  }
}

test "an optional 이 is added where it's needed, and kept where it's right" {
  tables = tables_of(["회관,센터", "위원회,운영단", "본부,누리홀"])
  for word in keep_i.words() {
    expect document.revise("위원회{word} 본부{word} 회관이{word} 위원회이{word}", tables).text
      == "운영단이{word} 누리홀이{word} 센터이{word} 운영단이{word}"
  }

  expect document.revise("위원회이면 위원회이면서", tables).text == "운영단이면 운영단이면서"
}

test "every ending that's written in both forms stays, whatever sets them apart" {
  tables = tables_of(["회관,센터", "위원회,운영단", "공방,LAB"])
  (before, between, after) = each(
    ("", "(", ")"),
    ("", "（", "）"),
    ("", "[", "]"),
    ("", "［", "］"),
    ("", "〔", "〕"),
    ("(", ")", ""),
    ("（", "）", ""),
    ("[", "]", ""),
    ("［", "］", ""),
    ("〔", "〕", ""),
    ("", "/", ""),
    ("", "\u{ff0f}", ""),
  )
  for ending in settled_endings().filter(one => one.vowel != one.other_consonant) {
    both = "{before}{ending.other_consonant}{between}{ending.vowel}{after}"
    expect document.revise("회관{both} 위원회{both} 공방{both}", tables).text
      == "센터{both} 운영단{both} LAB{both}"
  }
}

test "after an optional (이), just the endings whose other form begins with 이 stay" {
  tables = tables_of(["회관,센터", "위원회,운영단", "공방,LAB"])
  optional = each("", "’", "(3층)") + each("(이)", "（이）", "[이]", `\(이\)`)
  for ending in settled_endings() + keep_i.words().map(word => forms(word, "이{word}")) {
    both = "{optional}{ending.vowel}"
    if ending.other_consonant.starts_with("이") {
      revision = document.revise("회관{both} 위원회{both} 공방{both}", tables)
      expect revision.text == "센터{both} 운영단{both} LAB{both}"
      expect revision.findings.all(found => found.outcome is :renamed(_, none))
    } else {
      expect document.revise("위원회{both}", tables).text
        == "운영단{optional}{ending.other_consonant}"
    }
  }

  // One row has 이면 for both its forms.
  expect document.revise("회관{optional}이면", tables).text == "센터{optional}이면"
}

test "every ending follows the new name past every label" {
  tables = tables_of(["회관,센터", "위원회,운영단"])
  label = each("가나다라마바사아자차카타파하".char_list())
  for (open, close) in [("(", ")"), ("（", "）"), ("[", "]"), ("［", "］"), ("〔", "〕")] {
    aside = "{open}{label}{close}"
    for Forms { vowel, other_consonant, .. } in settled_endings() {
      expect document.revise("회관{aside}{other_consonant} 위원회{aside}{vowel}", tables).text
        == "센터{aside}{vowel} 운영단{aside}{other_consonant}"
    }
  }
}

// Any other would let a name be renamed inside a longer word.
test "the table has no other endings" {
  var known = Set<Text>()
  for ending in settled_endings() { known.extend([ending.vowel, ending.other_consonant]) }
  for word in keep_i.words() { known.extend(["{word}", "이{word}"]) }
  for row in sheet.rows(standard_particles, ["after_consonant", "after_vowel", "followed_by"]) {
    for form in row.cells[..2] {
      expect known.has(form)
      for tail in row.cells[2].words() { expect known.has("{form}{tail}") }
    }
  }
}
