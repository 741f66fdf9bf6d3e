// Puts names in and beside addresses, against a table and a plain rule for what makes one.
import ../document
import ../helpers { tables_of }
import ./notices { Noun, Phrase, Suffix, notice_tables, phrase_text }

// What stands on each side of a name, and whether that makes an address of it.
table Setting | before: Str           | after: Str     | is_address: Bool {
  picture     | "img/"                | ".png"         | true
  file        | ""                    | ".HWP"         | true
  folder      | "../"                 | "/안내-1.a"    | true
  mail        | ""                    | "@example.org" | true
  page        | "http://intranet/"    | ""             | true
  query       | "example.org/찾기?q=" | "&쪽=2"        | true
  redirect    | ""                    | "=ftp://서버"  | true
  bare_path   | "docs/"               | "/안내"        | false
  sentences   | "끝."                 | ".다음"        | false
  numbered    | "1./"                 | "/v2.0"        | false
  one_slash   | "C:/"                 | "//:/"         | false
}

test "a name stays with its particle just where it's in an address, and its neighbors don't" {
  tables = notice_tables()
  setting = each(Setting.all)
  for bound in " \u{a0}\t\n\"'‘’「」<>\{},，*|`".chars {
    for noun in Noun.all {
      for suffix in [Suffix.bare, Suffix.topic] {
        phrase = Phrase.noun(noun, :plain, [], suffix)
        original = setting.before + phrase_text(phrase, is_renamed: false) + setting.after
        renamed = setting.before + phrase_text(phrase, is_renamed: true) + setting.after
        expected = if setting.is_address { original } else { renamed }
        expect document.revise("회관은{bound}{original}{bound}회관은", tables).text
          == "센터는{bound}{expected}{bound}센터는"
      }
    }
  }
}

// Whether, up to the first space, there's a sign outside all the parentheses that open.
fn makes_address(sequel: Str) -> Bool {
  var rest = sequel.cut(' ').0.replace("（", "(").replace("）", ")")
  while rest.cut_last('(') is (before, some(inside)) {
    rest = "{before}_{inside.cut(')').1 else ""}"
  }

  rest.contains(".a") or rest.contains("://")
}

test "of all that may follow a name, just a sign outside later parentheses makes an address" {
  tables = tables_of(["회관,센터"])
  pieces = ["", "(", ")", "（", "）", ".a", "://", "/1", " "]
  start = "{each(pieces)}{each(pieces)}"
  for third in pieces {
    for fourth in pieces {
      for fifth in pieces {
        sequel = "{start}{third}{fourth}{fifth}"
        revision = document.revise("회관{sequel}", tables)
        is_address = makes_address(sequel)
        expect revision.text == if is_address { "회관{sequel}" } else { "센터{sequel}" }
        expect revision.findings.any(found => found.outcome == :in_address("회관")) == is_address
      }
    }
  }
}
