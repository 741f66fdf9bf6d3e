import unicode

test "every syllable ends as Unicode's decomposition of it does" {
  for code in 0xac00..=0xd7a3 {
    syllable = Char.of(u32(code)) else panic("a syllable is a character")
    letters = unicode.nfd("{syllable}").char_list()
    expected = if letters is [_, _, final] { Int(final) - 0x11a7 } else { 0 }
    expect ending_of(syllable) == expected
  }
}

test "other characters have no ending" {
  expect ending_of(each('A', '3', 'ㄹ', '館', '\u{abff}', '\u{d7a4}')) is none
}

test "a consonant's letter names the ending of the syllables that it closes" {
  syllables = "각갂갃간갅갆갇갈갉갊갋갌갍갎갏감갑값갓갔강갖갗갘같갚갛".char_list()
  expect finals.map(letter => ending_named(letter)) == syllables.map(char => ending_of(char))
  expect ending_named('ㄹ') == ending_of('울')
  expect ending_named('ㅇ') == ending_of('동')
  expect ending_named(each('ㄸ', 'ㅏ', '를', 'l')) is none
}
