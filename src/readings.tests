import unicode
import ./sheet { Mistake }

const supplied = """
  written,reading
  0,영
  1,일
  3,삼
  B,비
  HUB,허브
  Zone 3,존 쓰리
  누리(별관),누리
  館,관
  """

table Known           | spelled: Str   | sounds_like: Char {
  hangul_name         | "누리센터"     | '터'
  quoted              | "「‘누리관’」" | '관'
  digit_after_hangul  | "타워1"        | '일'
  digit_after_space   | "타워 3"       | '삼'
  digit_in_brackets   | "타워(3)"      | '삼'
  latin_word          | "청년HUB"      | '브'
  longest_reading     | "누리 Zone 3"  | '리'
  reading_over_hangul | "누리(별관)"   | '리'
  hanja               | "누리館"       | '관'
}

test "a name ends as its last syllable or its reading does" {
  known = each(Known.all)
  expect parse(supplied).ending_of(known.spelled) == hangul.ending_of(known.sounds_like)
}

test "a reading isn't guessed from part of a number or a word" {
  name = each("타워10", "타워 2.0", "MP3", "LAB", "hub", "누리+", "누리 7", "」", "")
  expect parse(supplied).ending_of(name) is none
}

test "a reading isn't guessed from part of a Hangul word, or of a code" {
  readings = parse("written,reading\n관,가\n2,이\n000,영영영")
  expect readings.ending_of("누리관") == hangul.ending_of('관')
  expect readings.ending_of(each("구역3-2", "B-2", "1,000", "누리_2", "新2")) is none
}

test "a reading applies after a closing bracket or quote" {
  expect parse(supplied).ending_of(each("(주)HUB", "‘누리’HUB")) == hangul.ending_of('브')
}

test "a reading may be decomposed, or repeated with the same ending" {
  readings = parse("written,reading\n1,{unicode.nfd("일")}\n1,넘버 일\n")
  expect readings.ending_of("타워1") == hangul.ending_of('일')
}

test "mistakes in the table are refused" {
  expect parse("written,reading\n3,three") fails Mistake {
    line: 2,
    message: "a reading has to end in a Hangul syllable",
  }

  expect parse("written,reading\n,삼") fails Mistake { line: 2, .. }
  expect parse("written,reading\n3,삼\n3,쓰리") fails Mistake {
    line: 3,
    message: "\"3\" already has a reading that ends differently",
  }
}
