import ./helpers { standard_particles }

fn is_spacing_for(text: Str, name: Str) -> Bool {
  is_spacing_of(text.char_list(), name.char_list(), particles.parse(standard_particles))
}

test "a space may be dropped beside a Hangul syllable" {
  name = each("주민 공동 시설", "타워 3", "B 동", "한 빛", "회관 (별채)", "옛   타워", "A  동")
  expect is_spacing_for(name.replace(" ", ""), name)
  expect not is_spacing_for("B1", "B 1") and not is_spacing_for("B 1", "B  1")
}

test "a space isn't dropped before a word that's an ending" {
  name = each("센터 가", "센터  가", "센터 으로부터", "센터 가 동", "B 에서", "센터 가(동)")
  expect not is_spacing_for(name.replace(" ", ""), name)
  expect is_spacing_for("센터 가", "센터  가")
}

test "a word that only starts with an ending isn't one" {
  name = each("센터 가동", "한빛 은행", "센터 가1", "센터 가-2")
  expect is_spacing_for(name.replace(" ", ""), name)
}

test "one space may be added, with two syllables on each side" {
  expect is_spacing_for(each("운영 위원회", "운영위 원회"), "운영위원회")
  text =
    each("운 영위원회", "운영위원 회", "운영 위 원회", "운영  위원회", " 운영위원회", "운영위원회 ")
  expect not is_spacing_for(text, "운영위원회")
  expect not is_spacing_for("한 빛", "한빛") and not is_spacing_for("타워 3동", "타워3동")
}

test "the syllables beside an added space are counted after any spaces are dropped" {
  expect is_spacing_for("새한 빛관", "새 한빛 관")
  expect not is_spacing_for("새 한 빛관", "새 한빛 관")
}

test "nothing but spaces may differ" {
  text = each("", "운영 위원", "운영 위원회의", "운영\t위원회", "운영 위윈회")
  expect not is_spacing_for(text, "운영위원회")
}
