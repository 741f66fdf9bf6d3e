// Names that start a word, but whose last word goes on past them, as in 한빛 회관인.
import ../helpers { noted_in_words, revised }

test "a name whose last word runs on is left whole, with a note" {
  renamings = ["한빛,누리", "한빛 회관,누리홀"]
  text = "장소가 한빛 회관인 경우 한빛은 한빛 회관으로 갑니다."
  expect revised(renamings, text) == "장소가 한빛 회관인 경우 누리는 누리홀로 갑니다."
  expect noted_in_words(renamings, text) == ["한빛 회관"]
}

test "a protected name that runs on is left whole" {
  renamings = ["한빛,누리", "한빛 은행,한빛 은행"]
  text = "한빛 은행장이 한빛을 찾았습니다."
  expect revised(renamings, text) == "한빛 은행장이 누리를 찾았습니다."
  expect noted_in_words(renamings, text) == ["한빛 은행"]
}

test "a new name that contains the old one and runs on is left whole" {
  renamings = ["조합,조합 사무소"]
  text = "조합은 조합 사무소내 흡연을 금합니다."
  expect revised(renamings, text) == "조합 사무소는 조합 사무소내 흡연을 금합니다."
  expect noted_in_words(renamings, text) == ["조합 사무소"]
}

test "a longer name only holds a shorter one back if it starts a word" {
  renamings = ["한빛,누리", "한빛 관,새터", "회관,새 회관"]
  text = "한빛 관리소는 밤새 회관을 지킵니다."
  expect revised(renamings, text) == "한빛 관리소는 밤새 새 회관을 지킵니다."
  expect noted_in_words(renamings, text) == ["한빛 관"]
}

test "a protected name that runs on only gets a note if it held back a renaming" {
  renamings = [
    "한빛,누리",
    "한빛 은행,한빛 은행",
    "한빛 은행 본점,한빛 은행 본점",
    "구 청사,구 청사",
  ]
  expect noted_in_words(renamings, "구 청사내, 한빛 은행 본점장").is_empty()
}

test "a name that only partly overlaps one that runs on is treated as any other" {
  renamings = ["한빛,누리", "한빛 관,새터", "관리소,사무소", "새 한빛,새누리"]
  expect revised(renamings, "한빛 관리소, 새 한빛 관장") == "한빛 사무소, 새누리 관장"
  expect noted_in_words(renamings, "한빛 관리소") == ["한빛 관"]
}

test "a name that runs on gets its note even if part of it is renamed as another name" {
  renamings = ["한빛 관,새터", "관리소,사무소"]
  expect revised(renamings, "한빛 관리소") == "한빛 사무소"
  expect noted_in_words(renamings, "한빛 관리소") == ["한빛 관"]
}

test "a name that's held back still wins over a shorter one that overlaps it" {
  renamings = ["새 한빛,새누리", "한빛 회관,누리홀", "한빛 회관 별채,타워1"]
  expect revised(renamings, "새 한빛 회관 별채인") == "새 한빛 회관 별채인"
}

test "a name that's held back isn't taken for a particle" {
  renamings = ["회관,센터", "이 대표,박 대표", "이 대표 선거,대표 선거"]
  expect revised(renamings, "[회관]이 대표 선거일") == "[센터]이 대표 선거일"
}

test "listing the whole phrase settles a name that seems to run on" {
  renamings = ["한빛,누리", "한빛 관,새터", "한빛 관리소,누리 관리소"]
  expect revised(renamings, "한빛 관리소는") == "누리 관리소는"
  expect noted_in_words(renamings, "한빛 관리소는").is_empty()
}
