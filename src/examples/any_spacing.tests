// Variants with --any-spacing, which count as their listed names.
import unicode
import ../helpers { reported, revised }

test "a variant is renamed, and its particle corrected" {
  renamings = ["운영위원회,주민운영단", "위원회,협의체", "주민 공동 시설,쉼터", "타워 3,누리홀"]
  expect revised(
    renamings,
    "운영 위원회는 주민공동시설과 「주민 공동시설」을 타워3으로 옮깁니다.",
    any_spacing: true,
  ) == "주민운영단은 쉼터와 「쉼터」를 누리홀로 옮깁니다."
  expect revised(renamings, "위원회가 주민공동 시설(3층)은", any_spacing: true)
    == "협의체가 쉼터(3층)는"
}

test "a spacing that could be other words isn't a variant" {
  renamings = ["한빛,누리", "센터,회관", "센터 가,별관", "B 1,지하층"]
  expect revised(renamings, "한 빛이 B1은 센터가 센터 가는", any_spacing: true)
    == "한 빛이 B1은 회관이 별관은"
}

test "a variant stays whole in an address or a longer word, with a note" {
  renamings = ["주민 공동 시설,쉼터", "주민,조합원"]
  expect reported(
    renamings,
    "img/주민공동시설.png 입주민공동시설은 주민 공동시설물은 주민이",
    any_spacing: true,
  )
    == [
      `:1:5: note: "주민 공동 시설" isn't renamed in an address`,
      `:1:17: note: "주민" isn't renamed inside "입주민공동시설은"`,
      `:1:17: note: "주민 공동 시설" isn't renamed inside "입주민공동시설은"`,
      `:1:25: note: "주민 공동 시설" isn't renamed inside "주민 공동시설물은"`,
      ":1:35: 주민 → 조합원",
    ]
}

test "a variant has its listed name's reading, and needs the new name's" {
  expect revised(["타워 3,누리홀"], "타워3로 타워3으로", any_spacing: true) == "타워3로 누리홀로"
  expect revised(["청년 공방,LAB"], "청년공방은 닫습니다.", any_spacing: true) is none
}

test "a variant is found however it's stored, and the spaces around it stay" {
  text = each(unicode.nfd("운영 위원회"), "운영\u{a0}위원회", "운영\u{200b}\u{3164}위원회")
  expect revised(["운영위원회,주민 운영단"], "\u{3000} {text}는  \u{a0}", any_spacing: true)
    == "\u{3000} 주민 운영단은  \u{a0}"
  expect reported(["운영위원회,주민 운영단"], text, any_spacing: true)
    == [":1:1: 운영 위원회 → 주민 운영단"]
}

test "overlapping names are measured as they're written" {
  renamings = ["새 한빛 관 별채,누리", "별채관리소,쉼터"]
  expect revised(renamings, "새한빛관 별채 관리소", any_spacing: true) == "누리 관리소"
  expect revised(
    ["새 한 빛 별채,누리", "별채관리소동,쉼터"],
    "새한빛 별채 관리 소동",
    any_spacing: true,
  ) == "새한빛 쉼터"
}

test "a protected name's variant stays as it's written, with no note" {
  renamings = ["한빛,누리", "한빛은행본점,한빛은행본점", "한빛 은행 본점,한빛 은행 본점"]
  expect reported(renamings[..each(2, 3)], "한빛 은행본점은", any_spacing: true).is_empty()
}

test "text that's listed as it's written follows its own row" {
  renamings = ["우리동네,누리", "우리 동네,우리 동네"]
  expect revised(renamings, "우리 동네는 우리동네는", any_spacing: true) == "우리 동네는 누리는"
}

test "a variant of several rows is renamed if they have one new name" {
  new_name = each("누리홀", "주민 공동 시설", "주민공동시설")
  renamings = ["주민 공동 시설,{new_name}", "주민공동시설,{new_name}"]
  expect revised(renamings, "주민공동 시설은", any_spacing: true) == "{new_name}은"
}

test "a variant whose rows disagree is ambiguous, and holds back the names within it" {
  renamings = [
    "주민 공동 시설,{each("쉼터", "주민 공동 시설")}",
    "주민공동시설,누리홀",
    "시설,설비",
  ]
  expect reported(renamings, "주민공동시설은 주민공동 시설은 시설은", any_spacing: true) == [
    ":1:1: 주민공동시설 → 누리홀",
    `:1:9: note: "주민공동 시설" is ambiguous, and is left as it is: it could be "주민 공동 시설" or "주민공동시설"`,
    ":1:18: 시설 → 설비, 은 → 는",
  ]
}

test "an ambiguous variant has no effect on a name that only partly overlaps it" {
  renamings = ["주민 공동 시설,쉼터", "주민공동시설,누리홀", "시설 팀,설비반"]
  expect revised(renamings, "주민 공동 시설은 주민공동 시설 팀", any_spacing: true)
    == "쉼터는 주민공동 설비반"
}

test "a new name is protected if it is or contains a variant of its own old name" {
  renamings = [
    "한빛,누리",
    "한빛은행,한빛은행",
    "운영위원회,새 운영 위원회",
    "주민공동시설,주민 공동 시설",
  ]
  expect revised(
    renamings,
    "한빛 은행은 한빛과 새 운영 위원회는 새 운영위원회를, 운영 위원회가",
    any_spacing: true,
  ) == "한빛 은행은 누리와 새 운영 위원회는 새 운영위원회를, 새 운영 위원회가"
  expect reported(renamings, "주민 공동시설을 주민 공동 시설로", any_spacing: true)
    == [":1:1: 주민 공동시설 → 주민 공동 시설"]
}

test "a new name isn't protected for another name's variant, or text that has its own row" {
  renamings = each(
    ["운영위원회,협의회", "본부,새 운영 위원회"],
    ["운영 위원회,협의회", "운영위원회,새 운영 위원회"],
  )
  expect revised(renamings, "새 운영 위원회", any_spacing: true) == "새 협의회"
}

test "a variant that's split stays, with a note" {
  renamings = ["운영위원회,주민운영단", "위원회,협의체", "한빛 회관,누리홀", "회관,센터"]
  text = "운영\n위원회는 **운영** 위원회는\n> 한빛\n> 회관은 운영\n> > 위원회가 한빛\n>\n> 회관은 한빛회관으로\n"
  expect reported(renamings, text, any_spacing: true) == [
    `:1:1: note: "운영위원회" may be split here, and is left as it is`,
    `:2:8: note: "운영위원회" may be split here, and is left as it is`,
    `:3:3: note: "한빛 회관" may be split here, and is left as it is`,
    `:4:7: note: "운영위원회" may be split here, and is left as it is`,
    ":7:3: 회관 → 센터, 은 → 는",
    ":7:7: 한빛회관 → 누리홀, 으로 → 로",
  ]
}

test "a variant that has dropped one space and is split at another stays" {
  text = each("주민공동\n시설은", "주민공동  시설인", "A\nB동 시설은")
  expect revised(["주민 공동 시설,쉼터", "A  B 동 시설,쉼터", "시설,설비"], text, any_spacing: true)
    == text
}

test "a name is only split where a variant could have a space" {
  expect reported(
    ["운영위원회,주민운영단", "회,모임"],
    "운영위원\n회 운영 위\n원회",
    any_spacing: true,
  ) == [":2:1: 회 → 모임", `:3:2: note: "회" isn't renamed inside "원회"`]
}

test "a split name that's listed with that spacing follows its own row" {
  expect reported(["우리동네,누리", "우리 동네,우리 동네"], "우리\n동네", any_spacing: true)
    .is_empty()
}

test "a variant of several rows goes by the first that isn't protected" {
  renamings = [
    "주민 공동 시설,주민 공동 시설",
    "주민공동시설,주민 공동 시설",
    "주민 공동시설,주민 공동 시설",
  ]
  expect reported(renamings, "주민공동 시설물", any_spacing: true)
    == [`:1:1: note: "주민공동시설" isn't renamed inside "주민공동 시설물"`]
}
