// Names that are protected by their own row, or for containing their old name.
import unicode
import ../helpers { revised }

test "a name that's renamed to itself is protected" {
  expect revised(["한빛,누리", "한빛 은행,한빛 은행"], "한빛과 한빛 은행") == "누리와 한빛 은행"
}

test "a new name that contains the old one isn't renamed again" {
  expect revised(["회관,새 회관"], "회관과 새 회관") == "새 회관과 새 회관"
  expect revised(["회관,새 회관", "새 회관,센터"], "회관과 새 회관") == "새 회관과 센터"
}

test "a new name is protected even if the table stores the old one differently" {
  old_name = each(unicode.nfd("한빛 관"), "한빛\u{a0}관", "한\u{200b}빛 관")
  expect revised(["{old_name},새 한빛 관"], "한빛 관과 새 한빛 관") == "새 한빛 관과 새 한빛 관"
  expect revised(["한빛 관,새 {old_name}"], "새 한빛 관") == "새 한빛 관"
}

test "a row whose names differ only in how they're stored is a renaming" {
  expect revised(["한빛\u{a0}관,한빛 관"], "한빛\u{3000}관은") == "한빛 관은"
}

test "a new name isn't protected for sharing a syllable's first letters with the old one" {
  expect revised([unicode.nfd("누리,누린 회관"), "회관,센터"], "누린 회관") == "누린 센터"
}
