test "reads a spreadsheet's export" {
  text = "\u{feff}New,note, old\r\n\"나, 다\",,\u{3000}가\u{200b}\r\n,a heading,\r\n\r\n,,라\r\n"
  expect rows(text, ["old", "new"])
    == [Row { line: 2, cells: ["가", "나, 다"] }, Row { line: 5, cells: ["라", ""] }]
}

test "a mistake has its line" {
  expect rows(each("", "가,나\n"), ["old"]) fails Mistake {
    line: 1,
    message: "the header has no column \"old\"",
  }

  expect rows("old\n가\n\"나\n", ["old"]) fails Mistake { line: 3, message: "a quote isn't closed" }
  expect rows("old\n가,나\n", ["old"]) fails Mistake { line: 2, .. }
  expect rows("old\n\"가\n나\"\n", ["old"]) fails Mistake {
    line: 2,
    message: "a cell has a line break or another control character",
  }
}
