fn winners_of(pairs: [(Size, Size)]) -> List<(Size, Size)> {
  spans = pairs.map(((start, end)) => Span { start, end })
  keep_longest(spans).map(span => (span.start, span.end))
}

expect winners_of([]).is_empty()

test "the longest wins, wherever it starts" {
  expect winners_of([(0, 2), (0, 5), (3, 5)]) == [(0, 5)]
  expect winners_of([(0, 4), (2, 9)]) == [(2, 9)]
}

test "the earlier wins a tie" { expect winners_of([(2, 6), (0, 4)]) == [(0, 4)] }

test "a span that only overlaps a loser is kept" {
  expect winners_of([(4, 9), (1, 5), (0, 2), (9, 10)]) == [(0, 2), (4, 9), (9, 10)]
}
