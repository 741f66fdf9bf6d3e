// Chooses among names that overlap.
import ./line { Span }

// Returns the spans that win, in the order of the text. Of two of one size, the earlier wins.
pub fn keep_longest(spans: [Span]) -> List<Span> {
  claim every winner in result { spans.has(winner) }
  claim are_apart(result)
  claim are_in_order(result)

  // A span only ever gives way to a winner that's longer, or as long and earlier.
  claim every span in spans { result.has(span) or gives_way(span, result) }

  longest_first = spans.sorted_by(span => (-span.size(), span.start))
  var winners = List<Span>(), owners = Map<Int, Span>()
  for done, span in longest_first {
    invariant every winner in winners { longest_first[..done].has(winner) }
    invariant every at, owner in owners { winners.has(owner) and owner.start <= at < owner.end }

    invariant every winner in winners {
      every at in winner.start..winner.end { owners.has(at) }
    }

    invariant every seen in longest_first[..done] { winners.has(seen) or gives_way(seen, winners) }

    if not is_vacant(owners, span) { continue }

    // A winner that overlapped this span would own the first position that they share.
    prove every winner in winners {
      if overlap(span, winner) { owners.has(max(span.start, winner.start)) }
    }

    occupy(edit owners, span)
    winners.push(span)
  }

  winners.sorted_by(winner => winner.start)
}

fn is_vacant(owners: Map<Int, Span>, span: Span) -> Bool {
  claim result == every at, _ in owners { not (span.start <= at < span.end) }

  every at in span.start..span.end { not owners.has(at) }
}

// Records that `span` has won each of its positions.
fn occupy(edit owners: Map<Int, Span>, span: Span) {
  claim every at: Int {
    owners.get(at) == if span.start <= at < span.end { span } else { (old owners).get(at) }
  }

  for at in span.start..span.end { owners[at] = span }
}

pub fn names_within(outer: Span, names: [Span]) -> [Span] {
  proved require are_sorted_names(names)
  claim every name: Span {
    result.has(name) == (names.has(name) and lies_within(name, outer))
  }

  rest = names[names.partition_point(name => name.start < outer.start)..]
  rest[..rest.partition_point(name => name.end <= outer.end)]
}

pub spec fn lies_within(inner: Span, outer: Span) -> Bool {
  outer.start <= inner.start < outer.end and inner.end <= outer.end
}

pub spec fn is_in_any(spans: [Span], at: Int) -> Bool {
  any span in spans { span.start <= at < span.end }
}

pub spec fn overlap(a: Span, b: Span) -> Bool { max(a.start, b.start) < min(a.end, b.end) }

pub spec fn are_apart(spans: [Span]) -> Bool {
  every a in spans {
    every b in spans { a == b or not overlap(a, b) }
  }
}

pub spec fn are_in_order(spans: [Span]) -> Bool {
  every later in 0..spans.size {
    every earlier in 0..later { spans[earlier].start <= spans[later].start }
  }
}

pub spec fn are_sorted_names(spans: [Span]) -> Bool {
  are_in_order(spans) and are_apart(spans) and every span in spans { span.start < span.end }
}

pub spec fn gives_way(span: Span, winners: [Span]) -> Bool {
  any winner in winners { overlap(span, winner) and beats(winner, span) }
}

spec fn beats(a: Span, b: Span) -> Bool {
  lead = (a.end - a.start) - (b.end - b.start)
  lead > 0 or (lead == 0 and a.start < b.start)
}
