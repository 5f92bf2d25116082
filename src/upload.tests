type Small = Int where 0 <= it < 16

fn span(start: Offset, end: Offset) -> Span { Span { start, end } }

test "a part that overlaps earlier ones commits only what's new" {
  var upload = Upload(100, [0; 32])
  expect upload.commit(span(20, 40)) == [span(20, 40)]
  expect upload.commit(span(20, 40)).is_empty()
  expect upload.commit(span(10, 60)) == [span(10, 20), span(40, 60)]
  expect upload.gaps == [span(0, 10), span(60, 100)]
}

test "the gaps are in order, and agree with a flag for each byte" (parts: List<(Small, Small)>) {
  var upload = Upload(16, [0; 32]), has_come = [false; 16]
  for (a, b) in parts {
    part = span(min(a, b), max(a, b) + 1)
    fresh = has_come[part.start..part.end].count(it => not it)
    for at in part.start..part.end { has_come[at] = true }

    expect upload.commit(part).sum(piece => piece.size()) == fresh
    expect upload.missing_size() == has_come.count(it => not it)
    for i in 1..upload.gaps.size { expect upload.gaps[i - 1].end < upload.gaps[i].start }
  }
}
