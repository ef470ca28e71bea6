import ./samples { Kind, sample_catalog }

fn for_charts(kind: Kind, built: Duration) -> Reuse? {
  of(sample_catalog().value, Sandbox { top: kind.id(), built }, Kind.charts.id())
}

test "a sandbox that would keep no setup is of use only if it's already of the right kind" {
  expect for_charts(:python, 0s) is none
  expect for_charts(:charts, 0s) == Reuse { kept: 0s, undone: 0s, is_same_kind: true }
}

test "the best keeps the most, then undoes the least, and then is of the right kind" {
  worst_first: List<(Kind, Duration)> = [
    (:rust, 4s),
    (:base, 1s),
    (:loops, 3.5s),
    (:python, 3s),
    (:charts, 3s),
  ]
  ranks = worst_first.filter_map(((kind, built)) => for_charts(kind, built)?.rank())
  expect ranks.is_sorted() and Set.of(ranks).size == 5
}
