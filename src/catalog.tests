import ./samples { Kind, sample_catalog }

fn space_of(kinds: [Kind]) -> Int { sample_catalog().space_mb(kinds.map(kind => kind.id())) }

test "a stack runs from the base to the top" {
  layers = sample_catalog()
  expect layers.stack(Kind.charts.id()) == [Kind.base.id(), Kind.python.id(), Kind.charts.id()]
  expect layers.parent(Kind.charts.id()) == Kind.python.id()
  expect layers.parent(Kind.base.id()) is none
  expect layers.find("rust") == Kind.rust.id() and layers.find("cobol") is none
}

test "shared layers count once" {
  expect space_of([]) == 0
  expect space_of([:loops]) == 400 + 200 + 20 + 50
  expect space_of([:loops, :loops]) == 400 + 200 + 20 + 2 * 50
  expect space_of([:loops, :charts, :rust]) == 400 + 200 + 20 + 100 + 300 + 3 * 50
}

test "two kinds of sandbox share the setup of their common layers" {
  layers = sample_catalog()
  expect layers.setup_time(Kind.loops.id()) == 3.5s
  expect layers.shared_setup_time(Kind.loops.id(), Kind.charts.id()) == 3s
  expect layers.shared_setup_time(Kind.loops.id(), Kind.rust.id()) == 1s
}
