import ./samples { blocking, train }

// Each text lists one incident's blocked sections.
fn leads_of(blocked: [Str], routes: [Str]) -> List<Size> {
  Board(
    blocked.map(sections => blocking("ina", sections)),
    routes.map(route => train(10, route)),
  ).leads
}

test "incidents are combined by a section, a train or a station" {
  expect leads_of(["A-B", "A-B"], []) == [0, 0]
  expect leads_of(["A-B", "C-D"], ["A B C D"]) == [0, 0]
  expect leads_of(["A-B", "C-D"], ["A B X", "C D X"]) == [0, 0]
}

test "a station that a train starts from or passes through combines nothing" {
  expect leads_of(["A-B", "C-D"], ["X A B", "X C D"]) == [0, 1]
  expect leads_of(["A-B", "C-D"], ["A B X", "C D (X) Y"]) == [0, 1]
}

test "a newer incident can bridge two others, which part again without it" {
  routes = ["A B C", "D E F"]
  expect leads_of(["A-B", "D-E", "B-C E-F"], routes) == [0, 0, 0]
  expect leads_of(["A-B", "D-E", "E-F"], routes) == [0, 1, 1]
  expect leads_of(["A-B", "D-E"], routes) == [0, 1]
}
