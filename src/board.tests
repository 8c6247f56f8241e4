import ./samples { blocking, train }

// Each text lists one incident's blocked sections.
fn leads_of(blocked: [Str], routes: [Str]) -> List<Size> {
  Board(
    blocked.map(sections => blocking("ina", sections)),
    routes.map(route => train(10, route)),
  ).leads
}

test "incidents are combined by a section, a train or a station" {
  expect leads_of(["A-B", "A-B"], []) == [0, 0]
  expect leads_of(["A-B", "C-D"], ["A B C D"]) == [0, 0]
  expect leads_of(["A-B", "C-D"], ["A B X", "C D X"]) == [0, 0]
}

test "a station that a train starts from or passes through combines nothing" {
  expect leads_of(["A-B", "C-D"], ["X A B", "X C D"]) == [0, 1]
  expect leads_of(["A-B", "C-D"], ["A B X", "C D (X) Y"]) == [0, 1]
}

test "a newer incident can bridge two others, which part again without it" {
  routes = ["A B C", "D E F"]
  expect leads_of(["A-B", "D-E", "B-C E-F"], routes) == [0, 0, 0]
  expect leads_of(["A-B", "D-E", "E-F"], routes) == [0, 1, 1]
  expect leads_of(["A-B", "D-E"], routes) == [0, 1]
}

// The answer has to be the same whichever was opened first.
fn are_combined(a: Incident, b: Incident, trains: [Train]) -> Bool {
  leads = Board([a, b], trains).leads
  expect Board([b, a], trains).leads == leads
  leads == [0, 0]
}

test "blockages of a section are combined if each starts before the other ends" {
  morning = blocking("ina", "A-B", until: 12)
  expect are_combined(morning, blocking("ivo", "A-B", hour: 11, until: 13), [])
  expect are_combined(morning, blocking("ivo", "A-B", hour: 10, until: 11), [])
  expect not are_combined(morning, blocking("ivo", "A-B", hour: 12, until: 13), [])
  expect not are_combined(morning, blocking("ivo", "A-B", hour: 12), [])
}

test "one leg combines the blockages that it runs into, though they share no moment" {
  (morning, noon) = (blocking("ina", "A-B", until: 12), blocking("ivo", "A-B", hour: 12, until: 13))
  expect are_combined(morning, noon, [train(11, "A B")])
}

test "times at a station are combined if they share a moment, even between stops" {
  (a, b) = (blocking("ina", "A-X", hour: 0, until: 23), blocking("ivo", "B-X", hour: 0, until: 23))
  hour = each(9..=13)
  trains = [train(10, "A X"), train(12, "A X"), train(hour, "B X")]
  expect are_combined(a, b, trains) == (10 <= hour <= 12)
}

test "any blockage with no end makes its incident's times endless, but no earlier" {
  var endless = blocking("ina", "A-X", until: 23)
  endless.blocks["Y-Z"] = blocking("ina", "Y-Z").blocks["Y-Z"]
  other = blocking("ivo", "B-X", hour: 0, until: 23)
  expect are_combined(endless, other, [train(10, "A X"), train(20, "B X")])
  expect not are_combined(endless, other, [train(10, "A X"), train(9, "B X")])
}

test "combined incidents keep their own times, so another fits between them" {
  incidents = [
    blocking("ina", "A-X Y-Z", until: 23),
    blocking("ivo", "B-X Y-Z"),
    blocking("ute", "C-X", until: 23),
  ]

  expect Board(incidents, [train(10, "A X"), train(14, "B X"), train(12, "C X")]).leads == [0, 0, 2]
}
