import ./samples { at_hour, blocking, train }

fn hours(first: Int, last: Int) -> Span? { Span { first: at_hour(first), last: at_hour(last) } }

test "each incident's time runs from the earliest to the latest stop that it affects" {
  trains = [train(12, "A B C"), train(14, "A B C"), train(10, "A B C"), train(11, "A B (C) D")]
  incidents: List<Incident> = [
    blocking("ina", "A-B", until: 15),
    blocking("ivo", "A-B", hour: 12, until: 13),
    blocking("ute", "C-D", until: 15),
  ]

  times = find(Blockages(incidents), trains)
  expect times["C"] == [hours(12, 16), hours(14, 14), none]
  expect not times.has("A")
}

test "of a train's two stops at a station, only one beyond the caught leg counts" {
  times =
    find(Blockages([blocking("ina", "A-B"), blocking("ivo", "B-C")]), [train(10, "A B C B A")])
  expect times["B"] == [hours(11, 13), hours(13, 13)]
  expect times["A"] == [hours(14, 14), hours(14, 14)]
}
