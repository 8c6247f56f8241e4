import ./samples { blocking, editor, train }

// Names the editor at each of the route's stops, when the sample trains run too.
fn editors(incidents: [Incident], route: Str) -> Text {
  run = train(10, route)
  board = Board(incidents, samples.trains().map(entry => entry.1) + [run])
  run.stops().map(stop => decide(board, run, stop.station, editor("lotte")).editor.name).join(" ")
}

test "an incident's editor takes a train's downstream stops, and no other train's" {
  incidents = [blocking("ina", "ASD-BKL")]
  expect editors(incidents, "AMR ASD (BKL) UT HT") == "lotte lotte ina ina"
  expect editors(incidents, "RTD GD UT HT") == "lotte lotte lotte lotte"
}

test "the older incident's editor speaks for both, until that one is cleared" {
  (older, newer) = (blocking("ina", "ASD-BKL"), blocking("ivo", "GD-RTD"))
  expect editors([older, newer], "RTD GD UT") == "lotte ina ina"
  expect editors([newer], "RTD GD UT") == "lotte ivo ivo"
}
