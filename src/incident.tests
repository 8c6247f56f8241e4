import ./samples { blocking, train }

fn affected(incident: Incident, route: Str) -> Text {
  incident.affected_stations(train(10, route)).keys().join(" ")
}

test "only the stops beyond the blockage are affected, in either direction" {
  incident = blocking("ina", "ASD-BKL")
  expect affected(incident, "AMR ASD (BKL) UT HT") == "UT HT"
  expect affected(incident, "HT UT BKL ASD AMR") == "ASD AMR"
  expect affected(incident, "BKL UT HT") == ""
}

test "a train that has left the section isn't affected, but one that's just leaving is" {
  expect affected(blocking("ina", "ASD-BKL", hour: 12), "ASD BKL UT HT") == ""
  expect affected(blocking("ina", "ASD-BKL", hour: 11), "ASD BKL UT HT") == "BKL UT HT"
}

test "a train that comes back to a station is affected there" {
  expect affected(blocking("ina", "BKL-UT"), "ASD BKL UT BKL ASD") == "UT BKL ASD"
  expect affected(blocking("ina", "ASD-BKL", hour: 12), "ASD BKL UT BKL ASD") == "ASD"
}

test "a train that enters the section as its blockage ends isn't affected" {
  expect affected(blocking("ina", "ASD-BKL", until: 10), "ASD BKL UT HT") == ""
  expect affected(blocking("ina", "BKL-UT", until: 11), "ASD BKL UT HT") == ""
}

test "all the stops beyond a caught leg are affected, however long after the end" {
  expect affected(blocking("ina", "ASD-BKL", until: 11), "ASD BKL UT HT") == "BKL UT HT"
}

test "each use of a section is judged alone" {
  route = "ASD BKL UT HT UT BKL ASD"
  expect affected(blocking("ina", "ASD-BKL", hour: 12, until: 15), route) == ""
  expect affected(blocking("ina", "ASD-BKL", hour: 12, until: 16), route) == "ASD"
}
