// Scenes in which a controller marks a section that the incident already blocks.
import sim
import server/scenarios { wait }
import ./arnhem_line { count_announced }
import ./samples { at, tuesday }
import ./scenes { Crew, announce, column, load_railway, onward, refuses, with_server }
import ./utrecht_trains { load_one_train, load_seven_trains }

with scenarios

test "marking a section again keeps the earlier start" {
  with_server(() => {
    crew = load_railway()
    path = "/incidents/" + crew.open("ina", ["ASD-BKL"])
    wait(12h)
    for (since, trains) in [
      ("null", 2),
      (`"2027-03-01T06:00:00+01:00"`, 3),
      (`"9999-01-01T00:00:00Z"`, 3),
    ] {
      expect crew.cor.post("{path}/sections", `{"sections":["ASD-BKL"],"since":` + since + "}")
          .status()
        == 200
      expect crew.cor.get(path).int_at("trains.size") == trains
    }
  })
}

test "track that's marked for tomorrow and fails today catches today's trains" {
  with_server(() => {
    crew = load_one_train()
    path = "/incidents/" + crew.open("ina", ["ASD-BKL"], since: samples.at_hour(25))
    expect announce(crew.ute, "1", "UT", "Op tijd") == 200

    reply = crew.cor.post("{path}/sections", `{"sections":["ASD-BKL"]}`)
    expect reply.text_at("incident.blocks.0.since").starts_with("2027-03-01T09:00:")
    expect reply.text_at("lapsed.lapses.0.reason") == "taken_over"
    expect crew.ute.get("/trains/2027-03-01/1").text_at("stops.1.editor") == "ina"
  })
}

test "spreading a blockage with a later start releases no train" {
  with_server(() => {
    crew = load_one_train()
    path = "/incidents/" + crew.open("ina", ["ASD-BKL"], since: samples.at_hour(9))
    expect announce(crew.ina, "1", "UT", "Rijdt niet") == 200

    body = `{"sections":["ASD-BKL","BKL-UT"],"since":"2027-03-01T10:00:00Z"}`
    reply = crew.cor.post("{path}/sections", body)
    expect reply.int_at("lapsed.count") == 0
    expect reply.text_at("incident.blocks.0.since") == "2027-03-01T09:00:00.000Z"
    expect reply.text_at("incident.blocks.1.since") == "2027-03-01T10:00:00.000Z"
  })
}

test "marking a section again keeps the earlier start and the later end" {
  with_server(() => {
    crew = load_seven_trains()
    id = crew.open("ina", ["ASD-BKL"], at("09:00"), at("09:05"))
    expect crew.incident(id).json_at("trains")
      == `[{"date":"2027-03-01","number":"1","stations":["UT"]}]`

    expect crew.mark(id, ["ASD-BKL", "BKL-UT"], at("11:00"), at("11:30")).status() == 400
    expect crew.mark(id, ["ASD-BKL"], at("09:05"), at("11:00")).status() == 200
    expect crew.mark(id, ["ASD-BKL", "BKL-UT"], at("11:00"), at("11:30")).status() == 200
    expect crew.periods(id) == "09:00-11:30 11:00-11:30" and crew.trains(id) == "1 2 3"

    before = crew.incident(id).body
    expect crew.mark(id, ["ASD-BKL"], at("09:10"), at("09:15")).status() == 200
    expect crew.incident(id).body == before

    // Once it has no end, a request that has one doesn't give it one.
    for until in [none, some(at("09:15"))] {
      expect crew.mark(id, ["ASD-BKL"], at("09:10"), until).status() == 200
      expect crew.periods(id) == "09:00- 11:00-11:30" and crew.trains(id) == "1 2 3 4"
    }
  })
}

// Ina's works block BKL-UT, and Lotte has announced the 15:00 train. Returns their id too.
fn plan_works(since: Moment, until: Moment?) -> (Crew, Text) {
  crew = arnhem_line.load()
  id = crew.open("ina", ["BKL-UT"], since, until)
  expect onward(crew.lotte, "2", "ASD", "Op tijd").status() == 200
  (crew, id)
}

test "two nights of works don't block the day between" {
  with_server(() => {
    (crew, id) = plan_works(at("01:00"), at("05:00"))
    reply = crew.mark(id, ["BKL-UT"], at("01:00", tuesday), at("05:00", tuesday))
    expect count_announced(crew.lotte, "2") == 5
    expect refuses(reply, "sections[0]") and reply.contains("open another incident")
  })
}

test "periods that leave a gap are refused whole, and those that touch are joined" {
  with_server(() => {
    (crew, id) = plan_works(at("09:00"), at("10:00"))
    tomorrow = crew.mark(id, ["UT-ED", "BKL-UT"], at("09:00", tuesday), at("10:00", tuesday))
    expect refuses(tomorrow, "sections[1]")
    expect refuses(crew.mark(id, ["BKL-UT"], at("10:00:01"), none), "sections[0]")
    expect refuses(crew.mark(id, ["BKL-UT"], at("08:00"), at("08:59:59")), "sections[0]")
    expect refuses(crew.mark(id, ["BKL-UT", "BKL-UT"], at("11:00"), none), "sections[0]")
    expect refuses(crew.mark(id, ["BKL-UT", "XX"], at("11:00"), none), "sections[1]")
    expect crew.periods(id) == "09:00-10:00"

    expect crew.mark(id, ["BKL-UT"], at("10:00"), at("11:00")).status() == 200
    expect crew.mark(id, ["BKL-UT"], at("08:00"), at("09:00")).status() == 200
    expect crew.periods(id) == "08:00-11:00" and crew.cor.get("/lapses").int_at("lapses.size") == 0
  })
}

test "extending tomorrow's works doesn't start them now" {
  with_server(() => {
    (crew, id) = plan_works(at("01:00", tuesday), at("05:00", tuesday))
    reply = crew.mark(id, ["BKL-UT"], none, at("06:00", tuesday))
    expect count_announced(crew.lotte, "2") == 5
    expect refuses(reply, "since")

    extended = crew.mark(id, ["BKL-UT"], at("01:00", tuesday), at("06:00", tuesday))
    expect extended.int_at("lapsed.count") == 0 and crew.periods(id) == "01:00-06:00"

    // With neither field, the track has failed.
    failed = crew.mark(id, ["BKL-UT"], none, none)
    expect column(failed, "lapsed.lapses", "station") == "AH ED UT"
    expect crew.periods(id) == "08:00-"
  })
}

test "an end alone extends works that have begun, even if they're overdue" {
  sim.set_max_delay(0ms)  // so that a request can arrive at the very moment when they begin
  clock = each("08:59:59", "09:00", "10:15")
  with_server(() => {
    (crew, id) = plan_works(at("09:00"), at("10:00"))
    arnhem_line.set_clock(at(clock))
    reply = crew.mark(id, ["BKL-UT"], none, at("16:00"))
    if clock == "08:59:59" {
      expect refuses(reply, "since") and crew.periods(id) == "09:00-10:00"
    } else {
      expect column(reply, "lapsed.lapses", "station") == "AH ED UT"
      expect reply.body.count("taken_over") == 3 and crew.periods(id) == "09:00-16:00"
    }
  })
}

test "an end alone is refused last, and only for the incident's own blockage of a named section" {
  with_server(() => {
    (crew, id) = plan_works(at("09:00"), at("10:00"))
    _ = crew.open("ivo", ["UT-ED"], at("09:00"), at("10:00"))
    expect refuses(crew.mark(id, ["UT-ED", "BKL-UT"], none, at("11:00")), "since")
    expect refuses(crew.mark(id, ["BKL-UT", "XX"], none, at("11:00")), "sections[1]")
    expect refuses(crew.mark(id, ["BKL-UT"], none, at("07:00")), "until")
    expect crew.periods(id) == "09:00-10:00"

    expect crew.mark(id, ["UT-ED"], none, at("11:00")).status() == 200
    expect crew.periods(id) == "09:00-10:00 08:00-11:00"
  })
}

test "a 501st section is refused after an unknown one, and before a gap or a missing start" {
  with_server(() => {
    crew = scenes.load_network()
    tracks = List.filled_by(501, n => "{n}")
    ends = Map.of(tracks, code => (code, (Text("GN"), Text("ZL"))))
    expect crew.cor.put("/network", scenes.network_json_of(scenes.local_editors(), ends)).status()
      == 200
    id = crew.open("ina", tracks[..499], at("12:00"), at("13:00"))

    expect refuses(crew.mark(id, ["499", "500", "XX"], at("12:00"), none), "sections[2]")
    for since in [none, some(at("14:00"))] {
      reply = crew.mark(id, ["0", "499", "500"], since, at("15:00"))
      expect reply.status() == 409 and reply.text_at("error") == "too_many"
    }

    // A section counts once, however often it's named or marked.
    reply = crew.mark(id, ["0", "499", "499"], at("12:00"), none)
    expect reply.int_at("incident.blocks.size") == 500
  })
}
