// Scenes in which blockages have an end.
import tasks
import server/scenarios { Reply, kill, move_clock, start, wait }
import ./arnhem_line { editors_of }
import ./samples { at, monday, tuesday }
import ./scenes { announce, column, onward, refuses, with_server }
import ./utrecht_trains { load_seven_trains }

with scenarios

// The train, the reason and the successor of a change's only lapse.
fn lapse(reply: Reply) -> Text {
  expect reply.int_at("lapsed.count") == 1
  ["number", "reason", "passed_to"].map(field => reply.text_at("lapsed.lapses.0.{field}")).join(" ")
}

test "incidents combine and split as their times at a station meet and part" {
  with_server(() => {
    crew = load_seven_trains()
    _ = crew.open("ina", ["BKL-UT"], at("09:00"), at("10:25"))
    id = crew.open("ivo", ["GD-UT"], at("10:35"), at("11:00"))
    expect crew.trains(id) == "7" and crew.leads() == "ina ivo"

    _ = crew.set_period(id, "GD-UT", at("09:45"), at("09:50"))
    expect crew.trains(id) == "5" and crew.leads() == "ina ina"

    _ = crew.set_period(id, "GD-UT", at("10:05"), at("11:00"))
    expect crew.trains(id) == "6 7" and crew.leads() == "ina ina"

    expect announce(crew.ina, "7", "UT", "Rijdt niet") == 200
    expect lapse(crew.set_period(id, "GD-UT", at("10:35"), at("11:00"))) == "7 editor_changed ivo"
    expect crew.leads() == "ina ivo"
  })
}

test "an end has to be later than the request's start, and may be in the past" {
  with_server(() => {
    crew = load_seven_trains()
    id = crew.open("ina", ["ASD-BKL"], at("06:00"), at("07:00"))
    expect refuses(crew.mark(id, ["ASD-BKL"], at("10:00"), at("10:00")), "until")
    expect refuses(crew.mark(id, ["ASD-BKL", "BKL-UT"], none, at("08:00")), "until")
    expect refuses(crew.set_period(id, "ASD-BKL", at("10:00"), at("10:00")), "until")
    expect refuses(crew.set_period(id, "ASD-BKL", none, at("10:00")), "since")
    expect crew.set_period(id, "BKL-UT", at("10:00"), at("10:00")).status() == 404
    expect crew.periods(id) == "06:00-07:00"
  })
}

test "moving an end takes trains over and hands them back" {
  with_server(() => {
    crew = load_seven_trains()
    expect announce(crew.ute, "2", "UT", "Op tijd") == 200
    id = crew.open("ina", ["BKL-UT"], at("09:00"), at("10:20"))
    expect crew.trains(id) == "1" and crew.ute.get("/trains/{monday}/2").contains("Op tijd")
    expect lapse(crew.set_period(id, "BKL-UT", at("09:00"), at("10:20:01"))) == "2 taken_over ina"

    expect crew.set_period(id, "BKL-UT", at("09:00"), none).json_at("incident.blocks")
      == `[{"section":"BKL-UT","since":"2027-03-01T09:00:00.000Z"}]`
    expect crew.trains(id) == "1 2 3 4"

    expect announce(crew.ina, "1", "UT", "Rijdt niet") == 200
    expect crew.ina.put("/trains/{tuesday}/4/announcements/UT", `{"text":"Bus"}`).status() == 200
    expect lapse(crew.set_end(id, at("10:00"))) == "4 handed_back ute"
  })
}

test "an incident's end needs a controller, and a time after all of its starts" {
  with_server(() => {
    move_clock(-1h)
    crew = load_seven_trains()
    expect refuses(crew.try_to_open("ina", ["ASD-BKL"], at("09:00"), at("09:00")), "until")
    expect refuses(crew.try_to_open("ina", ["ASD-BKL"], none, at("07:00")), "until")
    expect crew.leads() == ""

    id = crew.open("ina", ["ASD-BKL"], at("09:00"), none)
    _ = crew.mark(id, ["BKL-UT"], at("11:00"), none)
    expect refuses(crew.set_end(id, at("11:00")), "until")
    expect crew.periods(id) == "09:00- 11:00-" and crew.trains(id) == "1 2 3 4"

    expect crew.set_end(id, at("12:00")).status() == 200
    expect crew.ina.put("/incidents/{id}/until", `{"until":"2027-03-01T13:00:00Z"}`).status() == 403
    expect refuses(crew.set_end(id, none), "until")
    expect refuses(crew.cor.put("/incidents/{id}/until", `{"until":null}`), "until")
    expect crew.set_end("unknown", at("13:00")).status() == 404
    expect crew.periods(id) == "09:00-12:00 11:00-12:00" and crew.trains(id) == "1 2 3"
  })
}

test "an incident's end extends the blockages that ended sooner, as it cuts the others short" {
  with_server(() => {
    crew = arnhem_line.load()
    expect onward(crew.lotte, "2", "ASD", "Op tijd").status() == 200
    id = crew.open("ina", ["ASD-BKL"], at("08:00"), at("08:20"))
    expect crew.mark(id, ["ED-AH"], at("08:00"), at("11:40")).status() == 200
    expect editors_of(crew.cor, "1") == "lotte lotte lotte lotte ina"

    expect crew.set_end(id, at("11:30")).status() == 200
    expect crew.periods(id) == "08:00-11:30 08:00-11:30"
    expect editors_of(crew.cor, "1") == "lotte ina ina ina ina"
    expect crew.cor.get("/lapses").int_at("lapses.size") == 0
  })
}

test "a later end combines incidents by a train or a section, and moves no other's end" {
  with_server(() => {
    crew = load_seven_trains()
    works = crew.open("ivo", ["BKL-UT"], at("10:25"), at("12:00"))
    fault = crew.open("ina", ["BKL-UT"], at("09:00"), at("10:20"))
    expect crew.trains(works) == "2 3" and crew.trains(fault) == "1" and crew.leads() == "ivo ina"

    expect announce(crew.ina, "1", "UT", "Rijdt niet") == 200
    expect lapse(crew.set_end(fault, at("10:25"))) == "1 editor_changed ivo"
    expect crew.trains(fault) == "1 2" and crew.periods(works) == "10:25-12:00"

    first = crew.open("ute", ["ASD-BKL"], at("13:00"), at("14:00"))
    second = crew.open("lotte", ["ASD-BKL"], at("14:00"), at("15:00"))
    expect crew.trains(first) == "" and crew.trains(second) == ""
    expect crew.leads() == "ivo ivo ute lotte"
    _ = crew.set_end(first, at("14:00:01"))
    expect crew.leads() == "ivo ivo ute ute"
  })
}

test "a fault is combined with tomorrow's works until it has an end" {
  with_server(() => {
    crew = load_seven_trains()
    works = crew.open("ivo", ["BKL-UT"], at("09:00", tuesday), at("10:00", tuesday))
    fault = crew.open("ina", ["GD-UT"], at("09:00"), none)
    expect crew.trains(works) == "4" and crew.trains(fault) == "5 6 7" and crew.leads() == "ivo ivo"

    _ = crew.set_end(fault, at("12:00"))
    expect crew.trains(fault) == "5 6 7" and crew.leads() == "ivo ina"
    expect announce(crew.ina, "5", "UT", "Rijdt niet") == 200
  })
}

test "an end that passes shows as overdue, and moves no control" {
  with_server(() => {
    crew = load_seven_trains()
    id = crew.open("ina", ["BKL-UT"], at("09:00"), at("10:00"))
    expect announce(crew.ina, "1", "UT", "Rijdt niet") == 200
    for (clock, overdue) in [("09:59:59", "false"), ("10:00", "true"), ("10:15", "true")] {
      wait(at(clock) - Clock.now() + 1ms)  // A wait is rounded down to a millisecond.
      expect crew.ute.get("/incidents/{id}").json_at("incident.blocks.0.overdue") == overdue
      expect crew.ute.get("/incidents").json_at("incidents.0.blocks.0.overdue") == overdue
    }

    for restarts in [false, true] {
      if restarts {
        kill()
        start([])
      }

      expect column(crew.ute.get("/trains/{monday}/1"), "stops", "editor") == "lotte ina"
      expect crew.ute.get("/trains/{monday}/1").contains("Rijdt niet")
      expect crew.ute.get("/trains/{monday}/2").text_at("stops.1.control") == "local"
      expect crew.ute.get("/lapses").int_at("lapses.size") == 0
    }

    expect crew.set_end(id, at("10:00")).json_at("incident.blocks.0.overdue") == "true"
    expect crew.set_end(id, at("11:00")).json_at("incident.blocks.0.overdue") == "false"
    expect crew.trains(id) == "1 2"
  })
}

test "an end that races a spread is set before it or after it, on every blockage" {
  with_server(() => {
    crew = load_seven_trains()
    id = crew.open("ina", ["ASD-BKL"], at("09:00"), none)
    (ended, marked) = simulate(
      only: [],
      () => tasks.all(
        () => crew.set_end(id, at("12:00")),
        () => crew.mark(id, ["ASD-BKL", "BKL-UT"], at("11:00"), at("13:00")),
      ),
    )

    expect ended.status() == 200 and marked.status() == 200
    expect (ended.int_at("incident.blocks.size"), crew.periods(id)) is (
      1,
      "09:00-13:00 11:00-13:00",
    ) | (2, "09:00-12:00 11:00-12:00")
  })
}
