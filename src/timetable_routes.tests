import server/scenarios
import ./arnhem_line { day_json }
import ./samples { at_hour, delay }
import ./scenes {
  Crew, load_railway, monday_path, tuesday_path, network_json, timetable_json, with_server,
}

with scenarios

test "a controller replaces one day's trains, and leaves the other days alone" {
  with_server(() => {
    crew = load_railway()
    whole = timetable_json(samples.trains().map(((number, run)) => (number, delay(run, 24h))))
    expect crew.lotte.put(tuesday_path, whole).status() == 403
    expect crew.cor.put(tuesday_path, whole).status() == 200

    shorter = timetable_json(samples.trains()[..1])
    expect crew.cor.put(monday_path, shorter).status() == 200
    expect crew.lotte.get(monday_path).body == shorter
    expect crew.lotte.get(tuesday_path).body == whole
  })
}

test "a faulty timetable is refused whole" {
  with_server(() => {
    cor = load_railway().cor
    whole = timetable_json(samples.trains())
    for (good, bad, field) in [
      (`"number":"101"`, `"number":"100"`, "trains[1].number"),
      (`"origin":"AMR"`, `"origin":"GN"`, "trains[0].legs[0].section"),
      (`"section":"ASD-BKL"`, `"section":"XX"`, "trains[0].legs[1].section"),
      (`"to":"HT"`, `"to":"GD"`, "trains[0].legs[3].section"),
      ("T11:00", "T09:00", "trains[0].legs[0].arrives"),
      ("T13:00", "T11:30", "trains[0].legs[2].arrives"),
      ("true", "false", "trains[0].legs[4].stops"),
    ] {
      reply = cor.put(monday_path, whole.replace(good, bad))
      expect reply.status() == 400 and reply.text_at("field") == field
    }

    expect cor.get(monday_path).body == whole
  })
}

test "Monday's trains are refused as Tuesday's" {
  with_server(() => {
    cor = scenes.load_network().cor
    reply = cor.put(tuesday_path, timetable_json(samples.trains()))
    expect reply.status() == 400 and reply.text_at("field") == "trains[0].departs"
  })
}

test "a service day's trains depart from 22:00 the day before, and before 06:00 the day after" {
  with_server(() => {
    cor = scenes.load_network().cor
    (first, last) = (samples.train(22, "GN ZL"), delay(samples.train(48 + 6, "ZL GN"), -1s))
    widest = timetable_json([("1", first), ("2", last)])
    expect widest.contains("2027-03-01T22:00:00") and widest.contains("2027-03-03T05:59:59")
    expect cor.put(tuesday_path, widest).status() == 200

    for (day, field) in [
      (timetable_json([("1", delay(first, -1s)), ("2", last)]), "trains[0].departs"),
      (timetable_json([("1", first), ("2", delay(last, 1s))]), "trains[1].departs"),
    ] {
      reply = cor.put(tuesday_path, day)
      expect reply.status() == 400 and reply.text_at("field") == field
    }

    for far in ["0001-01-01", "9999-12-31"] {
      expect cor.put("/timetable/{far}", widest).text_at("field") == "trains[0].departs"
    }

    expect cor.get(tuesday_path).body == widest
  })
}

test "a night train is loaded under one day at most" {
  with_server(() => {
    cor = arnhem_line.load().cor
    night = at_hour(23) + 30m
    expect cor.put(monday_path, day_json([("9", night)])).status() == 200

    double =
      day_json([("1", at_hour(33)), ("9", night)]).replace("{night}", "2027-03-02T00:30:00+01:00")
    reply = cor.put(tuesday_path, double)
    expect reply.status() == 400 and reply.text_at("field") == "trains[1].number"
    expect cor.get(tuesday_path).body == day_json([])

    expect cor.put(tuesday_path, day_json([("1", at_hour(33)), ("10", night)])).status() == 200
    expect cor.put(tuesday_path, day_json([("1", at_hour(33)), ("9", night + 24h)])).status() == 200
    expect cor.put(monday_path, day_json([("9", night)])).status() == 200
    expect cor.put(monday_path, day_json([])).status() == 200
    expect cor.put(tuesday_path, double).status() == 200
  })
}

test "the first double is refused, under the earlier day too, unless anything else is wrong" {
  with_server(() => {
    cor = arnhem_line.load().cor
    (first, last) = (at_hour(22), at_hour(30) - 1ms)
    expect cor.put(tuesday_path, day_json([("8", first), ("9", last)])).status() == 200
    for (day, field) in [
      (day_json([("9", last), ("8", first)]), "trains[0].number"),
      (day_json([("9", first), ("8", first)]), "trains[1].number"),
      (day_json([("9", last), ("7", at_hour(30))]), "trains[1].departs"),
    ] {
      reply = cor.put(monday_path, day)
      expect reply.status() == 400 and reply.text_at("field") == field
    }

    expect cor.put(monday_path, day_json([("8", first + 1ms), ("9", last - 1ms)])).status() == 200
  })
}

test "all staff can list the days that have trains, earliest first" {
  with_server(() => {
    Crew { cor, lotte, .. } = scenes.load_network()
    expect lotte.get("/timetable").body == `{"days":[]}`

    run = samples.train(34, "GN ZL")
    _ = cor.put(tuesday_path, timetable_json([("1", run), ("2", run)]))
    _ = cor.put(monday_path, timetable_json([("1", delay(run, -24h))]))
    expect lotte.get("/timetable").body
      == `{"days":[{"date":"2027-03-01","trains":1},{"date":"2027-03-02","trains":2}]}`

    _ = cor.put(monday_path, timetable_json([]))
    expect lotte.get("/timetable").body == `{"days":[{"date":"2027-03-02","trains":2}]}`
  })
}

test "a station has at most 15,000 stops in a day" {
  run_as_written()
  with_server(() => {
    cor = load_railway().cor
    shuttle = samples.train(34, "GN ZL ".repeat(50))
    full = List.filled_by(300, at => ("{at}", shuttle))
    expect cor.put(tuesday_path, timetable_json(full)).status() == 200

    over = timetable_json(full + [("extra", samples.train(34, "GN ZL"))])
    reply = cor.put(tuesday_path, over)
    expect reply.status() == 400 and reply.text_at("field") == "trains"
    expect cor.get("/trains/2027-03-02/extra").status() == 404
  })
}

test "a new network has to carry the loaded trains" {
  with_server(() => {
    cor = load_railway().cor
    expect cor.put("/network", network_json().replace("GN-ZL", "new")).text_at("error") == "in_use"
    expect cor.put("/network", network_json().replace(`"to":"ZL"`, `"to":"UT"`)).status() == 409
    expect cor.put("/network", network_json()).status() == 200
  })
}
