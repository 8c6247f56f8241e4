import server/scenarios { kill, start }
import ./arnhem_line { editors_of }
import ./samples { at_hour }
import ./scenes { announce, load_railway, network_json, timetable_json, with_server }
import ./utrecht_trains { load_one_train }

with scenarios

test "an incident lists the trains and downstream stations that it affects" {
  with_server(() => {
    crew = load_railway()
    id = crew.open("ina", ["ASD-BKL"])
    kill()
    start([])

    // Train 400 uses that section too, but got through hours ago.
    reply = crew.lotte.get("/incidents/{id}")
    expect reply.json_at("stations") == `["AMR","ASD","EHV","HT","UT"]`
    expect reply.int_at("trains.size") == 2
    expect reply.json_at("trains.0")
      == `{"date":"2027-03-01","number":"100","stations":["UT","HT","EHV"]}`
    expect reply.json_at("trains.1.stations") == `["ASD","AMR"]`
  })
}

test "blocking one of two tracks leaves the other's trains with their local editors" {
  with_server(() => {
    crew = arnhem_line.load()
    second_track = `"sections":[{"code":"BKL-UT-2","from":"UT","to":"BKL"},`
    network = crew.cor.get("/network").body.replace(`"sections":[`, second_track)
    expect crew.cor.put("/network", network).status() == 200
    var diverted = arnhem_line.train(at_hour(9))
    diverted.legs[1].section = "BKL-UT-2"
    crew.load_monday([("1", arnhem_line.train(at_hour(9))), ("2", diverted)])

    _ = crew.open("ina", ["BKL-UT"], since: at_hour(8))
    expect editors_of(crew.cor, "1") == "lotte lotte ina ina ina"
    expect editors_of(crew.cor, "2") == "lotte lotte lotte lotte lotte"
  })
}

test "incidents combine as one spreads, and split as its track reopens" {
  with_server(() => {
    crew = load_railway()
    cor = crew.cor
    (north, south) = (crew.open("ina", ["GN-ZL"]), crew.open("ivo", ["HT-UT"]))
    expect crew.leads() == "ina ivo"

    reply = cor.post("/incidents/{north}/sections", `{"sections":["GD-RTD"]}`)
    expect reply.text_at("incident.combined_with.0") == south
    expect crew.leads() == "ina ina"

    expect cor.put("/incidents/{north}/editor", `{"editor":"ute"}`).status() == 200
    expect crew.leads() == "ute ute"

    expect cor.delete("/incidents/{north}/sections/GD-RTD").status() == 200
    expect cor.delete("/incidents/{north}/sections/GD-RTD").status() == 404
    expect crew.leads() == "ute ivo"

    expect cor.delete("/incidents/{north}/sections/GN-ZL").status() == 200
    expect cor.get("/incidents/{north}").status() == 404
    expect cor.delete("/incidents/{south}").status() == 200
    expect crew.leads() == ""
  })
}

test "a new timetable can split incidents" {
  with_server(() => {
    crew = load_railway()
    _ = (crew.open("ina", ["ASD-BKL"]), crew.open("ivo", ["GD-RTD"]))
    expect crew.leads() == "ina ina"
    _ = crew.cor.put("/timetable/2027-03-01", timetable_json(samples.trains()[1..]))
    expect crew.leads() == "ina ivo"
  })
}

test "a controller moves one blockage's start, later or earlier" {
  with_server(() => {
    crew = load_one_train()
    path = "/incidents/" + crew.open("ina", ["ASD-BKL"], since: at_hour(9)) + "/sections/ASD-BKL"
    expect announce(crew.ina, "1", "UT", "Rijdt niet") == 200

    expect crew.cor.put(path, `{"since":"2027-03-01T09:43:00Z"}`).int_at("lapsed.count") == 0
    later = crew.cor.put(path, `{"since":"2027-03-01T09:43:01Z"}`)
    expect later.text_at("lapsed.lapses.0.reason") == "handed_back"

    expect announce(crew.ute, "1", "UT", "Op tijd") == 200
    earlier = crew.cor.put(path, `{"since":"2027-03-01T08:00:00Z"}`)
    expect earlier.text_at("lapsed.lapses.0.reason") == "taken_over"
  })
}

test "moving a start needs a controller, a time, and a section that the incident blocks" {
  with_server(() => {
    crew = load_one_train()
    path = "/incidents/" + crew.open("ina", ["ASD-BKL"], since: at_hour(9))
    body = `{"since":"2027-03-01T10:00:00Z"}`
    expect crew.ina.put("{path}/sections/ASD-BKL", body).status() == 403
    expect crew.cor.put("{path}/sections/BKL-UT", body).status() == 404
    expect crew.cor.put("/incidents/unknown/sections/ASD-BKL", body).status() == 404
    for timeless in [`{}`, `{"since":null}`] {
      expect crew.cor.put("{path}/sections/ASD-BKL", timeless).status() == 400
    }

    expect crew.cor.get(path).json_at("incident.blocks")
      == `[{"section":"ASD-BKL","since":"2027-03-01T09:00:00.000Z"}]`
  })
}

test "an incident needs a controller, real sections and a real editor" {
  with_server(() => {
    crew = load_railway()
    body = scenes.incident_json("ina", ["GN-ZL"])
    expect crew.ina.post("/incidents", body).status() == 403
    expect crew.cor.post("/incidents", body.replace("ina", "nobody")).text_at("field") == "editor"
    expect crew.cor.post("/incidents", body.replace("GN", "XX")).text_at("field") == "sections[0]"
    expect crew.cor.post("/incidents", body.replace(`"GN-ZL"`, "")).text_at("field") == "sections"
    expect crew.leads() == ""
  })
}

test "an open incident's track and editor can't be taken away" {
  with_server(() => {
    crew = scenes.load_network()
    _ = crew.open("ina", ["GN-ZL"])
    expect crew.cor.put("/network", network_json().replace("GN-ZL", "new")).status() == 409
    expect crew.cor.put("/network", network_json().replace(`"to":"ZL"`, `"to":"UT"`)).status()
      == 409
    expect crew.root.delete("/staff/ina").status() == 409
  })
}
