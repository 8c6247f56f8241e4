import server/scenarios { anonymous }
import ./scenes { load_network, network_json, with_server }

with scenarios

test "a controller loads the network, and all staff can read it" {
  with_server(() => {
    crew = load_network()
    expect crew.lotte.get("/network").body == network_json()
    expect crew.lotte.put("/network", network_json()).status() == 403
    expect anonymous().put("/network", network_json()).status() == 401
    expect anonymous().get("/network").status() == 401
  })
}

test "a faulty network is refused whole" {
  with_server(() => {
    cor = load_network().cor
    for (good, bad, field) in [
      (`"editor":"ute"`, `"editor":"nobody"`, "stations[8].editor"),
      (`"code":"ASD"`, `"code":"AMR"`, "stations[1].code"),
      (`"code":"ASD"`, `"code":"A/D"`, "stations[1].code"),
      (`"code":"ASD-BKL"`, `"code":"AMR-ASD"`, "sections[1].code"),
      (`"from":"AMR"`, `"from":"XX"`, "sections[0].from"),
      (`"to":"ASD"`, `"to":"XX"`, "sections[0].to"),
      (`"to":"ASD"`, `"to":"AMR"`, "sections[0].to"),
    ] {
      reply = cor.put("/network", network_json().replace(good, bad))
      expect reply.status() == 400 and reply.text_at("field") == field
    }

    expect cor.get("/network").body == network_json()
  })
}

test "a controller appoints a station's local editor" {
  with_server(() => {
    crew = load_network()
    expect crew.ute.put("/stations/AMR/editor", `{"editor":"ute"}`).status() == 403
    expect crew.cor.put("/stations/XX/editor", `{"editor":"ute"}`).status() == 404
    expect crew.cor.put("/stations/AMR/editor", `{"editor":"nobody"}`).status() == 400
    expect crew.cor.put("/stations/AMR/editor", `{"editor":"ute"}`).status() == 200
    expect crew.cor.get("/network").text_at("stations.0.editor") == "ute"
  })
}
