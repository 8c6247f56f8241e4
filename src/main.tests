// Tests of the whole server: races, faults, and who may use each route.
import json
import tasks
import server/access_test { Customer }
import server/request_search
import server/scenarios { Reply }
import ./samples
import ./scenes { Crew, announce, announcement_path, hire, load_railway, with_server }

with scenarios

// A repeat of this has the same idempotency key.
fn open_storm(crew: Crew) -> Reply {
  crew.cor.with_header("idempotency-key", "storm")
    .post("/incidents", scenes.incident_json("ina", ["ASD-BKL"]))
}

test "an announcement that races a takeover is either refused or listed as lapsed" {
  with_server(() => {
    crew = load_railway()
    (written, opened) = simulate(
      only: [],
      () => tasks.all(() => announce(crew.ute, "100", "UT", "Op tijd"), () => open_storm(crew)),
    )
    expect (written, opened.int_at("lapsed.count")) is (200, 1) | (403, 0)
    expect not crew.ute.get("/trains/2027-03-01/100").contains("Op tijd")
  })
}

test "controllers who open, spread and clear at once lose none of each other's work" {
  with_server(() => {
    crew = load_railway()
    (over, spreading) = (crew.open("ute", ["HT-UT"]), crew.open("ivo", ["GN-ZL"]))
    statuses = simulate(only: [], () => tasks.map_index(3, turn => match turn {
      0 => open_storm(crew).status()
      1 => crew.root.post("/incidents/{spreading}/sections", `{"sections":["GD-UT"]}`).status()
      else => crew.root.delete("/incidents/{over}").status()
    }))

    expect statuses == [201, 200, 200]
    left = crew.cor.get("/incidents")
    expect left.int_at("incidents.size") == 2 and left.text_at("incidents.1.lead") == spreading
  })
}

test "an incident that races the removal of its track or its editor wins or loses whole" {
  removes_track = each(false, true)
  with_server(() => {
    crew = scenes.load_network()
    (opened, removed) = simulate(
      only: [],
      () => tasks.all(
        () => open_storm(crew),
        () => {
          if removes_track {
            crew.root.put("/network", scenes.network_json().replace("ASD-BKL", "new"))
          } else {
            crew.root.delete("/staff/ina")
          }
        },
      ),
    )

    expect (opened.status(), removed.status()) is (201, 409) | (400, 200 | 204)
    expect crew.cor.get("/incidents").contains("Storm") == (opened.status() == 201)
  })
}

test "whatever fails, a takeover is saved whole or not at all, and a retry doesn't repeat it" {
  set_time_limit(5m)
  with_server(() => {
    crew = load_railway()
    expect announce(crew.ute, "100", "UT", "Op tijd") == 200
    reply = simulate(() => open_storm(crew))

    saved = crew.ute.get("/incidents").int_at("incidents.size")
    if reply.end is :status(201) { expect saved == 1 }
    expect crew.ute.get("/lapses").int_at("lapses.size") == saved
    expect crew.ute.get("/trains/2027-03-01/100").contains("Op tijd") == (saved == 0)

    expect open_storm(crew).text_at("lapsed.lapses.0.text") == "Op tijd"
    expect crew.ute.get("/incidents").int_at("incidents.size") == 1
  })
}

// Hires a shift of staff, and sends a working request to each route that's hard to guess one for.
fn set_up_shift(name: Str) -> Customer {
  root = scenes.log_in("root")
  (controller, editor) = (hire(root, "{name}-controller", "controller"), hire(root, name))
  (spare, leaver) = (hire(root, "{name}-spare"), hire(root, "{name}-leaver"))
  _ = spare.post(
    "/password",
    json.object()
      .put("old_password", "{name}-spare password")
      .put("password", "another password")
      .finish(),
  )
  _ = root.put("/staff/{name}-spare/password", `{"password":"a third password"}`)
  _ = root.delete("/staff/{name}-leaver")

  appointment = json.object().put("editor", name).finish()
  _ = controller.put("/network", scenes.network_json().replace("lotte", name).replace("ute", name))
  _ = controller.put("/stations/UT/editor", appointment)
  _ = controller.put("/timetable/2027-03-01", scenes.timetable_json(samples.trains()))

  // Shifts share the railway, so these are stops that another shift's incident doesn't affect.
  for (number, station) in [("100", "AMR"), ("100", "ASD"), ("300", "GN")] {
    expect announce(editor, number, station, "By {name}") == 200
  }

  _ = editor.put(announcement_path("100", "AMR") + "/onward", `{"text":"Onward"}`)
  _ = editor.delete(announcement_path("100", "AMR"))

  body = json.object().put("title", name).put("editor", name).put("sections", ["ASD-BKL"]).finish()
  path = "/incidents/" + controller.post("/incidents", body).text_at("incident.id")
  _ = controller.post("{path}/sections", `{"sections":["GN-ZL","HT-UT"]}`)
  _ = controller.delete("{path}/sections/GN-ZL")
  _ = controller.post("{path}/sections", `{"sections":["GN-ZL"]}`)  // so that it can reopen again
  _ = controller.put("{path}/sections/HT-UT", `{"since":"2027-03-01T08:00:00Z"}`)
  _ = controller.put("{path}/until", `{"until":"2027-03-02T00:00:00Z"}`)
  _ = controller.put("{path}/editor", appointment)
  for shown in [
    "/timetable/2027-03-01", "/trains/2027-03-01/100", "/stations/UT/trains/2027-03-01",
  ] {
    _ = editor.get(shown)
  }

  Customer {
    people: [controller, editor],
    staff: [root],
    refused: [
      (editor, "POST PUT DELETE /* except /trains/* /login /logout /password"),
      (controller, "POST PUT DELETE /staff/*"),
      (leaver, "/* except /login /healthz"),
    ],
  }
}

test "each role is kept to its own routes" {
  set_time_limit(5m)
  access_test.run(with_server, set_up_shift, [:shared("/*")])
}

test "no sequence of requests breaks a rule" (seed: request_search.Seed) {
  set_time_limit(5m)
  request_search.run(with_server, seed, set_up_shift)
}
