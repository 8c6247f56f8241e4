// Scenes in which an editor announces a train from one station onward.
import json
import tasks
import server/scenarios { Reply, TestClient, anonymous }
import ./arnhem_line
import ./model { ShownStop }
import ./samples { at_hour }
import ./scenes { Crew, announce, announcement_path, column, onward, with_server }
import ./timetable { Train }

with scenarios

// It passes through BKL, so there's a station on its way that can have no announcement.
fn express(departs: Moment) -> Train { arnhem_line.train(departs, "ASD (BKL) UT ED AH") }

// Expresses 1 and 2 leave at 09:00 and 10:00.
fn expresses() -> List<(Text, Train)> { [("1", express(at_hour(9))), ("2", express(at_hour(10)))] }

fn stations(reply: Reply) -> Text {
  expect reply.status() == 200
  List.filled_by(reply.int_at("stations.size"), n => reply.text_at("stations.{n}")).join(" ")
}

// The train's announcement at each of its stops, as in "-, Op tijd, Op tijd".
fn Crew.texts(self, number: Str) -> Text {
  stops = json.try_decode<List<ShownStop>>(@ute.get("/trains/2027-03-01/{number}").json_at("stops"))
    else panic("the reply has another shape")
  stops.map(stop => stop.announcement?.text else "-").join(", ")
}

// One field of every lapse so far.
fn Crew.lapses(self, field: Str) -> Text { column(@ute.get("/lapses"), "lapses", field) }

test "one request announces a train at a stop and all its later ones" {
  with_server(() => {
    crew = arnhem_line.load_with(expresses())
    _ = crew.open("ina", ["BKL-UT"], at_hour(9), at_hour(11))
    reply = onward(crew.ina, "1", "UT", "Rijdt niet")
    expect stations(reply) == "UT ED AH" and reply.text_at("text") == "Rijdt niet"
    expect crew.texts("1") == "-, Rijdt niet, Rijdt niet, Rijdt niet"
    expect crew.texts("2") == "-, -, -, -"
    shown = crew.ute.get("/trains/2027-03-01/1")
    for at in 1..=3 {
      expect shown.text_at("stops.{at}.announcement.written_at") == reply.text_at("written_at")
    }
  })
}

test "each is then rewritten, withdrawn or lapses by itself" {
  with_server(() => {
    crew = arnhem_line.load_with(expresses())
    id = crew.open("ina", ["BKL-UT"], at_hour(9), at_hour(11))
    expect stations(onward(crew.ina, "1", "UT", "Rijdt niet")) == "UT ED AH"
    expect stations(onward(crew.ina, "1", "ED", "Bus vanaf Ede")) == "ED AH"
    expect crew.texts("1") == "-, Rijdt niet, Bus vanaf Ede, Bus vanaf Ede"
    expect crew.lapses("reason") == ""

    expect crew.ina.delete(announcement_path("1", "ED")).status() == 204
    expect crew.texts("1") == "-, Rijdt niet, -, Bus vanaf Ede"
    expect crew.cor.delete("/incidents/{id}").int_at("lapsed.count") == 2
    expect crew.lapses("station") == "AH UT" and crew.lapses("text") == "Bus vanaf Ede Rijdt niet"
    expect crew.lapses("reason") == "handed_back handed_back"
  })
}

test "a local editor announces onward, until an incident takes over" {
  with_server(() => {
    crew = arnhem_line.load_with(expresses())
    expect stations(onward(crew.lotte, "1", "ASD", "Op tijd")) == "ASD UT ED AH"
    expect stations(onward(crew.lotte, "2", "AH", "Op tijd")) == "AH"
    expect crew.try_to_open("ina", ["BKL-UT"], at_hour(9), at_hour(11)).int_at("lapsed.count") == 4
    expect crew.lapses("reason") == "taken_over taken_over taken_over taken_over"
    expect crew.texts("1") == "Op tijd, -, -, -"
  })
}

test "a station where the train stops twice counts from the first, and is listed once" {
  with_server(() => {
    lotte = arnhem_line.load_with(
      expresses() + [
        ("3", arnhem_line.train(at_hour(9), "ASD BKL UT BKL ASD")),
        ("4", arnhem_line.train(at_hour(9), "ASD (BKL) UT BKL ASD")),
      ]
    ).lotte

    expect stations(onward(lotte, "3", "BKL", "Op tijd")) == "BKL UT ASD"
    expect stations(onward(lotte, "3", "UT", "Op tijd")) == "UT BKL ASD"
    expect stations(onward(lotte, "3", "ASD", "Op tijd")) == "ASD BKL UT"
    expect stations(onward(lotte, "4", "BKL", "Op tijd")) == "BKL ASD"
  })
}

test "it's refused just as a write at its station is" {
  with_server(() => {
    crew = arnhem_line.load_with(expresses())
    _ = crew.open("ina", ["BKL-UT"], at_hour(9), at_hour(11))
    refusals: List<(TestClient, Text, Text, Text, Int)> = [
      (crew.ina, "1", "BKL", "Rijdt niet", 404),
      (crew.ina, "9", "UT", "Rijdt niet", 404),
      (crew.ina, "1", "X".repeat(4_000), "Rijdt niet", 404),
      (crew.ina, "1", "UT", " ", 400),
      (crew.ina, "1", "UT", "a".repeat(1_001), 400),
      (crew.lotte, "9", "UT", "", 400),
      (crew.lotte, "1", "UT", "Op tijd", 403),
      (crew.root, "1", "UT", "Op tijd", 403),
      (crew.ina, "1", "ASD", "Rijdt niet", 403),  // although the later stops are hers
      (anonymous(), "1", "UT", "Op tijd", 401),
    ]

    for (client, number, station, text, status) in refusals {
      reply = onward(client, number, station, text)
      single =
        client.put(announcement_path(number, station), json.object().put("text", text).finish())
      expect reply.status() == status and reply.body == single.body
      if status == 400 { expect reply.text_at("field") == "text" }
      if status == 403 { expect reply.text_at("error") == "not_responsible" }
    }

    expect crew.texts("1") == "-, -, -, -"
  })
}

test "it leaves an incident editor's later stops alone" {
  with_server(() => {
    crew = arnhem_line.load_with(expresses())
    _ = crew.open("ina", ["BKL-UT"], at_hour(9), at_hour(11))
    expect announce(crew.ina, "1", "ED", "Rijdt niet") == 200
    expect stations(onward(crew.lotte, "1", "ASD", "Op tijd")) == "ASD"
    expect crew.texts("1") == "Op tijd, -, Rijdt niet, -" and crew.lapses("reason") == ""
  })
}

test "it skips another local editor's station, and goes on beyond it" {
  with_server(() => {
    crew = arnhem_line.load_with(expresses())
    expect crew.cor.put("/stations/UT/editor", `{"editor":"ute"}`).status() == 200
    expect stations(onward(crew.ute, "1", "UT", "Spoor 19")) == "UT"
    expect stations(onward(crew.lotte, "1", "ASD", "Op tijd")) == "ASD ED AH"
    expect crew.texts("1") == "Op tijd, Spoor 19, Op tijd, Op tijd"
  })
}

test "the reply names each station that it skipped, and its editor" {
  with_server(() => {
    crew = arnhem_line.load()
    wim = scenes.hire(crew.root, "wim")
    expect crew.cor.put("/stations/ED/editor", `{"editor":"wim"}`).status() == 200
    expect announce(wim, "1", "ED", "Op tijd") == 200
    reply = onward(crew.lotte, "1", "ASD", "Rijdt niet")
    expect stations(reply) == "ASD BKL UT AH"
    expect reply.json_at("skipped") == `[{"station":"ED","editor":"wim"}]`
    expect crew.texts("1") == "Rijdt niet, Rijdt niet, Rijdt niet, Op tijd, Rijdt niet"
    expect onward(crew.lotte, "1", "AH", "Rijdt niet").json_at("skipped") == "[]"

    _ = crew.open("ina", ["BKL-UT"], at_hour(9), at_hour(10))
    lottes = onward(crew.lotte, "1", "ASD", "Rijdt niet")
    expect stations(lottes) == "ASD BKL" and column(lottes, "skipped", "station") == "UT ED AH"
    expect column(lottes, "skipped", "editor") == "ina ina ina"
    inas = onward(crew.ina, "1", "UT", "Rijdt niet")
    expect stations(inas) == "UT ED AH" and inas.json_at("skipped") == "[]"
  })
}

test "a station is skipped once, and only if the train stops there from the named stop on" {
  with_server(() => {
    crew = arnhem_line.load_with(
      expresses() + [("3", arnhem_line.train(at_hour(9), "ASD BKL UT ED UT BKL"))]
    )
    for station in ["BKL", "UT"] {
      expect crew.cor.put("/stations/{station}/editor", `{"editor":"ute"}`).status() == 200
    }

    for (number, from, skipped) in [
      ("3", "ASD", "BKL UT"),
      ("3", "ED", "UT BKL"),
      ("1", "ASD", "UT"),
      ("1", "ED", ""),
    ] {
      expect column(onward(crew.lotte, number, from, "Op tijd"), "skipped", "station") == skipped
    }
  })
}

test "an editor who has both jobs writes each stop under its own control" {
  with_server(() => {
    crew = arnhem_line.load_with(expresses())
    id = crew.open("lotte", ["BKL-UT"], at_hour(9), at_hour(11))
    expect stations(onward(crew.lotte, "1", "ASD", "Vertraagd")) == "ASD UT ED AH"
    expect crew.cor.delete("/incidents/{id}").int_at("lapsed.count") == 3
    expect crew.texts("1") == "Vertraagd, -, -, -"
  })
}

test "a stop that's added later gets nothing" {
  with_server(() => {
    crew =
      arnhem_line.load_with(expresses() + [("3", arnhem_line.train(at_hour(9), "ASD (BKL) UT"))])
    expect stations(onward(crew.lotte, "3", "ASD", "Op tijd")) == "ASD UT"
    crew.load_monday(expresses() + [("3", arnhem_line.train(at_hour(9), "ASD BKL UT ED"))])
    expect crew.texts("3") == "Op tijd, -, Op tijd, -"
  })
}

// Trains that leave at that time, numbered from `first`.
fn fleet(first: Int, count: Size, departs: Moment) -> List<(Text, Train)> {
  List.filled_by(count, n => ("{first + n}", express(departs)))
}

// These are due at their terminus at 01:00, which is seven hours ago.
fn gone_trains() -> List<(Text, Train)> { fleet(10, 2, at_hour(0)) }

fn announce_all(client: TestClient, trains: [(Text, Train)], station: Str) {
  for (number, _) in trains {
    expect onward(client, number, station, "Vol").status() == 200
  }
}

fn Crew.count_in_force(self) -> Int {
  ["ASD", "UT", "ED", "AH"].sum(station => {
    @ute.get("/stations/{station}/trains/2027-03-01").body.count(`"announcement":`)
  })
}

test "it's refused whole if one stop finds no room, but never if it only rewrites" {
  set_time_limit(5m)
  with_server(() => {
    others = fleet(100, 3_333, at_hour(9))
    crew = arnhem_line.load_with(expresses() + others)
    _ = crew.open("ina", ["BKL-UT"], at_hour(9), at_hour(11))
    announce_all(crew.ina, others[..1], "ED")
    announce_all(crew.ina, others[1..], "UT")
    expect crew.count_in_force() == 9_998

    refused = onward(crew.ina, "1", "UT", "Rijdt niet")
    expect refused.status() == 409 and refused.text_at("error") == "too_many"
    expect crew.texts("1") == "-, -, -, -"

    expect crew.ina.delete(announcement_path("100", "ED")).status() == 204
    expect stations(onward(crew.ina, "1", "UT", "Rijdt niet")) == "UT ED AH"
    expect crew.count_in_force() == 10_000
    expect stations(onward(crew.ina, "1", "UT", "Bus")) == "UT ED AH"
    expect crew.texts("1") == "-, Bus, Bus, Bus"
  })
}

// Lotte has 9,994 announcements for trains that are still to run.
fn load_nearly_full_line() -> Crew {
  others = fleet(100, 2_499, at_hour(9))
  crew = arnhem_line.load_with(expresses() + others + gone_trains())
  announce_all(crew.lotte, others[..1], "ED")
  announce_all(crew.lotte, others[1..], "ASD")
  crew
}

test "it makes room when one of its later stops needs it" {
  set_time_limit(5m)
  with_server(() => {
    crew = load_nearly_full_line()
    expect stations(onward(crew.lotte, "10", "ASD", "Oud")) == "ASD UT ED AH"
    expect stations(onward(crew.lotte, "11", "AH", "Oud")) == "AH"
    expect crew.count_in_force() == 9_999

    expect stations(onward(crew.lotte, "1", "UT", "Op tijd")) == "UT ED AH"
    expect crew.lapses("number") == "10 10 10 10 11" and crew.lapses("station") == "AH ASD ED UT AH"
    expect crew.lapses("reason") == "expired expired expired expired expired"
    expect crew.count_in_force() == 9_997
  })
}

test "if the room that it makes isn't enough, nothing expires and nothing is rewritten" {
  set_time_limit(5m)
  with_server(() => {
    crew = load_nearly_full_line()
    expect stations(onward(crew.lotte, "2", "UT", "Op tijd")) == "UT ED AH"
    expect announce(crew.lotte, "1", "ASD", "Op tijd") == 200
    expect announce(crew.lotte, "10", "AH", "Oud") == 200

    expect onward(crew.lotte, "1", "ASD", "Vertraagd").status() == 409
    expect crew.texts("1") == "Op tijd, -, -, -" and crew.texts("10") == "-, -, -, Oud"
    expect crew.lapses("reason") == "" and crew.count_in_force() == 9_999
  })
}

test "a reader sees all of one request's announcements or none, however they race" {
  with_server(() => {
    crew = arnhem_line.load_with(expresses())
    (first, second, seen) = simulate(
      only: [],
      () => tasks.all(
        () => onward(crew.lotte, "1", "UT", "A"),
        () => onward(crew.lotte, "1", "UT", "B"),
        () => List.filled_by(3, _ => crew.texts("1")),
      ),
    )

    expect stations(first) == "UT ED AH" and stations(second) == "UT ED AH"
    expect seen.all(texts => texts is "-, -, -, -" | "-, A, A, A" | "-, B, B, B")
    expect crew.texts("1") is "-, A, A, A" | "-, B, B, B"
  })
}

test "a request that races a takeover leaves nothing at the stops that are taken" {
  with_server(() => {
    crew = arnhem_line.load_with(expresses())
    (written, opened) = simulate(
      only: [],
      () => tasks.all(
        () => onward(crew.lotte, "1", "ASD", "Op tijd"),
        () => crew.try_to_open("ina", ["BKL-UT"], at_hour(9), at_hour(11)),
      ),
    )

    expect (stations(written), opened.int_at("lapsed.count")) is ("ASD UT ED AH", 3) | ("ASD", 0)
    expect crew.texts("1") == "Op tijd, -, -, -"
  })
}

test "whatever fails, a request's announcements are all saved or none are" {
  set_time_limit(5m)
  with_server(() => {
    crew = arnhem_line.load_with(expresses())
    expect announce(crew.lotte, "1", "ED", "Oud") == 200
    reply = simulate(() => onward(crew.lotte, "1", "UT", "Bus"))
    saved = crew.texts("1")
    expect saved is "-, -, Oud, -" | "-, Bus, Bus, Bus"
    if reply.end is :status(200) { expect saved == "-, Bus, Bus, Bus" }
  })
}
