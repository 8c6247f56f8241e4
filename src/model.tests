// Runs generated actions on the server and on a slow model of the brief, and compares every stop
// after each one. The model calls none of the server's code.
import json
import server/scenarios { TestClient, power_loss, start }
import ./samples
import ./scenes { Crew, announce, load_railway, timetable_json, with_server }
import ./timetable { Train }

table Track | code: Str {
  north     | "GN-ZL"
  amsterdam | "ASD-BKL"
  alkmaar   | "AMR-ASD"
  gouda     | "GD-RTD"
  south     | "EHV-HT"
}

table Onset | hour: Int {
  dawn      | 5
  noon      | 12
  afternoon | 15
}

type Person = ina | ivo | ute

type Action =
  | open(Person, Track, Onset)
  | spread(u8, Track, Onset)
  | reopen(u8, u8)
  | appoint(u8, Person)
  | clear(u8)
  | run_all_trains_but(u8)
  | announce_train(u8)
  | lose_power

type Actions = List<Action> where it.size <= 16

data ModelIncident { id: Text, editor: Text, blocks: Map<Text, Moment> }

// `text` was written by `author`, who was or wasn't an incident's editor.
data Written { text: Text, author: Text, for_incident: Bool }

data Model {
  trains: List<(Text, Train)>,
  incidents: List<ModelIncident> = [],
  written: Map<(Text, Text), Written> = Map(),
  lapsed_texts: List<Text> = [],
}

fn ModelIncident.downstream(self, train: Train) -> List<Text> {
  var is_held_up = false, stations = List<Text>()
  for leg in train.legs {
    if @blocks.get(leg.section) is some(since) and leg.arrives >= since { is_held_up = true }
    if is_held_up and leg.stops { stations.push(leg.to) }
  }

  stations
}

// The codes of the sections, trains and stations that it touches.
fn Model.footprint(self, incident: ModelIncident) -> Set<Text> {
  var codes = Set.of(incident.blocks.keys())
  for (number, train) in @trains {
    for station in incident.downstream(train) { codes.extend([number, station]) }
  }

  codes
}

// Returns the oldest incident that's linked to one that affects the stop.
fn Model.lead(self, train: Train, station: Text) -> ModelIncident? {
  var area = Set<Text>()
  for _ in @incidents {
    for incident in @incidents {
      if incident.downstream(train).has(station) or area.has_any(@footprint(incident)) {
        area.add_all(@footprint(incident))
      }
    }
  }

  @incidents.first_where(incident => area.has_any(@footprint(incident)))
}

fn Model.editor(self, train: Train, station: Text) -> Text {
  @lead(train, station)?.editor else if station == "UT" { "ute" } else { "lotte" }
}

fn client_named(crew: Crew, name: Str) -> TestClient {
  [crew.ina, crew.ivo, crew.ute, crew.lotte].first_where(client => client.name == name)
    else panic("no such editor")
}

fn Model.act(edit self, crew: Crew, action: Action, step: Int) {
  match action {
    :open(person, track, onset) => {
      since = samples.at_hour(onset.hour)
      body = json.object()
        .put("title", "Storm")
        .put("editor", person.name)
        .put("sections", [track.code])
        .put("since", since)
      id = crew.cor.post("/incidents", body.finish()).text_at("incident.id")
      @incidents.push(ModelIncident {
        id,
        editor: person.name,
        blocks: Map.of_pairs([(track.code, since)]),
      })
    }
    :spread(choice, track, onset) => @revise(choice, (incident, path) => {
      since = samples.at_hour(onset.hour)
      body = json.object().put("sections", [track.code]).put("since", since)
      expect crew.cor.post("{path}/sections", body.finish()).status() == 200
      incident.blocks[track.code] = since
    })
    :reopen(choice, section_choice) => @revise(choice, (incident, path) => {
      section = copy incident.blocks.keys()[Int(section_choice) % incident.blocks.size]
      expect crew.cor.delete("{path}/sections/{section}").status() == 200
      _ = incident.blocks.swap_remove(section)
    })
    :appoint(choice, person) => @revise(choice, (incident, path) => {
      expect crew.cor.put("{path}/editor", json.object().put("editor", person.name).finish())
          .status()
        == 200
      incident.editor = person.name
    })
    :clear(choice) => @revise(choice, (incident, path) => {
      expect crew.cor.delete(path).status() == 200
      incident.blocks.clear()
    })
    :run_all_trains_but(choice) => {
      @trains = samples.trains()
      _ = @trains.remove(Int(choice) % @trains.size)
      expect crew.cor.put("/timetable/2027-03-01", timetable_json(@trains)).status() == 200
    }
    :announce_train(choice) => @announce_train(crew, Int(choice) % @trains.size, step)
    :lose_power => {
      power_loss()
      start([])
    }
  }
}

fn Model.revise(edit self, choice: u8, change: fn(edit ModelIncident, Str)) {
  if @incidents.is_empty() { return }
  at = Int(choice) % @incidents.size
  path = "/incidents/{@incidents[at].id}"
  change(edit @incidents[at], path)
  @incidents.retain(incident => not incident.blocks.is_empty())
}

fn Model.announce_train(edit self, crew: Crew, at: Int, step: Int) {
  (number, train) = copy @trains[at]
  for station in stations_of(train) {
    (text, author) = ("{number} {station} {step}", @editor(train, station))
    expect announce(client_named(crew, author), number, station, text) == 200
    expect announce(if author == "ina" { crew.ivo } else { crew.ina }, number, station, "No") == 403
    @written[(number, station)] = Written {
      text,
      author,
      for_incident: @lead(train, station) is not none,
    }
  }
}

fn stations_of(train: Train) -> List<Text> {
  [train.origin] + train.legs.filter(leg => leg.stops).map(leg => leg.to)
}

fn Model.drop_lapsed(edit self) {
  for (number, station), written in copy @written {
    holds = @trains.any(((other, train)) => {
      other == number
        and @editor(train, station) == written.author
        and (@lead(train, station) is not none) == written.for_incident
    })

    if not holds {
      _ = @written.swap_remove((number, station))
      @lapsed_texts.push(written.text)
    }
  }
}

fn Model.compare(self, reader: TestClient) {
  for (number, train) in @trains {
    reply = json.parse(reader.get("/trains/2027-03-01/{number}").body)
    for at, station in stations_of(train) {
      stop = reply.at("stops").item(at)
      expect stop.at("editor").text() == @editor(train, station)
      expect stop.at("incident").opt_text() == @lead(train, station)?.id
      expect stop.at("announcement").at("text").opt_text() == @written.get((number, station))?.text
    }
  }

  lapses = reader.get("/lapses?limit=1000")
  texts = List.filled_by(lapses.int_at("lapses.size"), at => lapses.text_at("lapses.{at}.text"))
  expect texts.sorted() == @lapsed_texts.sorted()
}

test "the server agrees with the model" (actions: Actions) with scenarios {
  set_time_limit(5m)
  with_server(() => {
    crew = load_railway()
    var model = Model { trains: samples.trains() }
    model.announce_train(crew, 0, step: -1)
    for step, action in actions {
      model.act(crew, action, step)
      model.drop_lapsed()
      model.compare(crew.lotte)
    }
  })
}
