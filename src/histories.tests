// Runs generated actions on the server and on the model, and compares all that can be read after
// each one.
import json { Json }
import server/scenarios { Reply, TestClient, power_loss, start, wait }
import ./model {
  Model, ModelIncident, Run, ShownDetails, ShownIncident, ShownLapse, ShownStop, Written,
}
import ./samples
import ./scenes { Crew, load_railway, timetable_json, with_server }

const monday = "2027-03-01"

table Track | code: Str {
  north     | "GN-ZL"
  amsterdam | "ASD-BKL"
  alkmaar   | "AMR-ASD"
  gouda     | "GD-RTD"
  south     | "EHV-HT"
}

table Onset | hour: Int {
  dawn      | 5
  noon      | 12
  afternoon | 15
}

type Person = ina | ivo | ute

// This picks one of the incidents, trains, stations or sections that there are at the time.
type Choice = u8

fn pick<T: Copy>(items: [T], choice: Choice) -> T? {
  if items.is_empty() { none } else { items[Int(choice) % items.size] }
}

type Action =
  | open(Person, Track, Onset)
  | spread(Choice, Track, Onset)
  | reopen(Choice, Choice)
  | appoint(Choice, Person)
  | clear(Choice)
  | appoint_local(Choice, Person)
  | run_all_trains_but(Choice)
  | announce_train(Choice)
  | withdraw(Choice, Choice)
  | lose_power

type Actions = List<Action> where it.size <= 16

// `lapses` has all that there should have been so far, and `began` is when this step did.
data History {
  crew: Crew,
  model: Model,
  lapses: List<ShownLapse> = [],
  step: Int = 0,
  began: Moment = Moment.epoch(),
}

fn sample_runs(date: Str) -> List<Run> {
  samples.trains().map(((number, train)) => Run { date, number, train })
}

fn History.new() -> History {
  local_editors = scenes.local_editors()
  var history = History {
    crew: load_railway(),
    model: Model { local_editors, runs: sample_runs(monday) },
  }

  history.take_step(:announce_train(0))
  history
}

fn History.take_step(edit self, action: Action) {
  wait(1s)
  @step += 1
  @began = Clock.now()
  @act(action)
  @compare()
}

fn History.act(edit self, action: Action) {
  cor = copy @crew.cor
  match action {
    :open(person, track, onset) => @open(person, track, samples.at_hour(onset.hour))
    :spread(choice, track, onset) => @revise(choice, (incident, path) => {
      since = samples.at_hour(onset.hour)
      incident.blocks[track.code] = since
      body = json.object().put("sections", [track.code]).put("since", since)
      cor.post("{path}/sections", body.finish())
    })
    :reopen(choice, section_choice) => @revise(choice, (incident, path) => {
      section = pick(incident.blocks.keys(), section_choice) else panic("it blocks something")
      _ = incident.blocks.swap_remove(section)
      cor.delete("{path}/sections/{section}")
    })
    :appoint(choice, person) => @revise(choice, (incident, path) => {
      incident.editor = person.name
      cor.put("{path}/editor", appointment(person))
    })
    :clear(choice) => @revise(choice, (incident, path) => {
      incident.blocks.clear()
      cor.delete(path)
    })
    :appoint_local(choice, person) => {
      station = pick(@model.local_editors.keys(), choice) else return
      @model.local_editors[station] = person.name
      @settle(cor.put("/stations/{station}/editor", appointment(person)))
    }
    :run_all_trains_but(choice) => {
      @model.runs = sample_runs(monday)
      _ = @model.runs.remove(Int(choice) % @model.runs.size)
      @load_day(monday)
    }
    :announce_train(choice) => {
      run = pick(@model.runs, choice) else return
      for (station, _) in run.stops() { @announce(run, station) }
    }
    :withdraw(choice, stop_choice) => {
      run = pick(@model.runs, choice) else return
      (station, _) = pick(run.stops(), stop_choice) else return
      @withdraw(run, station)
    }
    :lose_power => {
      power_loss()
      start([])
    }
  }
}

fn appointment(person: Person) -> Text { json.object().put("editor", person.name).finish() }

fn History.open(edit self, person: Person, track: Track, since: Moment) {
  title = "Storm {@step}"
  body = json.object()
    .put("title", title)
    .put("editor", person.name)
    .put("sections", [track.code])
    .put("since", since)
  reply = @crew.cor.post("/incidents", body.finish())
  incident = ModelIncident {
    id: reply.text_at("incident.id"),
    title,
    editor: person.name,
    blocks: Map.of_pairs([(track.code, since)]),
  }

  @model.incidents.push(incident)
  @settle(reply, status: 201)
  expect field<ShownIncident>(reply, "incident") == @model.summary(incident)
}

// `change` edits the model's incident, and asks the same of the server's, which is at that path.
fn History.revise(edit self, choice: Choice, change: fn(edit ModelIncident, Str) -> Reply) {
  if @model.incidents.is_empty() { return }
  at = Int(choice) % @model.incidents.size
  path = "/incidents/{@model.incidents[at].id}"
  reply = change(edit @model.incidents[at], path)
  if @model.incidents[at].blocks.is_empty() {
    _ = @model.incidents.remove(at)
    expect not reply.body.contains(`"incident":`) and @crew.lotte.get(path).status() == 404
  } else {
    expect field<ShownIncident>(reply, "incident") == @model.summary(@model.incidents[at])
  }

  @settle(reply)
}

fn Model.timetable_json(self, date: Str) -> Text {
  runs = @runs.filter(run => run.date == date).sorted_by(run => run.number[..])
  timetable_json(runs.map(run => (run.number, run.train)))
}

fn History.load_day(edit self, date: Str) {
  @settle(@crew.cor.put("/timetable/{date}", @model.timetable_json(date)))
}

// Ends a controller's change, whose reply has to list just the announcements that it took down.
fn History.settle(edit self, reply: Reply, status: Int = 200) {
  expect reply.status() == status
  listed = field<List<ShownLapse>>(reply, "lapsed.lapses")
  lapses = @model.take_down(@during_step(listed.first()?.lapsed_at else Clock.now()))
  expect listed == lapses and reply.int_at("lapsed.count") == lapses.size
  @lapses += lapses
}

// The model can't know to the millisecond when a change was made, so it takes the server's word.
fn History.during_step(self, reported: Moment) -> Moment {
  expect @began.ms() <= reported.ms() <= Clock.now().ms()
  reported
}

// Returns the stop's responsible editor, and one of the others.
fn History.editor_and_rival(self, run: Run, station: Text) -> (TestClient, TestClient) {
  name = @model.editor(run, station)
  var staff: List<TestClient> = [
    @crew.ina,
    @crew.ivo,
    @crew.ute,
    @crew.lotte,
    @crew.cor,
    @crew.root,
  ]
  editor =
    staff.remove(staff.find_where(client => client.name == name) else panic("no such editor"))
  (editor, staff[@step % staff.size])
}

fn History.announce(edit self, run: Run, station: Text) {
  path = "/trains/{run.date}/{run.number}/announcements/{station}"
  (editor, rival) = @editor_and_rival(run, station)
  text = "{run.number} {station} {@step}"
  reply = editor.put(path, json.object().put("text", text).finish())
  expect reply.status() == 200 and reply.text_at("text") == text
  expect rival.put(path, `{"text":"No"}`).status() == 403
  @model.written[(run.date, run.number, station)] = Written {
    text,
    author: editor.name,
    for_incident: @model.lead(run, station) is not none,
    at: @during_step(field<Moment>(reply, "written_at")),
  }
}

fn History.withdraw(edit self, run: Run, station: Text) {
  path = "/trains/{run.date}/{run.number}/announcements/{station}"
  (editor, rival) = @editor_and_rival(run, station)
  expect rival.delete(path).status() == 403
  expect editor.delete(path).status() == 204
  _ = @model.written.swap_remove((run.date, run.number, station))
}

fn field<T: Json + Owned>(reply: Reply, path: Str) -> T {
  json.decode<T>(reply.json_at(path)) catch _ { panic("the reply has another shape") }
}

fn History.compare(self) {
  reader = @crew.lotte
  expect field<List<ShownIncident>>(reader.get("/incidents"), "incidents")
    == @model.incidents.map(incident => @model.summary(incident))
  for incident in @model.incidents {
    expect json.try_decode<ShownDetails>(reader.get("/incidents/{incident.id}").body)
      == @model.details(incident)
  }

  expect field<List<ShownLapse>>(reader.get("/lapses?limit=1000"), "lapses") == @lapses
  @compare_day(monday)
}

fn History.compare_day(self, date: Str) {
  reader = @crew.lotte
  expect reader.get("/timetable/{date}").body == @model.timetable_json(date)

  var all_stops = List<ShownStop>()
  for run in @model.runs.filter(run => run.date == date) {
    stops = @model.stops(run)
    expect field<List<ShownStop>>(reader.get("/trains/{date}/{run.number}"), "stops") == stops
    all_stops += stops
  }

  all_stops.sort_by(stop => (stop.time, stop.number[..]))
  for station, _ in @model.local_editors {
    expect field<List<ShownStop>>(reader.get("/stations/{station}/trains/{date}"), "stops")
      == all_stops.filter(stop => stop.station == station)
  }
}

test "the server agrees with the model" (actions: Actions) with scenarios {
  set_time_limit(5m)
  with_server(() => {
    var history = History()
    for action in actions { history.take_step(action) }
  })
}
