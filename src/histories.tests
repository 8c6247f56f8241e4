// Runs generated actions on the server and on the model, and compares all that can be read after
// each one.
import json { Json }
import random
import server/scenarios { Reply, TestClient, power_loss, start, wait }
import ./actions {
  Action, Choice, Day, Ending, Onset, Person, Track, Works, pick, sample_network, walk,
}
import ./model {
  Model, ModelBlock, ModelIncident, ModelNetwork, Run, ShownDay, ShownDetails, ShownIncident,
  ShownLapse, ShownSkip, ShownStop, Written,
}
import ./samples
import ./scenes { Crew, load_railway, timetable_json, with_server }
import ./timetable { Train }

fn block_of(onset: Onset, ending: Ending?) -> ModelBlock {
  ModelBlock {
    since: samples.at_hour(onset.hour),
    until: ending.map(end => samples.at_hour(end.hour)),
  }
}

type Actions = List<Action> where it.size <= 16

data LapseId is Json { id: Text }

// A version of a day's timetable, or of the network if `day` is none, and the model at the time.
data Version { day: Day?, body: Text, tag: Text, model: Model }

fn path_of(day: Day?) -> Text { day.map(found => "/timetable/{found.date}") else "/network" }

// `lapses` has all that there should have been so far, and `lapse_ids` has the ids that the replies
// gave them. `versions` is oldest first. `began` is when this step did.
data History {
  crew: Crew,
  model: Model,
  lapses: List<ShownLapse> = [],
  lapse_ids: List<LapseId> = [],
  versions: List<Version> = [],
  step: Int = 0,
  began: Moment = Moment.epoch(),
}

fn sample_runs(day: Day) -> List<Run> {
  samples.trains().map(((number, train)) => {
    Run { date: day.date, number, train: samples.delay(train, 1h * day.first_hour) }
  })
}

// Returns none if there's nothing to do these works on.
fn ModelNetwork.after(self, works: Works) -> ModelNetwork? {
  (stations, sections) = (@local_editors.keys(), @sections.keys())
  var new = copy self
  match works {
    :lay(track, from_choice, to_choice) => {
      from = try pick(stations, from_choice)
      to = try pick(stations.filter(other => other != from), to_choice)
      new.sections[track.code] = (from, to)
    }
    :lift(choice) => _ = new.sections.swap_remove(try pick(sections, choice))
    :turn_around(choice) => {
      code = try pick(sections, choice)
      new.sections[code] = (@sections[code].1, @sections[code].0)
    }
    :close_station(choice) => {
      station = try pick(stations, choice)
      _ = new.local_editors.swap_remove(station)
      new.sections.retain((_, (from, to)) => from != station and to != station)
    }
    :replace_editor(choice, person) => new.local_editors[try pick(stations, choice)] = person.name
    :restore => new = sample_network()
  }

  new
}

fn History.new() -> History {
  model = Model { network: sample_network(), runs: sample_runs(:monday) }
  var history = History { crew: load_railway(), model }
  history.take_step(:announce_train(0))
  history
}

fn History.take_step(edit self, action: Action) {
  wait(1s)
  @step += 1
  @began = Clock.now()
  @act(action)
  @compare()
}

fn History.act(edit self, action: Action) {
  cor = copy @crew.cor
  match action {
    :open(person, track, onset, ending) => @open(person, track, block_of(onset, ending))
    :spread(choice, track, onset, ending) =>
      @spread(@pick_incident(choice) else return, track, block_of(onset, ending))
    :spread_from_now(choice, track, ending) =>
      @spread_from_now(@pick_incident(choice) else return, track, ending)
    :set_period(choice, section_choice, onset, ending) =>
      @set_period(@pick_incident(choice) else return, section_choice, block_of(onset, ending))
    :set_end(choice, ending) =>
      @set_end(@pick_incident(choice) else return, samples.at_hour(ending.hour))
    :reopen(choice, section_choice) => {
      var incident = @pick_incident(choice) else return
      section = pick(incident.blocks.keys(), section_choice) else panic("it blocks something")
      _ = incident.blocks.swap_remove(section)
      @revise(incident, cor.delete("/incidents/{incident.id}/sections/{section}"))
    }
    :appoint(choice, person) => {
      var incident = @pick_incident(choice) else return
      incident.editor = person.name
      @revise(incident, cor.put("/incidents/{incident.id}/editor", appointment(person)))
    }
    :clear(choice) => {
      var incident = @pick_incident(choice) else return
      incident.blocks.clear()
      @revise(incident, cor.delete("/incidents/{incident.id}"))
    }
    :appoint_local(choice, person) => {
      station = pick(@model.network.local_editors.keys(), choice) else return
      @model.network.local_editors[station] = person.name
      @settle(cor.put("/stations/{station}/editor", appointment(person)))
    }
    :reload_network(works) => @reload_network(cor, @model.network.after(works) else return)
    :run_all_trains_but(day, choice) => {
      var runs = sample_runs(day)
      _ = runs.remove(Int(choice) % runs.size)
      @load_day(cor, day.date, runs)
    }
    :reroute(choice, origin_choice, hops) => {
      run = pick(@model.runs, choice) else return
      (origin, departs) = pick(run.stops(), origin_choice) else return
      @replace_train(run, walk(@model.network, origin, departs, hops) else return)
    }
    :retime(choice, hours) => {
      run = pick(@model.runs, choice) else return
      @replace_train(run, samples.delay(run.train, 1h * hours))
    }
    :run_night_train(day, night) => {
      train = samples.train(night.hour, "ASD BKL UT")
      @replace_train(Run { date: day.date, number: "9", train }, train)
    }
    :cancel_day(day) => @load_day(cor, day.date, [])
    :reload_with_tag(day, seen, sent) => @reload_with_tag(day, seen, sent)
    :announce_train(choice) => {
      run = pick(@model.runs, choice) else return
      for (station, _) in run.stops() { @announce(run, station) }
    }
    :announce_onward(choice, stop_choice) => {
      run = pick(@model.runs, choice) else return
      (station, _) = pick(run.stops(), stop_choice) else return
      @announce_onward(run, station)
    }
    :withdraw(choice, stop_choice) => {
      run = pick(@model.runs, choice) else return
      (station, _) = pick(run.stops(), stop_choice) else return
      @withdraw(run, station)
    }
    :lose_power => {
      power_loss()
      start([])
    }
  }
}

fn History.pick_incident(self, choice: Choice) -> ModelIncident? { pick(@model.incidents, choice) }

fn appointment(person: Person) -> Text { json.object().put("editor", person.name).finish() }

fn History.open(edit self, person: Person, track: Track, block: ModelBlock) {
  title = "Storm {@step}"
  body = json.object()
    .put("title", title)
    .put("editor", person.name)
    .put("sections", [track.code])
    .put("since", block.since)
    .put("until", block.until)
  reply = @crew.cor.post("/incidents", body.finish())
  if not @model.network.sections.has(track.code) or not block.is_valid() {
    expect reply.status() == 400
    return
  }

  incident = ModelIncident {
    id: reply.text_at("incident.id"),
    title,
    editor: person.name,
    blocks: Map.of_pairs([(track.code, block)]),
  }

  @model.incidents.push(incident)
  @settle(reply, status: 201)
  expect field<ShownIncident>(reply, "incident") == @model.summary(incident)
}

fn History.spread(edit self, take incident: ModelIncident, track: Track, block: ModelBlock) {
  body =
    json.object().put("sections", [track.code]).put("since", block.since).put("until", block.until)
  reply = @crew.cor.post("/incidents/{incident.id}/sections", body.finish())
  is_valid = @model.network.sections.has(track.code)
    and block.is_valid()
    and incident.can_mark(track.code, block)
  incident.mark(track.code, block)
  @revise_if(is_valid, incident, reply)
}

fn History.spread_from_now(edit self, take incident: ModelIncident, track: Track, ending: Ending?) {
  var block = ModelBlock { since: @began, until: ending.map(end => samples.at_hour(end.hour)) }
  body = json.object().put("sections", [track.code]).put("until", block.until)
  reply = @crew.cor.post("/incidents/{incident.id}/sections", body.finish())
  is_planned = incident.blocks.get(track.code) is some(marked) and marked.since > @began
  is_unclear = is_planned and ending is not none
  is_valid = @model.network.sections.has(track.code) and block.is_valid() and not is_unclear
  if is_valid and (is_planned or not incident.blocks.has(track.code)) {
    for shown in field<ShownIncident>(reply, "incident").blocks {
      if shown.section == track.code { block.since = @during_step(shown.since) }
    }
  }

  incident.mark(track.code, block)
  @revise_if(is_valid, incident, reply)
}

fn History.set_period(edit self, take incident: ModelIncident, choice: Choice, block: ModelBlock) {
  section = pick(incident.blocks.keys(), choice) else panic("it blocks something")
  body = json.object().put("since", block.since).put("until", block.until)
  reply = @crew.cor.put("/incidents/{incident.id}/sections/{section}", body.finish())
  incident.blocks[section] = block
  @revise_if(block.is_valid(), incident, reply)
}

fn History.set_end(edit self, take incident: ModelIncident, until: Moment) {
  body = json.object().put("until", until)
  reply = @crew.cor.put("/incidents/{incident.id}/until", body.finish())
  for _, edit block in incident.blocks { block.until = until }
  @revise_if(incident.blocks.all((_, block) => until > block.since), incident, reply)
}

// The model makes the change if the request was valid. Otherwise the server has to have refused it.
fn History.revise_if(edit self, is_valid: Bool, revised: ModelIncident, reply: Reply) {
  if is_valid { @revise(revised, reply) } else { expect reply.status() == 400 }
}

// Replaces the model's incident that has this one's id. The server has been asked for the same.
fn History.revise(edit self, revised: ModelIncident, reply: Reply) {
  at = @model.incidents.find_where(incident => incident.id == revised.id) else panic("it's open")
  if revised.blocks.is_empty() {
    _ = @model.incidents.remove(at)
    expect not reply.body.contains(`"incident":`)
    expect @crew.lotte.get("/incidents/{revised.id}").status() == 404
  } else {
    @model.incidents[at] = revised
    expect field<ShownIncident>(reply, "incident") == @model.summary(revised)
  }

  @settle(reply)
}

fn ModelNetwork.json(self) -> Text { scenes.network_json_of(@local_editors, @sections) }

fn History.reload_network(edit self, sender: TestClient, new: ModelNetwork) {
  reply = sender.put("/network", new.json())
  if @model.accepts(new) {
    @model.network = new
    @settle(reply)
  } else {
    expect reply.status() == 409 and reply.text_at("error") == "in_use"
  }
}

fn day_json(runs: [Run]) -> Text { timetable_json(runs.map(run => (run.number, run.train))) }

fn History.load_day(edit self, sender: TestClient, date: Str, runs: List<Run>) {
  reply = sender.put("/timetable/{date}", day_json(runs))
  if runs.all(run => run.is_on_its_day() and @model.network.carries(run.train))
      and not runs.any(run => @model.has_double_of(run)) {
    @model.runs = @model.runs.filter(run => run.date != date) + runs
    @settle(reply)
  } else {
    expect reply.status() == 400
  }
}

fn History.replace_train(edit self, run: Run, train: Train) {
  others = @model.runs.filter(other => other.date == run.date and other.number != run.number)
  @load_day(@crew.cor, run.date, others + [Run { ..run, train }])
}

// A controller who has seen one of the last few versions sends any version, with the tag they saw.
fn History.reload_with_tag(edit self, day: Day?, seen_choice: Choice, sent_choice: Choice) {
  newest_first = @versions.filter(version => version.day == day).reversed()
  seen = pick(newest_first.first_items(3), seen_choice) else panic("each step reads it")
  sent = pick(newest_first, sent_choice) else panic("each step reads it")
  sender = @crew.root.with_header("if-match", seen.tag)
  if seen.tag != newest_first[0].tag {
    expect sender.put(path_of(day), sent.body).status() == 412
  } else if day?.date is some(date) {
    @load_day(sender, date, sent.model.runs.filter(run => run.date == date))
  } else {
    @reload_network(sender, sent.model.network)
  }
}

// Ends a controller's change, whose reply has to list just the announcements that it took down.
fn History.settle(edit self, reply: Reply, status: Int = 200) {
  expect reply.status() == status
  listed = field<List<ShownLapse>>(reply, "lapsed.lapses")
  lapses = @model.take_down(@during_step(listed.first()?.lapsed_at else Clock.now()))
  expect listed == lapses and reply.int_at("lapsed.count") == lapses.size
  @lapses += lapses
  @lapse_ids += field<List<LapseId>>(reply, "lapsed.lapses")
}

// The model can't know to the millisecond when a change was made, so it takes the server's word.
fn History.during_step(self, reported: Moment) -> Moment {
  expect @began.ms() <= reported.ms() <= Clock.now().ms()
  reported
}

// Returns the stop's responsible editor, and one of the others.
fn History.editor_and_rival(self, run: Run, station: Text) -> (TestClient, TestClient) {
  name = @model.editor(run, station)
  var staff: List<TestClient> = [
    @crew.ina,
    @crew.ivo,
    @crew.ute,
    @crew.lotte,
    @crew.cor,
    @crew.root,
  ]
  editor =
    staff.remove(staff.find_where(client => client.name == name) else panic("no such editor"))
  (editor, staff[@step % staff.size])
}

fn History.announce(edit self, run: Run, station: Text) { _ = @write(run, station, "", [station]) }

fn History.announce_onward(edit self, run: Run, station: Text) {
  (reached, skipped) = @model.onward(run, station)
  reply = @write(run, station, "/onward", reached)
  expect field<List<Text>>(reply, "stations") == reached
  expect field<List<ShownSkip>>(reply, "skipped") == skipped
}

// The stop's editor sends a text, which the model puts at the stations that it should reach.
fn History.write(edit self, run: Run, station: Text, suffix: Str, reached: [Text]) -> Reply {
  path = "/trains/{run.date}/{run.number}/announcements/{station}{suffix}"
  (editor, rival) = @editor_and_rival(run, station)
  text = "{run.number} {station} {@step}"
  reply = editor.put(path, json.object().put("text", text).finish())
  expect reply.status() == 200 and reply.text_at("text") == text
  expect rival.put(path, `{"text":"No"}`).status() == 403
  for code in reached {
    @model.written[(run.date, run.number, code)] = Written {
      text,
      author: editor.name,
      for_incident: @model.lead(run, code) is not none,
      at: @during_step(field<Moment>(reply, "written_at")),
    }
  }

  reply
}

fn History.withdraw(edit self, run: Run, station: Text) {
  path = "/trains/{run.date}/{run.number}/announcements/{station}"
  (editor, rival) = @editor_and_rival(run, station)
  expect rival.delete(path).status() == 403
  expect editor.delete(path).status() == 204
  _ = @model.written.swap_remove((run.date, run.number, station))
}

fn field<T: Json + Owned>(reply: Reply, path: Str) -> T {
  json.decode<T>(reply.json_at(path)) catch _ { panic("the reply has another shape") }
}

fn History.compare(edit self) {
  reader = @crew.lotte
  expect field<List<ShownIncident>>(reader.get("/incidents"), "incidents")
    == @model.incidents.map(incident => @model.summary(incident))
  for incident in @model.incidents {
    expect json.try_decode<ShownDetails>(reader.get("/incidents/{incident.id}").body)
      == @model.details(incident)
  }

  listed = reader.get("/lapses?limit=1000")
  expect field<List<ShownLapse>>(listed, "lapses") == @lapses
  expect field<List<LapseId>>(listed, "lapses") == @lapse_ids
  @compare_version(none, @model.network.json())
  expect field<List<ShownDay>>(reader.get("/timetable"), "days") == @model.days()
  for day in Day.all { @compare_day(day) }
}

// A tag stays while its body does, and otherwise changes to one that nothing has had before.
fn History.compare_version(edit self, day: Day?, body: Text) {
  reply = @crew.lotte.get(path_of(day))
  expect reply.body == body
  tag = reply.header("etag")
  if @versions.last_where(version => version.day == day) is some(last) and last.body == body {
    expect tag == last.tag
  } else {
    expect @versions.all(version => version.tag != tag)
    @versions.push(Version { day, body, tag, model: @model })
  }
}

fn History.compare_day(edit self, day: Day) {
  (reader, date) = (@crew.lotte, day.date)
  runs = @model.runs.filter(run => run.date == date).sorted_by(run => run.number[..])
  @compare_version(day, day_json(runs))

  var all_stops = List<ShownStop>()
  for run in runs {
    stops = @model.stops(run)
    expect field<List<ShownStop>>(reader.get("/trains/{date}/{run.number}"), "stops") == stops
    all_stops += stops
  }

  all_stops.sort_by(stop => (stop.time, stop.number[..]))
  for station, _ in @model.network.local_editors {
    expect field<List<ShownStop>>(reader.get("/stations/{station}/trains/{date}"), "stops")
      == all_stops.filter(stop => stop.station == station)
  }
}

test "the server agrees with the model" (steps: Actions) with scenarios {
  set_time_limit(5m)
  with_server(() => {
    var history = History()
    for action in steps { history.take_step(action) }
  })
}

// Generated histories are short, so they seldom have many incidents open among many announcements.
test "the server agrees with the model over a long history" with scenarios {
  set_time_limit(5m)
  seed = each(0..18)
  var rng = random.new(seed)
  with_server(() => {
    var history = History()

    // Blockages with no end combine more incidents, so half of the histories have only those.
    for action in actions.long_history(edit rng, has_ends: seed % 2 == 1) {
      // A train is announced before each step, so that most changes have something to take down.
      history.act(:announce_train(actions.random_choice(edit rng)))
      history.take_step(action)
    }

    // It was eventful enough to have every reason for a lapse.
    expect Set.of(history.lapses.map(lapse => lapse.reason)).size == 4
  })
}
