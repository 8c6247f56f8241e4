// Runs generated actions on the server and on the model, and compares all that can be read after
// each one.
import json { Json }
import random { Rng }
import server/scenarios { Reply, TestClient, power_loss, start, wait }
import ./authority
import ./board { Board }
import ./incident { Incident }
import ./model {
  Model, ModelBlock, ModelIncident, ModelNetwork, Run, ShownDay, ShownDetails, ShownIncident,
  ShownLapse, ShownSkip, ShownStop, Written,
}
import ./period { Period }
import ./samples
import ./scenes { Crew, load_railway, timetable_json, with_server }
import ./timetable { Leg, Train }

table Day | date: Str    | first_hour: Int {
  monday  | "2027-03-01" | 0
  tuesday | "2027-03-02" | 24
}

// The network has no bypass until an action lays it.
table Track | code: Str {
  north     | "GN-ZL"
  amsterdam | "ASD-BKL"
  alkmaar   | "AMR-ASD"
  gouda     | "GD-RTD"
  south     | "EHV-HT"
  bypass    | "bypass"
}

table Onset | hour: Int {
  dawn      | 5
  noon      | 12
  afternoon | 15
  next_noon | 36
}

// Trains enter and leave sections on the hour. No history lasts long enough for an end to pass, but
// the first has passed already.
table Ending | hour: Int {
  early      | 7
  morning    | 11
  noon       | 12
  lunch      | 13
  afternoon  | 15
  evening    | 20
  next_lunch | 37
}

fn block_of(onset: Onset, ending: Ending?) -> ModelBlock {
  ModelBlock {
    since: samples.at_hour(onset.hour),
    until: ending.map(end => samples.at_hour(end.hour)),
  }
}

// The first and last hours at which a train may leave under either day.
table Night | hour: Int {
  evening   | 22
  morning   | 29
}

type Person = ina | ivo | ute

// This picks one of the incidents, trains, stations or sections that there are at the time.
type Choice = u8

fn pick<T: Copy>(items: [T], choice: Choice) -> T? {
  if items.is_empty() { none } else { items[Int(choice) % items.size] }
}

// A train takes one of the sections that leave its station, which may be the one that it came by.
data Hop { way: Choice, stops: Bool }
type Hops = List<Hop> where 1 <= it.size <= 6
type Hours = Int where -6 <= it <= 6

type Works =
  | lay(Track, Choice, Choice)
  | lift(Choice)
  | turn_around(Choice)
  | close_station(Choice)
  | replace_editor(Choice, Person)
  | restore

type Action =
  | open(Person, Track, Onset, Ending?)
  | spread(Choice, Track, Onset, Ending?)
  | spread_from_now(Choice, Track, Ending?)
  | set_period(Choice, Choice, Onset, Ending?)
  | set_end(Choice, Ending)
  | reopen(Choice, Choice)
  | appoint(Choice, Person)
  | clear(Choice)
  | appoint_local(Choice, Person)
  | reload_network(Works)
  | run_all_trains_but(Day, Choice)
  | reroute(Choice, Choice, Hops)
  | retime(Choice, Hours)
  | run_night_train(Day, Night)
  | cancel_day(Day)
  | reload_with_tag(Day?, Choice, Choice)
  | announce_train(Choice)
  | announce_onward(Choice, Choice)
  | withdraw(Choice, Choice)
  | lose_power

type Actions = List<Action> where it.size <= 16

data LapseId is Json { id: Text }

// A version of a day's timetable, or of the network if `day` is none, and the model at the time.
data Version { day: Day?, body: Text, tag: Text, model: Model }

fn path_of(day: Day?) -> Text { day.map(found => "/timetable/{found.date}") else "/network" }

// `lapses` has all that there should have been so far, and `lapse_ids` has the ids that the replies
// gave them. `versions` is oldest first. `began` is when this step did.
data History {
  crew: Crew,
  model: Model,
  lapses: List<ShownLapse> = [],
  lapse_ids: List<LapseId> = [],
  versions: List<Version> = [],
  step: Int = 0,
  began: Moment = Moment.epoch(),
}

fn sample_runs(day: Day) -> List<Run> {
  samples.trains().map(((number, train)) => {
    Run { date: day.date, number, train: samples.delay(train, 1h * day.first_hour) }
  })
}

// Makes a train that takes an hour for each hop, or returns none if no track leaves its origin.
fn ModelNetwork.walk(self, origin: Text, departs: Moment, hops: Hops) -> Train? {
  var legs = List<Leg>(), here = copy origin
  for at, hop in hops {
    ways = @sections.filter_map((code, (from, to)) => {
      if from == here { some((code, to)) } else if to == here { some((code, from)) } else { none }
    })

    (section, to) = try pick(ways, hop.way)
    stops = hop.stops or at == hops.size - 1
    legs.push(Leg { section, to, arrives: departs + 1h * (at + 1), stops })
    here = to
  }

  Train { origin, departs, legs }
}

fn sample_network() -> ModelNetwork {
  ModelNetwork { local_editors: scenes.local_editors(), sections: scenes.section_ends() }
}

// Returns none if there's nothing to do these works on.
fn ModelNetwork.after(self, works: Works) -> ModelNetwork? {
  (stations, sections) = (@local_editors.keys(), @sections.keys())
  var new = copy self
  match works {
    :lay(track, from_choice, to_choice) => {
      from = try pick(stations, from_choice)
      to = try pick(stations.filter(other => other != from), to_choice)
      new.sections[track.code] = (from, to)
    }
    :lift(choice) => _ = new.sections.swap_remove(try pick(sections, choice))
    :turn_around(choice) => {
      code = try pick(sections, choice)
      new.sections[code] = (@sections[code].1, @sections[code].0)
    }
    :close_station(choice) => {
      station = try pick(stations, choice)
      _ = new.local_editors.swap_remove(station)
      new.sections.retain((_, (from, to)) => from != station and to != station)
    }
    :replace_editor(choice, person) => new.local_editors[try pick(stations, choice)] = person.name
    :restore => new = sample_network()
  }

  new
}

fn History.new() -> History {
  model = Model { network: sample_network(), runs: sample_runs(:monday) }
  var history = History { crew: load_railway(), model }
  history.take_step(:announce_train(0))
  history
}

fn History.take_step(edit self, action: Action) {
  wait(1s)
  @step += 1
  @began = Clock.now()
  @act(action)
  @compare()
}

fn History.act(edit self, action: Action) {
  cor = copy @crew.cor
  match action {
    :open(person, track, onset, ending) => @open(person, track, block_of(onset, ending))
    :spread(choice, track, onset, ending) => @spread(choice, track, block_of(onset, ending))
    :spread_from_now(choice, track, ending) => @spread_from_now(choice, track, ending)
    :set_period(choice, section_choice, onset, ending) =>
      @set_period(choice, section_choice, block_of(onset, ending))
    :set_end(choice, ending) => @set_end(choice, samples.at_hour(ending.hour))
    :reopen(choice, section_choice) => @revise(choice, (incident, path) => {
      section = pick(incident.blocks.keys(), section_choice) else panic("it blocks something")
      _ = incident.blocks.swap_remove(section)
      cor.delete("{path}/sections/{section}")
    })
    :appoint(choice, person) => @revise(choice, (incident, path) => {
      incident.editor = person.name
      cor.put("{path}/editor", appointment(person))
    })
    :clear(choice) => @revise(choice, (incident, path) => {
      incident.blocks.clear()
      cor.delete(path)
    })
    :appoint_local(choice, person) => {
      station = pick(@model.network.local_editors.keys(), choice) else return
      @model.network.local_editors[station] = person.name
      @settle(cor.put("/stations/{station}/editor", appointment(person)))
    }
    :reload_network(works) => @reload_network(cor, @model.network.after(works) else return)
    :run_all_trains_but(day, choice) => {
      var runs = sample_runs(day)
      _ = runs.remove(Int(choice) % runs.size)
      @load_day(cor, day.date, runs)
    }
    :reroute(choice, origin_choice, hops) => {
      run = pick(@model.runs, choice) else return
      (origin, departs) = pick(run.stops(), origin_choice) else return
      @replace_train(run, @model.network.walk(origin, departs, hops) else return)
    }
    :retime(choice, hours) => {
      run = pick(@model.runs, choice) else return
      @replace_train(run, samples.delay(run.train, 1h * hours))
    }
    :run_night_train(day, night) => {
      train = samples.train(night.hour, "ASD BKL UT")
      @replace_train(Run { date: day.date, number: "9", train }, train)
    }
    :cancel_day(day) => @load_day(cor, day.date, [])
    :reload_with_tag(day, seen, sent) => @reload_with_tag(day, seen, sent)
    :announce_train(choice) => {
      run = pick(@model.runs, choice) else return
      for (station, _) in run.stops() { @announce(run, station) }
    }
    :announce_onward(choice, stop_choice) => {
      run = pick(@model.runs, choice) else return
      (station, _) = pick(run.stops(), stop_choice) else return
      @announce_onward(run, station)
    }
    :withdraw(choice, stop_choice) => {
      run = pick(@model.runs, choice) else return
      (station, _) = pick(run.stops(), stop_choice) else return
      @withdraw(run, station)
    }
    :lose_power => {
      power_loss()
      start([])
    }
  }
}

fn appointment(person: Person) -> Text { json.object().put("editor", person.name).finish() }

fn History.open(edit self, person: Person, track: Track, block: ModelBlock) {
  title = "Storm {@step}"
  body = json.object()
    .put("title", title)
    .put("editor", person.name)
    .put("sections", [track.code])
    .put("since", block.since)
    .put("until", block.until)
  reply = @crew.cor.post("/incidents", body.finish())
  if not @model.network.sections.has(track.code) or not block.is_valid() {
    expect reply.status() == 400
    return
  }

  incident = ModelIncident {
    id: reply.text_at("incident.id"),
    title,
    editor: person.name,
    blocks: Map.of_pairs([(track.code, block)]),
  }

  @model.incidents.push(incident)
  @settle(reply, status: 201)
  expect field<ShownIncident>(reply, "incident") == @model.summary(incident)
}

fn History.spread(edit self, choice: Choice, track: Track, block: ModelBlock) {
  was = pick(@model.incidents, choice) else return
  body =
    json.object().put("sections", [track.code]).put("since", block.since).put("until", block.until)
  reply = @crew.cor.post("/incidents/{was.id}/sections", body.finish())
  is_valid =
    @model.network.sections.has(track.code) and block.is_valid() and was.can_mark(track.code, block)
  @revise_if(is_valid, choice, reply, incident => incident.mark(track.code, block))
}

fn History.spread_from_now(edit self, choice: Choice, track: Track, ending: Ending?) {
  was = pick(@model.incidents, choice) else return
  var block = ModelBlock { since: @began, until: ending.map(end => samples.at_hour(end.hour)) }
  body = json.object().put("sections", [track.code]).put("until", block.until)
  reply = @crew.cor.post("/incidents/{was.id}/sections", body.finish())
  is_planned = was.blocks.get(track.code) is some(marked) and marked.since > @began
  is_unclear = is_planned and ending is not none
  is_valid = @model.network.sections.has(track.code) and block.is_valid() and not is_unclear
  if is_valid and (is_planned or not was.blocks.has(track.code)) {
    for shown in field<ShownIncident>(reply, "incident").blocks {
      if shown.section == track.code { block.since = @during_step(shown.since) }
    }
  }

  @revise_if(is_valid, choice, reply, incident => incident.mark(track.code, block))
}

fn History.set_period(edit self, choice: Choice, section_choice: Choice, block: ModelBlock) {
  was = pick(@model.incidents, choice) else return
  section = pick(was.blocks.keys(), section_choice) else panic("it blocks something")
  body = json.object().put("since", block.since).put("until", block.until)
  reply = @crew.cor.put("/incidents/{was.id}/sections/{section}", body.finish())
  @revise_if(block.is_valid(), choice, reply, incident => incident.blocks[section] = block)
}

fn History.set_end(edit self, choice: Choice, until: Moment) {
  was = pick(@model.incidents, choice) else return
  reply = @crew.cor.put("/incidents/{was.id}/until", json.object().put("until", until).finish())
  @revise_if(was.blocks.all((_, block) => until > block.since), choice, reply, incident => {
    for _, edit block in incident.blocks { block.until = until }
  })
}

// The model makes the change if the request was valid. Otherwise the server has to have refused it.
fn History.revise_if(
  edit self,
  is_valid: Bool,
  choice: Choice,
  reply: Reply,
  change: fn(edit ModelIncident),
) {
  if not is_valid {
    expect reply.status() == 400
    return
  }

  @revise(choice, (incident, _) => {
    change(edit incident)
    reply
  })
}

// `change` edits the model's incident, and asks the same of the server's, which is at that path.
fn History.revise(edit self, choice: Choice, change: fn(edit ModelIncident, Str) -> Reply) {
  if @model.incidents.is_empty() { return }
  at = Int(choice) % @model.incidents.size
  path = "/incidents/{@model.incidents[at].id}"
  reply = change(edit @model.incidents[at], path)
  if @model.incidents[at].blocks.is_empty() {
    _ = @model.incidents.remove(at)
    expect not reply.body.contains(`"incident":`) and @crew.lotte.get(path).status() == 404
  } else {
    expect field<ShownIncident>(reply, "incident") == @model.summary(@model.incidents[at])
  }

  @settle(reply)
}

fn ModelNetwork.json(self) -> Text { scenes.network_json_of(@local_editors, @sections) }

fn History.reload_network(edit self, sender: TestClient, new: ModelNetwork) {
  reply = sender.put("/network", new.json())
  if @model.accepts(new) {
    @model.network = new
    @settle(reply)
  } else {
    expect reply.status() == 409 and reply.text_at("error") == "in_use"
  }
}

fn day_json(runs: [Run]) -> Text { timetable_json(runs.map(run => (run.number, run.train))) }

fn History.load_day(edit self, sender: TestClient, date: Str, runs: List<Run>) {
  reply = sender.put("/timetable/{date}", day_json(runs))
  if runs.all(run => run.is_on_its_day() and @model.network.carries(run.train))
      and not runs.any(run => @model.has_double_of(run)) {
    @model.runs = @model.runs.filter(run => run.date != date) + runs
    @settle(reply)
  } else {
    expect reply.status() == 400
  }
}

fn History.replace_train(edit self, run: Run, train: Train) {
  others = @model.runs.filter(other => other.date == run.date and other.number != run.number)
  @load_day(@crew.cor, run.date, others + [Run { ..run, train }])
}

// A controller who has seen one of the last few versions sends any version, with the tag they saw.
fn History.reload_with_tag(edit self, day: Day?, seen_choice: Choice, sent_choice: Choice) {
  newest_first = @versions.filter(version => version.day == day).reversed()
  seen = pick(newest_first.first_items(3), seen_choice) else panic("each step reads it")
  sent = pick(newest_first, sent_choice) else panic("each step reads it")
  sender = @crew.root.with_header("if-match", seen.tag)
  if seen.tag != newest_first[0].tag {
    expect sender.put(path_of(day), sent.body).status() == 412
  } else if day?.date is some(date) {
    @load_day(sender, date, sent.model.runs.filter(run => run.date == date))
  } else {
    @reload_network(sender, sent.model.network)
  }
}

// Ends a controller's change, whose reply has to list just the announcements that it took down.
fn History.settle(edit self, reply: Reply, status: Int = 200) {
  expect reply.status() == status
  listed = field<List<ShownLapse>>(reply, "lapsed.lapses")
  lapses = @model.take_down(@during_step(listed.first()?.lapsed_at else Clock.now()))
  expect listed == lapses and reply.int_at("lapsed.count") == lapses.size
  @lapses += lapses
  @lapse_ids += field<List<LapseId>>(reply, "lapsed.lapses")
}

// The model can't know to the millisecond when a change was made, so it takes the server's word.
fn History.during_step(self, reported: Moment) -> Moment {
  expect @began.ms() <= reported.ms() <= Clock.now().ms()
  reported
}

// Returns the stop's responsible editor, and one of the others.
fn History.editor_and_rival(self, run: Run, station: Text) -> (TestClient, TestClient) {
  name = @model.editor(run, station)
  var staff: List<TestClient> = [
    @crew.ina,
    @crew.ivo,
    @crew.ute,
    @crew.lotte,
    @crew.cor,
    @crew.root,
  ]
  editor =
    staff.remove(staff.find_where(client => client.name == name) else panic("no such editor"))
  (editor, staff[@step % staff.size])
}

fn History.announce(edit self, run: Run, station: Text) { _ = @write(run, station, "", [station]) }

fn History.announce_onward(edit self, run: Run, station: Text) {
  (reached, skipped) = @model.onward(run, station)
  reply = @write(run, station, "/onward", reached)
  expect field<List<Text>>(reply, "stations") == reached
  expect field<List<ShownSkip>>(reply, "skipped") == skipped
}

// The stop's editor sends a text, which the model puts at the stations that it should reach.
fn History.write(edit self, run: Run, station: Text, suffix: Str, reached: [Text]) -> Reply {
  path = "/trains/{run.date}/{run.number}/announcements/{station}{suffix}"
  (editor, rival) = @editor_and_rival(run, station)
  text = "{run.number} {station} {@step}"
  reply = editor.put(path, json.object().put("text", text).finish())
  expect reply.status() == 200 and reply.text_at("text") == text
  expect rival.put(path, `{"text":"No"}`).status() == 403
  for code in reached {
    @model.written[(run.date, run.number, code)] = Written {
      text,
      author: editor.name,
      for_incident: @model.lead(run, code) is not none,
      at: @during_step(field<Moment>(reply, "written_at")),
    }
  }

  reply
}

fn History.withdraw(edit self, run: Run, station: Text) {
  path = "/trains/{run.date}/{run.number}/announcements/{station}"
  (editor, rival) = @editor_and_rival(run, station)
  expect rival.delete(path).status() == 403
  expect editor.delete(path).status() == 204
  _ = @model.written.swap_remove((run.date, run.number, station))
}

fn field<T: Json + Owned>(reply: Reply, path: Str) -> T {
  json.decode<T>(reply.json_at(path)) catch _ { panic("the reply has another shape") }
}

fn History.compare(edit self) {
  reader = @crew.lotte
  expect field<List<ShownIncident>>(reader.get("/incidents"), "incidents")
    == @model.incidents.map(incident => @model.summary(incident))
  for incident in @model.incidents {
    expect json.try_decode<ShownDetails>(reader.get("/incidents/{incident.id}").body)
      == @model.details(incident)
  }

  listed = reader.get("/lapses?limit=1000")
  expect field<List<ShownLapse>>(listed, "lapses") == @lapses
  expect field<List<LapseId>>(listed, "lapses") == @lapse_ids
  @compare_version(none, @model.network.json())
  expect field<List<ShownDay>>(reader.get("/timetable"), "days") == @model.days()
  for day in Day.all { @compare_day(day) }
}

// A tag stays while its body does, and otherwise changes to one that nothing has had before.
fn History.compare_version(edit self, day: Day?, body: Text) {
  reply = @crew.lotte.get(path_of(day))
  expect reply.body == body
  tag = reply.header("etag")
  if @versions.last_where(version => version.day == day) is some(last) and last.body == body {
    expect tag == last.tag
  } else {
    expect @versions.all(version => version.tag != tag)
    @versions.push(Version { day, body, tag, model: @model })
  }
}

fn History.compare_day(edit self, day: Day) {
  (reader, date) = (@crew.lotte, day.date)
  runs = @model.runs.filter(run => run.date == date).sorted_by(run => run.number[..])
  @compare_version(day, day_json(runs))

  var all_stops = List<ShownStop>()
  for run in runs {
    stops = @model.stops(run)
    expect field<List<ShownStop>>(reader.get("/trains/{date}/{run.number}"), "stops") == stops
    all_stops += stops
  }

  all_stops.sort_by(stop => (stop.time, stop.number[..]))
  for station, _ in @model.network.local_editors {
    expect field<List<ShownStop>>(reader.get("/stations/{station}/trains/{date}"), "stops")
      == all_stops.filter(stop => stop.station == station)
  }
}

test "the server agrees with the model" (actions: Actions) with scenarios {
  set_time_limit(5m)
  with_server(() => {
    var history = History()
    for action in actions { history.take_step(action) }
  })
}

fn any_of<T: Copy>(edit rng: Rng, items: [T]) -> T { items[rng.below(items.size)] }

fn random_action(edit rng: Rng, ending: Ending?) -> Action {
  (a, b) = (u8(rng.below(256)), u8(rng.below(256)))
  (person, day) = (any_of(edit rng, Person.all), any_of(edit rng, Day.all))
  (track, onset) = (any_of(edit rng, Track.all), any_of(edit rng, Onset.all))
  match rng.below(42) {
    0..=3 => :open(person, track, onset, ending)
    4..=6 => :spread(a, track, onset, ending)
    7..=9 => :reopen(a, b)
    10..=11 => :appoint(a, person)
    12..=13 => :clear(a)
    14 => :appoint_local(a, person)
    15..=20 => {
      works: List<Works> = [
        :lay(track, a, b),
        :lay(:bypass, a, b),
        :lift(a),
        :turn_around(a),
        :close_station(a),
        :replace_editor(a, person),
        :restore,
      ]

      :reload_network(any_of(edit rng, works))
    }
    21..=22 => :run_all_trains_but(day, a)
    23..=26 => {
      ways = rng.bytes(rng.between(1, 6))
      :reroute(a, b, ways.map(way => Hop { way, stops: rng.chance(0.7) }))
    }
    27..=29 => :retime(a, rng.between(-6, 6))
    30 => :cancel_day(day)
    31..=36 => :announce_train(a)
    37..=38 => :withdraw(a, b)
    39..=40 => :set_period(a, b, onset, ending)
    else => :lose_power
  }
}

fn random_action_with_ends(edit rng: Rng) -> Action {
  ending = any_of(edit rng, Ending.all)
  match rng.below(12) {
    0 => :open(any_of(edit rng, Person.all), any_of(edit rng, Track.all), :dawn, ending)
    1 => :set_end(u8(rng.below(256)), ending)
    2 => :run_all_trains_but(:monday, u8(rng.below(256)))  // so that it seldom lacks trains
    3..=4 => random_action(edit rng, none)
    else => random_action(edit rng, ending)
  }
}

// These are the requests that could do harm unnoticed, and are often refused.
fn random_risky_action(edit rng: Rng) -> Action {
  (a, b, day) = (u8(rng.below(256)), u8(rng.below(256)), any_of(edit rng, Day.all))
  (track, ending) = (any_of(edit rng, Track.all), any_of(edit rng, Ending.all))
  match rng.below(6) {
    0..=1 => :spread_from_now(a, track, if rng.chance(0.8) { some(ending) } else { none })
    2..=3 => :run_night_train(day, any_of(edit rng, Night.all))
    4 => :reload_with_tag(none, a, b)
    else => :reload_with_tag(day, a, b)
  }
}

// Generated histories are short, so they seldom have many incidents open among many announcements.
test "the server agrees with the model over a long history" with scenarios {
  set_time_limit(5m)
  seed = each(0..17)
  (has_ends, goes_onward, takes_risks) = (seed >= 8, seed >= 12, seed >= 15)
  var rng = random.new(seed)
  with_server(() => {
    var history = History()
    for _ in 0..200 {
      history.act(:announce_train(u8(rng.below(256))))
      if goes_onward {
        history.take_step(:announce_onward(u8(rng.below(256)), u8(rng.below(256))))
      }

      if takes_risks { history.take_step(random_risky_action(edit rng)) }

      action = if has_ends {
        random_action_with_ends(edit rng)
      } else {
        random_action(edit rng, none)
      }

      history.take_step(action)
    }

    // It was eventful enough to have every reason for a lapse.
    expect Set.of(history.lapses.map(lapse => lapse.reason)).size == 4
  })
}

fn random_busy_day(edit rng: Rng) -> Model {
  var model = Model { network: sample_network(), runs: [] }
  for number in 0..rng.between(1, 12) {
    origin = any_of(edit rng, model.network.local_editors.keys())
    departs = samples.at_hour(rng.below(20))
    ways = rng.bytes(rng.between(1, 6))
    hops = ways.map(way => Hop { way, stops: rng.chance(0.7) })
    train = model.network.walk(origin, departs, hops) else panic("every station has track")
    model.runs.push(Run { date: "2027-03-01", number: "{number}", train })
  }

  for id in 0..rng.between(2, 8) {
    var blocks = Map<Text, ModelBlock>()
    for _ in 0..rng.between(1, 3) {
      since = samples.at_hour(rng.below(24))
      until = if rng.chance(0.9) { some(since + 1h * rng.between(1, 6)) } else { none }
      blocks[any_of(edit rng, model.network.sections.keys())] = ModelBlock { since, until }
    }

    model.incidents.push(ModelIncident { id: "{id}", title: "Works", editor: "ina", blocks })
  }

  model
}

fn board_for(model: Model) -> Board {
  incidents = model.incidents.map((ModelIncident { id, title, editor, blocks }) => {
    periods =
      blocks.map((section, ModelBlock { since, until }) => (section, Period { since, until }))
    Incident { id, title, editor: samples.editor(editor), blocks: Map.of_pairs(periods) }
  })

  Board(incidents, model.runs.map(run => run.train))
}

// Histories have few trains, so their incidents' times at a station seldom just meet or just miss.
test "the board agrees with the model on busy days" {
  set_time_limit(5m)
  var rng = random.new(0)
  for _ in 0..2_000 {
    model = random_busy_day(edit rng)
    board = board_for(model)
    expect board.leads.map(lead => model.incidents[lead].id)
      == model.incidents.map(incident => model.group(incident)[0].id)
    for run in model.runs {
      for (station, _) in run.stops() {
        expect authority.decide(board, run.train, station, samples.editor("lotte")).incident
          == model.lead(run, station)?.id
      }
    }
  }
}
