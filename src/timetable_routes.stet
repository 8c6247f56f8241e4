// Loading the timetable, a service day at a time.
import error
import json { Json }
import time { Date }
import server/http { Request, Response, SignedIn }
import server/verbs { Verbs }
import ./access { Controller }
import ./lapses
import ./network { Code }
import ./refusals
import ./state { database, State }
import ./tags
import ./timetable { Legs, Train, TrainId }

// Every change to an incident reads all the loaded legs, while other writers wait.
const max_loaded_legs = 300_000

// A station's stops for a day are listed in one reply, and each repeats its announcement.
const max_stops_per_station = 15_000

pub fn add_routes(edit router: http.Router<Text>) {
  router.read("GET /timetable", list)
  router.with(http.Options { max_body: 32 << 20 }, group => {
    group.write("PUT /timetable/:date", load)
    group.read("GET /timetable/:date", show)
  })
}

data TrainEntry { number: Code, origin: Code, departs: Moment, legs: Legs }
type TrainEntries = List<TrainEntry> where it.size <= 15_000
data Day is Json { trains: TrainEntries }

fn load(by: Controller, request: Request, date: Date, day: Day) -> Response {
  database.write(request, by.caller, (state, tx) => {
    tags.check_if_match(request, state.tag(:day(date)))
    replace_trains(edit state, date, day.trains)
    check_stops_per_station(state, date)
    check_loaded_legs(state)
    check_no_doubles(state, date, day.trains)
    state.recombine_incidents()
    lapses.take_down_and_respond(edit state, edit tx)
  })
}

fn replace_trains(edit state: State, date: Date, entries: [TrainEntry]) {
  spec was = state.trains
  _ = state.trains.remove_range(:under(date))
  for at, TrainEntry { number, origin, departs, legs } in entries {
    invariant every id: TrainId {
      if state.trains.row(id) is some(saved) {
        identical(state.trains.row(id), was.row(id)) or saved.departs_on(id.0)
      }
    }

    (train, field) = (Train { origin, departs, legs }, "trains[{at}]")
    check_not_listed(state, (date, number), field)
    check_service_day(train, date, field)
    check_route(state, train, field)
    state.trains.insert((date, number), train)
  }
}

fn check_not_listed(state: State, id: TrainId, field: Str) {
  refusals.check(not state.trains.has(id), "{field}.number", "is listed twice")
}

fn check_service_day(train: Train, date: Date, field: Str) {
  refusals.check(
    train.departs_on(date),
    "{field}.departs",
    "must be from 22:00 UTC on the day before, and before 06:00 UTC on the day after",
  )
}

fn check_route(state: State, train: Train, field: Str) {
  if train.first_leg_off_track(state.sections) is some(at) {
    fail refusals.invalid("{field}.legs[{at}].section", "doesn't join this leg's two stations")
  }

  if train.first_leg_back_in_time() is some(at) {
    fail refusals.invalid("{field}.legs[{at}].arrives", "is earlier than the time before it")
  }

  last = train.legs.size - 1
  refusals.check(
    train.legs[last].stops,
    "{field}.legs[{last}].stops",
    "must be true at the terminus",
  )
}

fn check_stops_per_station(state: State, date: Date) {
  var counts = Map<Text, Int>()
  for row in state.trains.all().under(date) {
    for stop in row.read(train => train.stops()) { counts.increment(stop.station) }
  }

  refusals.check(
    counts.all((_, count) => count <= max_stops_per_station),
    "trains",
    "can make at most {max_stops_per_station} stops at one station",
  )
}

fn check_loaded_legs(state: State) {
  if state.trains.all().map(row => row.read(train => train.legs.size)).sum() > max_loaded_legs {
    fail error.conflict(
      "at most {max_loaded_legs} legs can be loaded, so empty an old day first",
      code: "too_many",
    )
  }
}

fn check_no_doubles(state: State, date: Date, entries: [TrainEntry]) {
  for at, entry in entries {
    if state.is_under_another_day((date, entry.number), entry.departs) {
      fail refusals.invalid("trains[{at}].number", "is under another day, with the same departure")
    }
  }
}

fn show(_: SignedIn<Text>, request: Request, date: Date) -> Response {
  (day, tag) = database.read(request, state => {
    trains = state.trains.all().under(date).to_list().map((((_, number), train)) => {
      TrainEntry { number, origin: train.origin, departs: train.departs, legs: train.legs }
    })

    (Day { trains }, state.tag(:day(date)))
  })

  tags.respond(day, tag)
}

data DaySummary { date: Date, trains: Int }
data DayList is Json { days: List<DaySummary> }

fn list(_: SignedIn<Text>, request: Request) -> DayList {
  database.read(request, state => {
    var counts = Map<Date, Int>()
    for row in state.trains.all() { counts.increment(row.key().0) }
    DayList { days: counts.map((date, trains) => DaySummary { date, trains }) }
  })
}
