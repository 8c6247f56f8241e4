// Reading and writing announcements, and seeing who is responsible for each.
import error
import json { Json }
import time { Date }
import server/http { Request, Response, SignedIn }
import server/saved_state { Tx }
import server/verbs { Verbs }
import ./announcement { Announcement, Message, StopId }
import ./authority { Authority, Control }
import ./room
import ./state { database, State }
import ./timetable { Stop }

pub fn add_routes(edit router: http.Router<Text>) {
  router.read("GET /trains/:date/:number", show_train)

  // The busiest station's list can take most of a second, and so can a write that expires
  // thousands.
  router.with(http.Options { cpu: 10s }, group => {
    group.read("GET /stations/:station/trains/:date", show_station)
    group.write("PUT /trains/:date/:number/announcements/:station", write)
    group.write("PUT /trains/:date/:number/announcements/:station/onward", write_onward)
  })

  router.write("DELETE /trains/:date/:number/announcements/:station", withdraw)
}

data AnnouncementView is Json { text: Text, written_at: Moment }

data StopView {
  number: Text,
  station: Text,
  time: Moment,
  editor: Text,
  control: Control,
  incident: Text?,
  announcement: AnnouncementView?,
}

data StopList is Json { stops: List<StopView> }

fn stop_view(state: State, date: Date, number: Str, stop: Stop) -> StopView {
  id: StopId = (date, number, stop.station)
  authority = state.authority(id) else panic("a loaded train's stop has an editor")
  StopView {
    number,
    station: stop.station,
    time: stop.time,
    editor: authority.editor.name,
    control: authority.control(),
    incident: authority.incident,
    announcement: state.announcements.read(id, found => AnnouncementView {
      text: found.text,
      written_at: found.written_at,
    }),
  }
}

fn show_train(_: SignedIn<Text>, request: Request, date: Date, number: Str) -> StopList {
  database.read(request, state => {
    train = error.found(state.trains.get((date, number)))
    StopList { stops: train.stops().map(stop => stop_view(state, date, number, stop)) }
  })
}

fn show_station(_: SignedIn<Text>, request: Request, station: Str, date: Date) -> StopList {
  database.read(request, state => {
    if not state.stations.has(station) { fail error.not_found() }
    var stops = List<StopView>()
    for row in state.trains.all().under(date) {
      if not row.read(train => train.stops_at(station)) { continue }
      for stop in row.value().stops() {
        if stop.station == station { stops.push(stop_view(state, date, row.key().1, stop)) }
      }
    }

    StopList { stops: stops.sorted_by(stop => stop.time) }
  })
}

// Fails unless the change is being made by the stop's responsible editor.
fn own_authority(state: State, tx: Tx, stop: StopId) -> Authority {
  authority = error.found(state.authority(stop))
  if authority.editor.id != tx.user_id {
    fail error.forbidden(
      "another editor is responsible for this announcement",
      code: "not_responsible",
    )
  }

  authority
}

data Draft is Json { text: Message }

fn write(
  caller: SignedIn<Text>,
  request: Request,
  date: Date,
  number: Str,
  station: Str,
  draft: Draft,
) -> Response {
  stop: StopId = (date, number, station)
  database.write(request, caller, (state, tx) => {
    written_under = own_authority(state, tx, stop)
    new = Announcement { text: draft.text, written_under, written_at: tx.now }
    room.publish(edit state, edit tx, Map.of_pairs([(stop, new)]))
    http.json_of(200, AnnouncementView { text: draft.text, written_at: tx.now })
  })
}

// The same train makes that stop, at `from` or after it.
spec fn is_onward(state: State, from: StopId, stop: StopId) -> Bool {
  (stop.0, stop.1) == (from.0, from.1)
    and state.train_at(from) is some(train)
    and train.stops_in_order(from.2, stop.2)
}

data Skip { station: Text, editor: Text }

// Both are in the order of the train's route.
data Onward { batch: room.Batch, skipped: List<Skip> }

// The announcements for this stop and the train's later ones. It skips those that have another
// editor, since nobody else may write there.
fn batch_onward(state: State, tx: Tx, from: StopId, text: Message) -> Onward {
  claim succeeds == (state.authority(from)?.editor.id == tx.user_id)

  // It has every one of the caller's stops from there on, and no other stop.
  claim if succeeds {
    every stop: StopId {
      result.batch.has(stop)
        == (is_onward(state, from, stop) and state.authority(stop)?.editor.id == tx.user_id)
    }
  }

  claim if succeeds {
    every stop, new in result.batch {
      new.text == text and new.written_at == tx.now and state.authority(stop) == new.written_under
    }
  }

  _ = own_authority(state, tx, from)
  (date, number, first) = from
  train = state.trains.get((date, number)) else panic("a stop that has an editor has a train")
  var batch = room.Batch(), skipped = List<Skip>()
  stations = train.stations_onward(first)
  for station in stations {
    invariant every stop: StopId {
      batch.has(stop)
        == (stop.0 == date
          and stop.1 == number
          and stations.has(stop.2)
          and not _rest.has(stop.2)
          and state.authority(stop)?.editor.id == tx.user_id)
    }

    stop: StopId = (date, number, station)
    written_under = state.authority(stop) else panic("a loaded train's stop has an editor")
    if written_under.editor.id == tx.user_id {
      batch[stop] = Announcement { text, written_under, written_at: tx.now }
    } else {
      skipped.push(Skip { station, editor: written_under.editor.name })
    }
  }

  Onward { batch, skipped }
}

data OnwardView is Json {
  text: Text,
  written_at: Moment,
  stations: List<Text>,
  skipped: List<Skip>,
}

fn write_onward(
  caller: SignedIn<Text>,
  request: Request,
  date: Date,
  number: Str,
  station: Str,
  draft: Draft,
) -> Response {
  from: StopId = (date, number, station)
  database.write(request, caller, (state, tx) => {
    Onward { batch, skipped } = batch_onward(state, tx, from, draft.text)
    room.publish(edit state, edit tx, batch)
    stations = batch.map((stop, _) => stop.2)
    http.json_of(200, OnwardView { text: draft.text, written_at: tx.now, stations, skipped })
  })
}

fn withdraw(
  caller: SignedIn<Text>,
  request: Request,
  date: Date,
  number: Str,
  station: Str,
) -> Response {
  stop: StopId = (date, number, station)
  database.write(request, caller, (state, tx) => {
    _ = own_authority(state, tx, stop)
    state.announcements.remove(stop)
    http.empty(204)
  })
}
