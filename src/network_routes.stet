// Loading the network, and appointing its local editors.
import error
import json { Json }
import server/http { Request, Response, SignedIn }
import server/saved_state { Tx }
import server/store
import server/verbs { Verbs }
import ./access { Controller }
import ./lapses
import ./network { Code, Name, Section, Station }
import ./refusals
import ./state { database, State }
import ./tags

pub fn add_routes(edit router: http.Router<Text>) {
  router.with(http.Options { max_body: 2 << 20 }, group => group.write("PUT /network", load))
  router.read("GET /network", show)
  router.write("PUT /stations/:code/editor", appoint)
}

data StationEntry { code: Code, name: Name, editor: Text }
data SectionEntry { code: Code, from: Code, to: Code }
type StationEntries = List<StationEntry> where it.size <= 2_000
type SectionEntries = List<SectionEntry> where it.size <= 5_000
data Network is Json { stations: StationEntries, sections: SectionEntries }

fn load(by: Controller, request: Request, new: Network) -> Response {
  database.write(request, by.caller, (state, tx) => {
    tags.check_if_match(request, state.tag(:network))
    before = copy state
    replace_stations(edit state, tx, new.stations)
    replace_sections(edit state, new.sections)
    check_nothing_in_use_is_lost(before, state.sections)
    lapses.take_down_and_respond(edit state, edit tx)
  })
}

fn replace_stations(edit state: State, tx: Tx, entries: [StationEntry]) {
  state.stations.clear()
  for at, entry in entries {
    refusals.check(not state.stations.has(entry.code), "stations[{at}].code", "is listed twice")
    local_editor = access.editor_named(tx, entry.editor, "stations[{at}].editor")
    state.stations.insert(entry.code, Station { name: entry.name, local_editor })
  }
}

fn replace_sections(edit state: State, entries: [SectionEntry]) {
  claim state.sections_join_stations()

  state.sections.clear()
  for at, SectionEntry { code, from, to } in entries {
    refusals.check(not state.sections.has(code), "sections[{at}].code", "is listed twice")
    refusals.check(state.stations.has(from), "sections[{at}].from", "isn't a station")
    refusals.check(state.stations.has(to), "sections[{at}].to", "isn't a station")
    refusals.check(from != to, "sections[{at}].to", "must be another station")
    state.sections.insert(code, Section { from, to })
  }
}

fn check_nothing_in_use_is_lost(before: State, new_sections: store.Table<Text, Section>) {
  claim if succeeds {
    before.incidents_lie_on(new_sections) and before.trains_follow(new_sections)
  }

  for incident in before.incidents() {
    for code, _ in incident.blocks {
      // The next line can't panic on a saved State.
      prove if before.is_valid() { before.sections.row(code) is not none }
      blocked = before.sections.get(code) else panic("a blocked section is in the network")
      if new_sections.read(code, section => section.joins(blocked.from, blocked.to)) != true {
        fail error.conflict("an open incident blocks track that this network lacks", code: "in_use")
      }
    }
  }

  for row in before.trains.all() {
    if row.read(train => train.first_leg_off_track(new_sections)) is not none {
      fail error.conflict("a loaded train uses track that this network lacks", code: "in_use")
    }
  }
}

fn show(_: SignedIn<Text>, request: Request) -> Response {
  (shown, tag) = database.read(request, state => {
    stations = state.stations.all().to_list().map(((code, station)) => {
      StationEntry { code, name: station.name, editor: station.local_editor.name }
    })

    sections = state.sections.all()
      .to_list()
      .map(((code, section)) => { SectionEntry { code, from: section.from, to: section.to } })

    (Network { stations, sections }, state.tag(:network))
  })

  tags.respond(shown, tag)
}

data Appointment is Json { editor: Text }

fn appoint(by: Controller, request: Request, code: Str, new: Appointment) -> Response {
  database.write(request, by.caller, (state, tx) => {
    station = error.found(state.stations.get(code))
    local_editor = access.editor_named(tx, new.editor, "editor")
    state.stations.put(code, Station { ..station, local_editor })
    lapses.take_down_and_respond(edit state, edit tx)
  })
}
