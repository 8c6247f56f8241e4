// Opening incidents, and following them as they spread and clear.
import error
import json { Json }
import server/http { Request, Response, SignedIn }
import server/saved_state { Tx }
import server/store
import server/verbs { Verbs }
import ./access { Controller }
import ./incident { Incident }
import ./incident_views { Details, Summary }
import ./lapses { Lapsed }
import ./network { Code, Name, Section }
import ./period { Period }
import ./refusals
import ./state { database, State }

const max_open_incidents = 200
const max_sections_per_incident = 500

pub fn add_routes(edit router: http.Router<Text>) {
  router.read("GET /incidents", list)
  router.read("GET /incidents/:id", show)
  router.write("POST /incidents", open)
  router.write("POST /incidents/:id/sections", spread)
  router.write("PUT /incidents/:id/sections/:section", set_period)
  router.write("DELETE /incidents/:id/sections/:section", reopen)
  router.write("PUT /incidents/:id/until", set_end)
  router.write("PUT /incidents/:id/editor", appoint)
  router.write("DELETE /incidents/:id", clear)
}

data IncidentList is Json { incidents: List<Summary> }

fn list(_: SignedIn<Text>, request: Request) -> IncidentList {
  now = Clock.now()
  database.read(request, state => {
    board = state.board()
    incidents = List.filled_by(board.leads.size, at => incident_views.summary(board, at, now))
    IncidentList { incidents }
  })
}

fn show(_: SignedIn<Text>, request: Request, id: Str) -> Details {
  now = Clock.now()
  database.read(
    request,
    state => incident_views.details(state, error.found(state.find_incident(id)), now),
  )
}

type Sections = List<Code> where 1 <= it.size <= max_sections_per_incident

data NewIncident is Json {
  title: Name,
  editor: Text,
  sections: Sections,
  since: Moment?,
  until: Moment?,
}

fn open(by: Controller, request: Request, new: NewIncident) -> Response {
  database.write(request, by.caller, (state, tx) => {
    if state.incidents().size >= max_open_incidents {
      fail error.conflict("at most {max_open_incidents} incidents can be open", code: "too_many")
    }

    editor = access.editor_named(tx, new.editor, "editor")
    var incident = Incident { id: tx.new_id(), title: new.title, editor, blocks: Map() }
    period = checked_period(new.since else tx.now, new.until)
    check_can_block(incident, state, new.sections)
    block(edit incident, new.sections, period)
    state.add_incident(incident)
    finish(edit state, edit tx, 201, incident.id)
  })
}

fn checked_period(since: Moment, until: Moment?) -> Period {
  refusals.check(until is not some(end) or since < end, "until", "must be later than the start")
  Period { since, until }
}

// The sections are in the network, and the incident has room for those that are new to it.
fn check_can_block(incident: Incident, state: State, sections: Sections) {
  claim if succeeds {
    every section in sections { state.sections.row(section) is not none }
  }

  var added = Set<Text>()
  for at, section in sections {
    refusals.check(state.sections.has(section), "sections[{at}]", "isn't a section")
    if not incident.blocks.has(section) { added.add(section) }
  }

  if incident.blocks.size + added.size > max_sections_per_incident {
    fail error.conflict(
      "an incident can block at most {max_sections_per_incident} sections",
      code: "too_many",
    )
  }
}

fn block(edit incident: Incident, sections: Sections, period: Period) {
  claim every track: store.Table<Text, Section> {
    are_on_track = every section in sections { track.row(section) is not none }
    if are_on_track and (old incident).lies_on(track) { incident.lies_on(track) }
  }

  claim incident.covers(old incident)

  // Each named section gets the period, joined with any that it had. The others are as they were.
  claim every section: Text {
    blocked = (old incident).blocks.get(section)
    is_named = sections.any(named => named == section)
    incident.blocks.get(section)
      == if is_named { some(period.joined_with(blocked else period)) } else { blocked }
  }

  for section in sections {
    incident.blocks[section] = period.joined_with(incident.blocks.get(section) else period)
  }
}

data Spread is Json { sections: Sections, since: Moment?, until: Moment? }

fn spread(by: Controller, request: Request, id: Str, more: Spread) -> Response {
  // This is what `replace_incident` needs, to hand no stop back and split nothing.
  claim before State.replace_incident(state, at, revised) {
    state.open_incidents().get(at) is some(was) and revised.covers(was)
  }

  // With `since`, it blocks just what it did before and what the request asks for.
  claim before State.replace_incident(state, at, revised) {
    if more.since is some(start) and state.open_incidents().get(at) is some(was) {
      every section: Text {
        every moment: Moment {
          is_asked_for = more.sections.any(named => named == section)
            and start <= moment
            and (more.until is not some(end) or moment < end)
          revised.blocks_at(section, moment) == (was.blocks_at(section, moment) or is_asked_for)
        }
      }
    }
  }

  // With only `until`, it moves no blockage's start.
  claim before State.replace_incident(state, at, revised) {
    if more.since is none
        and more.until is not none
        and state.open_incidents().get(at) is some(was) {
      every section, period in was.blocks { revised.blocks.get(section)?.since == period.since }
    }
  }

  revise(by, request, id, (incident, state, tx) => {
    period = checked_period(more.since else tx.now, more.until)
    check_can_block(incident, state, more.sections)
    if more.since is not none {
      check_no_gap(incident, more.sections, period)
    } else if more.until is not none {
      check_all_have_begun(incident, more.sections, tx.now)
    }

    block(edit incident, more.sections, period)
  })
}

// An incident has one period for each section, so joining two would block the time between them.
fn check_no_gap(incident: Incident, sections: Sections, period: Period) {
  claim fails == any section in sections {
    incident.blocks.get(section) is some(blocked) and blocked.leaves_gap_with(period)
  }

  for at, section in sections {
    refusals.check(
      incident.blocks.get(section) is not some(blocked) or not blocked.leaves_gap_with(period),
      "sections[{at}]",
      "is blocked for a period that this one doesn't touch, so open another incident",
    )
  }
}

// For a blockage that hasn't begun, an end alone could mean that it will last longer, or that the
// track has just failed.
fn check_all_have_begun(incident: Incident, sections: Sections, now: Moment) {
  claim fails == any section in sections {
    incident.blocks.get(section) is some(blocked) and now < blocked.since
  }

  for section in sections {
    if incident.blocks.get(section) is some(blocked) and now < blocked.since {
      fail refusals.invalid("since", "is needed with until, for a blockage that hasn't begun")
    }
  }
}

data NewPeriod is Json { since: Moment, until: Moment? }

fn set_period(by: Controller, request: Request, id: Str, section: Str, new: NewPeriod) -> Response {
  // With no later start, and a later end or none, it blocks all that it did.
  claim before State.replace_incident(state, at, revised) {
    if state.open_incidents().get(at) is some(was)
        and was.blocks.get(section) is some(period)
        and new.since <= period.since
        and (new.until is not some(end) or not period.ends_after(end)) {
      revised.covers(was)
    }
  }

  revise(by, request, id, (incident, _, _) => {
    if not incident.blocks.has(section) { fail error.not_found() }
    incident.blocks[section] = checked_period(new.since, new.until)
  })
}

data NewEnd is Json { until: Moment }

fn set_end(by: Controller, request: Request, id: Str, new: NewEnd) -> Response {
  // If no blockage ended later than this, it blocks all that it did.
  claim before State.replace_incident(state, at, revised) {
    if state.open_incidents().get(at) is some(was)
        and every _, period in was.blocks { not period.ends_after(new.until) } {
      revised.covers(was)
    }
  }

  revise(by, request, id, (incident, _, _) => {
    for _, edit period in incident.blocks { period = checked_period(period.since, new.until) }
  })
}

fn reopen(by: Controller, request: Request, id: Str, section: Str) -> Response {
  revise(by, request, id, (incident, _, _) => {
    _ = error.found(incident.blocks.swap_remove(section))
  })
}

data Appointment is Json { editor: Text }

fn appoint(by: Controller, request: Request, id: Str, new: Appointment) -> Response {
  revise(by, request, id, (incident, _, tx) => {
    incident.editor = access.editor_named(tx, new.editor, "editor")
  })
}

fn clear(by: Controller, request: Request, id: Str) -> Response {
  revise(by, request, id, (incident, _, _) => incident.blocks.clear())
}

// Edits one incident. If it then blocks nothing, it's over. This is inline so that a caller can
// claim what its own change saves.
inline fn revise(
  by: Controller,
  request: Request,
  id: Str,
  change: pure fn(edit Incident, State, Tx) fails error.Error,
) -> Response {
  // It's the one that the request names.
  claim before State.replace_incident(state, at, _) { state.open_incidents().get(at)?.id == id }

  database.write(request, by.caller, (state, tx) => {
    at = error.found(state.find_incident(id))
    var incident = copy state.board().blockages.incidents[at]
    change(edit incident, state, tx)
    state.replace_incident(at, incident)
    finish(edit state, edit tx, 200, id)
  })
}

// `incident` is left out once it's over.
data Outcome is Json { incident: Summary?, lapsed: Lapsed }

fn finish(edit state: State, edit tx: Tx, status: u16, id: Str) -> Response {
  lapsed = lapses.take_down(edit state, edit tx)
  incident = state.find_incident(id).map(at => incident_views.summary(state.board(), at, tx.now))
  http.json_of(status, Outcome { incident, lapsed })
}
