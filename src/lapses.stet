// Taking down the announcements that have lost their authority, and listing them.
import json { Json }
import time { Date }
import server/http { Request, Response, SignedIn }
import server/saved_state { Tx }
import server/verbs { Verbs }
import ./announcement { Lapse, Reason }
import ./state { database, State }

const usual_page_size = 100

pub fn add_routes(edit router: http.Router<Text>) { router.read("GET /lapses", list) }

pub data LapseView {
  id: Text,
  date: Date,
  number: Text,
  station: Text,
  text: Text,
  author: Text,
  written_at: Moment,
  lapsed_at: Moment,
  reason: Reason,
  passed_to: Text?,
}

fn view(id: Str, lapse: Lapse) -> LapseView {
  (date, number, station) = lapse.stop
  LapseView {
    id,
    date,
    number,
    station,
    text: lapse.announcement.text,
    author: lapse.announcement.written_under.editor.name,
    written_at: lapse.announcement.written_at,
    lapsed_at: lapse.lapsed_at,
    reason: lapse.reason,
    passed_to: lapse.passed_to?.name,
  }
}

// What one change took down. `lapses` is the first page of them, and GET /lapses has the rest.
pub data Lapsed { count: Int, lapses: List<LapseView> }

// Every change to the plan ends with this, and `State.rules` refuses one that needed to and didn't.
pub fn take_down(edit state: State, edit tx: Tx) -> Lapsed {
  var found = List<Lapse>()
  for row in state.announcements.all() {
    authority = state.authority(row.key())
    reason = row.read(announcement => announcement.reason_to_lapse(authority)) else continue
    found.push(Lapse {
      stop: row.key(),
      announcement: row.value(),
      reason,
      passed_to: authority?.editor,
      lapsed_at: tx.now,
    })
  }

  var lapsed = Lapsed { count: found.size, lapses: [] }
  for lapse in take found {
    id = tx.new_id()
    if lapsed.lapses.size < usual_page_size { lapsed.lapses.push(view(id, lapse)) }
    state.announcements.remove(lapse.stop)
    state.lapses.insert(id, lapse)
  }

  lapsed
}

data Outcome is Json { lapsed: Lapsed }

// For a change whose reply has nothing else to say.
pub fn take_down_and_respond(edit state: State, edit tx: Tx) -> Response {
  http.json_of(200, Outcome { lapsed: take_down(edit state, edit tx) })
}

type PageSize = Int where 1 <= it <= 1_000
type Order = oldest | newest

// `after` is the id of the last lapse that the caller has, in the order that they ask for.
data Wanted is http.Query {
  station: Text?,
  order: Order = :oldest,
  after: Text?,
  limit: PageSize = usual_page_size,
}

data Page is Json { lapses: List<LapseView> }

fn list(_: SignedIn<Text>, request: Request, wanted: Wanted) -> Page {
  database.read(request, state => {
    Wanted { station, order, after, limit } = wanted
    rows = match (station, order) {
      (none, :oldest) => state.lapses.all().after(after).limit(limit).to_list()
      (none, :newest) => state.lapses.all().before(after).reversed().limit(limit).to_list()
      (some(code), :oldest) =>
        state.lapses.all_with_key(it => it.station, code).after(after).limit(limit).to_list()
      (some(code), :newest) => state.lapses
        .all_with_key(it => it.station, code)
        .before(after)
        .reversed()
        .limit(limit)
        .to_list()
    }

    Page { lapses: rows.map(((id, lapse)) => view(id, lapse)) }
  })
}
