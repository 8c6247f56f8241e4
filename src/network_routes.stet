// Loading the network.
import error
import json { Json }
import server/http { Request, Response }
import server/verbs { Verbs }
import ./access { Controller }
import ./network { Code, Name, Station }
import ./state { database }

pub fn add_routes(edit router: http.Router<Text>) {
  router.with(http.Options { max_body: 2 << 20 }, group => group.write("PUT /network", load))
}

data StationEntry { code: Code, name: Name, editor: Text }
type StationEntries = List<StationEntry> where it.size <= 2_000
data Network is Json { stations: StationEntries }

fn load(by: Controller, request: Request, new: Network) -> Response {
  database.write(request, by.caller, (state, tx) => {
    state.stations.clear()
    for at, entry in new.stations {
      if state.stations.has(entry.code) {
        fail error.with_field(error.bad_request("is listed twice"), "stations[{at}].code")
      }

      local_editor = access.editor_named(tx, entry.editor, "stations[{at}].editor")
      state.stations.insert(entry.code, Station { name: entry.name, local_editor })
    }

    http.empty(204)
  })
}
