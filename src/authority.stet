// Who is responsible for a train's announcement at a station.
import ./board { Board }
import ./network { Editor }
import ./timetable { Train }
import ./incident { Incident }

// `incident` is the id of the lead incident, or none if this is the station's local editor.
pub data Authority { editor: Editor, incident: Text? }

pub type Control = local | incident

pub fn Authority.control(self) -> Control {
  if @incident is none { :local } else { :incident }
}

// This is the authority of whoever leads the incident at that position.
pub spec fn Authority.speaks_for(self, board: Board, at: Int) -> Bool {
  lead = board.blockages.incidents[board.leads[at]]
  @editor == lead.editor and @incident == lead.id
}

pub fn decide(board: Board, train: Train, station: Str, local_editor: Editor) -> Authority {
  // Whatever else has been cleared, a stop isn't released while an incident affects it.
  claim every incident in board.blockages.incidents {
    if incident.affects(train, station) { result.incident is not none }
  }

  // A stop only leaves its local editor for the lead of an incident that affects it.
  claim (result.editor == local_editor and result.incident is none)
    or any at, incident in board.blockages.incidents {
      result.speaks_for(board, at) and incident.affects(train, station)
    }

  // However "affects" is defined, nothing is granted over a train that avoids the track while it's
  // blocked.
  claim result.incident is none or any at, incident in board.blockages.incidents {
    result.speaks_for(board, at) and incident.is_in_the_way_of(train)
  }

  cause = board.blockages.cause(train, station)
    else return Authority { editor: local_editor, incident: none }
  lead = board.blockages.incidents[board.leads[cause]]
  Authority { editor: lead.editor, incident: lead.id }
}

// No two incidents can have rival editors for a stop, since each that affects it has the same lead.
pub proof fn one_editor_speaks_for_all(
  board: Board,
  trains: [Train],
  train: Train,
  station: Text,
  local_editor: Editor,
) {
  require board.is_for(trains), trains.has(train)

  claim every at, incident in board.blockages.incidents {
    if incident.affects(train, station) {
      decide(board, train, station, local_editor).speaks_for(board, at)
    }
  }

  prove every incident in board.blockages.incidents {
    if incident.affects(train, station) { incident.catches_any_leg(train) }
  }
}
