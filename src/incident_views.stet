// What replies say about an incident.
import json { Json }
import time { Date }
import ./board { Board }
import ./state { State }

// A blockage with no end shows neither `until` nor `overdue`.
pub data Block { section: Text, since: Moment, until: Moment?, overdue: Bool? }

// `editor` was appointed to this incident, but it's `lead_editor` who speaks for it.
pub data Summary {
  id: Text,
  title: Text,
  editor: Text,
  blocks: List<Block>,
  lead: Text,
  lead_editor: Text,
  combined_with: List<Text>,
}

pub fn summary(board: Board, at: Size, now: Moment) -> Summary {
  (incidents, leads) = (board.blockages.incidents[..], board.leads[..])
  incident = incidents[at]
  lead = incidents[leads[at]]
  var combined_with = List<Text>()
  for other in 0..incidents.size {
    if other != at and leads[other] == leads[at] { combined_with.push(incidents[other].id) }
  }

  blocks = incident.blocks.map((section, period) => Block {
    section,
    since: period.since,
    until: period.until,
    overdue: period.until.map(end => end <= now),
  })

  Summary {
    id: incident.id,
    title: incident.title,
    editor: incident.editor.name,
    blocks: blocks.sorted_by(block => block.section[..]),
    lead: lead.id,
    lead_editor: lead.editor.name,
    combined_with,
  }
}

pub data AffectedTrain { date: Date, number: Text, stations: List<Text> }

// The stations and trains are those that this incident's own blockages affect.
pub data Details { incident: Summary, stations: List<Text>, trains: List<AffectedTrain> }
pub Details is Json

pub fn details(state: State, at: Size, now: Moment) -> Details {
  board = state.board()
  incident = board.blockages.incidents[at]
  var stations = Set<Text>(), trains = List<AffectedTrain>()
  for row in state.trains.all() {
    affected = row.read(train => incident.affected_stations(train))
    if affected.is_empty() { continue }
    (date, number) = row.key()
    trains.push(AffectedTrain { date, number, stations: affected.keys() })
    stations.add_all(affected)
  }

  Details { incident: summary(board, at, now), stations: stations.keys().sorted(), trains }
}
