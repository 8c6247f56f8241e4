// A slow model of the brief and NOTES.md, which calls none of the server's code. It says what each
// reply should be, and histories.tests compares those with the server's.
import json { Json }
import time
import ./timetable { Train }

pub data Run { date: Text, number: Text, train: Train }
pub data ModelBlock { since: Moment, until: Moment? }
pub data ModelIncident { id: Text, title: Text, editor: Text, blocks: Map<Text, ModelBlock> }

// `text` was written by `author`, who was or wasn't an incident's editor.
pub data Written { text: Text, author: Text, for_incident: Bool, at: Moment }

pub data ModelNetwork {
  local_editors: Map<Text, Text>,  // by station
  sections: Map<Text, (Text, Text)>,
}

pub data Model {
  network: ModelNetwork,
  runs: List<Run>,
  incidents: List<ModelIncident> = [],
  written: Map<(Text, Text, Text), Written> = Map(),  // by date, number and station
}

pub fn Run.stops(self) -> List<(Text, Moment)> {
  var stops: List<(Text, Moment)> = [(@train.origin, @train.departs)]
  for leg in @train.legs {
    if leg.stops { stops.push((leg.to, leg.arrives)) }
  }

  stops
}

pub fn Run.is_on_its_day(self) -> Bool {
  evening = time.parse("{@date}T22:00:00Z") else panic("it's a date")
  morning = time.parse("{@date}T06:00:00Z") else panic("it's a date")
  @train.departs >= evening - 24h and @train.departs < morning + 24h
}

// No test has a time as late as this.
const end_of_time = Moment.from_seconds(500_000_000_000)

fn ModelBlock.end(self) -> Moment { @until else end_of_time }

pub fn ModelBlock.is_valid(self) -> Bool { @end() > @since }

// The period touches or overlaps any that the incident already has for that section.
pub fn ModelIncident.can_mark(self, section: Str, asked: ModelBlock) -> Bool {
  block = @blocks.get(section) else return true
  max(block.since, asked.since) <= min(block.end(), asked.end())
}

pub fn ModelIncident.mark(edit self, section: Str, asked: ModelBlock) {
  edit block = @blocks.get_or_insert(section, asked)
  if asked.since < block.since { block.since = asked.since }
  if asked.end() > block.end() { block.until = asked.until }
}

fn ModelIncident.affected_stops(self, run: Run) -> List<(Text, Moment)> {
  var is_held_up = false, enters = run.train.departs, stops = List<(Text, Moment)>()
  for leg in run.train.legs {
    if @blocks.get(leg.section) is some(block)
        and leg.arrives >= block.since
        and enters < block.end() {
      is_held_up = true
    }

    if is_held_up and leg.stops { stops.push((leg.to, leg.arrives)) }
    enters = leg.arrives
  }

  stops
}

fn ModelIncident.downstream(self, run: Run) -> List<Text> {
  Set.of(@affected_stops(run).map(stop => stop.0)).keys()
}

// What an incident touches. `times` has the first and last moment of its time at each station.
data Footprint {
  blocks: Map<Text, ModelBlock>,
  trains: Set<Text> = Set(),
  times: Map<Text, (Moment, Moment)> = Map(),
}

fn Model.footprint(self, incident: ModelIncident) -> Footprint {
  var footprint = Footprint { blocks: incident.blocks }
  all_end = incident.blocks.all((_, block) => block.until is not none)
  for run in @runs {
    for (station, due) in incident.affected_stops(run) {
      footprint.trains.add("{run.date} {run.number}")
      (first, last) = footprint.times.get(station) else (due, due)
      footprint.times[station] =
        (min(first, due), if all_end { max(last, due) } else { end_of_time })
    }
  }

  footprint
}

fn Footprint.overlaps(self, other: Footprint) -> Bool {
  by_section = @blocks.any((section, mine) => {
    other.blocks.get(section) is some(theirs)
      and mine.since < theirs.end()
      and theirs.since < mine.end()
  })

  by_station = @times.any((station, mine) => {
    other.times.get(station) is some(theirs) and max(mine.0, theirs.0) <= min(mine.1, theirs.1)
  })

  by_section or by_station or @trains.has_any(other.trains)
}

// The incidents that a chain of overlaps links to this one, including itself, oldest first.
pub fn Model.group(self, incident: ModelIncident) -> List<ModelIncident> {
  footprints = Map.of(@incidents, other => (other.id, @footprint(other)))
  var ids: List<Text> = [incident.id]
  for _ in @incidents {
    for id, footprint in footprints {
      if not ids.has(id) and ids.any(member => footprints[member].overlaps(footprint)) {
        ids.push(id)
      }
    }
  }

  @incidents.filter(other => ids.has(other.id))
}

pub fn Model.lead(self, run: Run, station: Text) -> ModelIncident? {
  @group(try @incidents.first_where(incident => incident.downstream(run).has(station)))[0]
}

pub fn Model.editor(self, run: Run, station: Text) -> Text {
  @lead(run, station)?.editor else @network.local_editors[station]
}

pub data ShownSkip is Json { station: Text, editor: Text }

// Where a request from that station onward writes, if its editor sends it, and what it skips.
pub fn Model.onward(self, run: Run, station: Text) -> (List<Text>, List<ShownSkip>) {
  var route = run.stops().map(stop => stop.0), reached = List<Text>(), skipped = List<ShownSkip>()
  while route[0] != station { _ = route.remove(0) }
  for later in route {
    editor = @editor(run, later)
    if editor == @editor(run, station) {
      reached.push_unique(later)
    } else {
      skipped.push_unique(ShownSkip { station: later, editor })
    }
  }

  (reached, skipped)
}

pub fn ModelNetwork.carries(self, train: Train) -> Bool {
  var here: Text = train.origin
  for leg in train.legs {
    (from, to) = @sections.get(leg.section) else return false
    if not (from == here and to == leg.to) and not (to == here and from == leg.to) { return false }
    here = leg.to
  }

  true
}

pub fn Model.has_double_of(self, run: Run) -> Bool {
  @runs.any(other => {
    other.date != run.date
      and other.number == run.number
      and other.train.departs == run.train.departs
  })
}

// Each section that a train uses or an incident blocks still joins the same two stations.
pub fn Model.accepts(self, new: ModelNetwork) -> Bool {
  used = @runs.flat_map(run => run.train.legs.map(leg => "{leg.section}"))
  blocked = @incidents.flat_map(incident => incident.blocks.keys())
  (used + blocked).all(code => {
    (from, to) = @network.sections[code]
    new.sections.get(code) == (from, to) or new.sections.get(code) == (to, from)
  })
}

pub data ShownDay is Json { date: Text, trains: Int }

pub fn Model.days(self) -> List<ShownDay> {
  dates = Set.of(@runs.map(run => run.date)).keys().sorted()
  dates.map(date => ShownDay { date, trains: @runs.count(run => run.date == date) })
}

pub data ShownAnnouncement { text: Text, written_at: Moment }

pub data ShownStop is Json {
  number: Text,
  station: Text,
  time: Moment,
  editor: Text,
  control: Text,
  incident: Text?,
  announcement: ShownAnnouncement?,
}

pub fn Model.stops(self, run: Run) -> List<ShownStop> {
  run.stops().map(((station, time)) => {
    lead = @lead(run, station)
    written = @written.get((run.date, run.number, station))
    ShownStop {
      number: run.number,
      station,
      time,
      editor: lead?.editor else @network.local_editors[station],
      control: if lead is none { "local" } else { "incident" },
      incident: lead?.id,
      announcement: written.map(found => ShownAnnouncement {
        text: found.text,
        written_at: found.at,
      }),
    }
  })
}

pub data ShownBlock { section: Text, since: Moment, until: Moment?, overdue: Bool? }

pub data ShownIncident is Json {
  id: Text,
  title: Text,
  editor: Text,
  blocks: List<ShownBlock>,
  lead: Text,
  lead_editor: Text,
  combined_with: List<Text>,
}

pub data ShownTrain { date: Text, number: Text, stations: List<Text> }

pub data ShownDetails is Json {
  incident: ShownIncident,
  stations: List<Text>,
  trains: List<ShownTrain>,
}

pub fn Model.summary(self, incident: ModelIncident) -> ShownIncident {
  group = @group(incident)
  sections = incident.blocks.keys().sorted()
  ShownIncident {
    id: incident.id,
    title: incident.title,
    editor: incident.editor,
    blocks: sections.map(section => {
      ModelBlock { since, until } = incident.blocks[section]
      ShownBlock { section, since, until, overdue: until.map(end => Clock.now() >= end) }
    }),
    lead: group[0].id,
    lead_editor: group[0].editor,
    combined_with: group.map(other => other.id).filter(id => id != incident.id),
  }
}

pub fn Model.details(self, incident: ModelIncident) -> ShownDetails {
  trains = @runs
    .map(run => ShownTrain {
      date: run.date,
      number: run.number,
      stations: incident.downstream(run),
    })
    .filter(train => not train.stations.is_empty())
    .sorted_by(train => (train.date[..], train.number[..]))
  stations = Set.of(trains.flat_map(train => train.stations)).keys().sorted()
  ShownDetails { incident: @summary(incident), stations, trains }
}

pub data ShownLapse is Json {
  date: Text,
  number: Text,
  station: Text,
  text: Text,
  author: Text,
  written_at: Moment,
  lapsed_at: Moment,
  reason: Text,
  passed_to: Text?,
}

// Takes down the announcements that have lost their authority, and returns their lapses.
pub fn Model.take_down(edit self, now: Moment) -> List<ShownLapse> {
  var lapses = List<ShownLapse>()
  for (date, number, station), written in copy @written {
    run = @runs.first_where(other => other.date == date and other.number == number)
    stops = run.map(found => @stops(found)) else []
    stop = stops.first_where(other => other.station == station)
    reason = reason_to_lapse(written, stop) else continue
    lapses.push(ShownLapse {
      date,
      number,
      station,
      text: written.text,
      author: written.author,
      written_at: written.at,
      lapsed_at: now,
      reason,
      passed_to: stop?.editor,
    })

    _ = @written.swap_remove((date, number, station))
  }

  lapses.sorted_by(lapse => (lapse.date[..], lapse.number[..], lapse.station[..]))
}

fn reason_to_lapse(written: Written, stop: ShownStop?) -> Text? {
  now = stop else return "stop_removed"
  if written.for_incident and now.incident is none { return "handed_back" }
  if not written.for_incident and now.incident is not none { return "taken_over" }
  if written.author != now.editor { "editor_changed" } else { none }
}
