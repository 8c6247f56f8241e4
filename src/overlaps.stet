// What it means for incidents to overlap, and how the overlaps are found.
import ./blockages { Blockages }
import ./groups { Links }
import ./incident { Incident }
import ./station_times
import ./timetable { Train }

pub spec fn overlap(a: Incident, b: Incident, trains: [Train]) -> Bool {
  share_a_section(a, b) or share_a_train(a, b, trains) or share_a_station(a, b, trains)
}

spec fn share_a_section(a: Incident, b: Incident) -> Bool {
  any section, period in a.blocks {
    b.blocks.get(section) is some(other) and period.overlaps(other)
  }
}

spec fn share_a_train(a: Incident, b: Incident, trains: [Train]) -> Bool {
  any train in trains { a.catches_any_leg(train) and b.catches_any_leg(train) }
}

spec fn share_a_station(a: Incident, b: Incident, trains: [Train]) -> Bool {
  any station: Text {
    any moment: Moment {
      station_times.includes(a, trains, station, moment)
        and station_times.includes(b, trains, station, moment)
    }
  }
}

// Incidents that overlap have the same label.
pub spec fn combines_overlaps(labels: [Size], incidents: [Incident], trains: [Train]) -> Bool {
  every a in 0..incidents.size {
    every b in 0..incidents.size {
      if overlap(incidents[a], incidents[b], trains) { labels.get(a) == labels.get(b) }
    }
  }
}

// Finds enough links to join all the incidents that overlap.
pub fn find_links(blockages: Blockages, trains: [Train]) -> Links {
  claim result.count == blockages.incidents.size
  claim are_real(result, blockages.incidents, trains)
  claim every labels: [Size] {
    if groups.keeps_together(labels, result) {
      combines_overlaps(labels, blockages.incidents, trains)
    }
  }

  var links = Links(blockages.incidents.size)
  link_by_sections(edit links, blockages)
  for train in trains { link_by_train(edit links, blockages, train) }
  link_by_stations(edit links, blockages, trains)
  links
}

fn link_by_sections(edit links: Links, blockages: Blockages) {
  for _, timeline in blockages.timelines {
    for a in timeline.blockers {
      for b in timeline.blockers {
        if a.period.overlaps(b.period) { links.add(a.incident, b.incident) }
      }
    }
  }
}

// Links one of the train's catchers to all of them. Linking each to each would be too slow.
fn link_by_train(edit links: Links, blockages: Blockages, train: Train) {
  (_, hub) = blockages.first_catch(train) else return
  for incident, first_leg in blockages.first_caught_legs(train) {
    if first_leg < train.legs.size { links.add(hub, incident) }
  }
}

fn link_by_stations(edit links: Links, blockages: Blockages, trains: [Train]) {
  is_endless = blockages.incidents.map(incident => incident.is_endless())
  for _, spans in station_times.find(blockages, trains) {
    for a in 0..spans.size {
      one = spans[a] else continue
      for b in 0..spans.size {
        other = spans[b] else continue
        if one.first <= other.first and (is_endless[a] or other.first <= one.last) {
          links.add(a, b)
        }
      }
    }
  }
}

pub spec fn are_real(links: Links, incidents: [Incident], trains: [Train]) -> Bool {
  every a in 0..incidents.size {
    every b in 0..incidents.size {
      if links.has(a, b) { overlap(incidents[a], incidents[b], trains) }
    }
  }
}
