// What it means for incidents to overlap, and how the overlaps are found.
import ./blockages { Blockages }
import ./groups { Subject, Touch }
import ./incident { Incident }
import ./timetable { Train }

pub spec fn touches(incident: Incident, subject: Subject, trains: [Train]) -> Bool {
  match subject {
    :section(section) => incident.blocks.has(section)
    :train(at) => at < trains.size and any leg: Size { incident.catches(trains[at], leg) }
    :station(station) => any train in trains { incident.affects(train, station) }
  }
}

// Incidents that share a section, a train or a station have the same label.
pub spec fn combines_overlaps(labels: [Size], incidents: [Incident], trains: [Train]) -> Bool {
  every a in 0..incidents.size {
    every b in 0..incidents.size {
      every subject: Subject {
        if touches(incidents[a], subject, trains) and touches(incidents[b], subject, trains) {
          labels.get(a) == labels.get(b)
        }
      }
    }
  }
}

// Finds enough touches to link all the incidents that overlap. Listing every one would take a pass
// over the timetable for each incident.
pub fn find_touches(blockages: Blockages, trains: [Train]) -> Set<Touch> {
  claim are_real(result, blockages.incidents, trains)
  claim cover_sections(result, blockages.incidents)
  claim every at in 0..trains.size { cover_train(result, blockages.incidents, trains[at], at) }

  var found = section_touches(blockages.incidents)
  for position in 0..trains.size {
    invariant are_real(found, blockages.incidents, trains)
    invariant cover_sections(found, blockages.incidents)
    invariant every at in 0..position { cover_train(found, blockages.incidents, trains[at], at) }

    found.add_all(train_touches(blockages, trains, position))
  }

  found
}

fn section_touches(incidents: [Incident]) -> Set<Touch> {
  claim every touch in result {
    touch.incident < incidents.size
      and touch.subject is :section(section)
      and incidents[touch.incident].blocks.has(section)
  }

  claim cover_sections(result, incidents)

  var found = Set<Touch>()
  for at, incident in incidents {
    for section, _ in incident.blocks {
      found.add(Touch { incident: at, subject: :section(section) })
    }
  }

  found
}

fn train_touches(blockages: Blockages, trains: [Train], position: Size) -> Set<Touch> {
  require position < trains.size

  claim are_real(result, blockages.incidents, trains)
  claim cover_train(result, blockages.incidents, trains[position], position)

  train = trains[position]
  (first_leg, first_catcher) = blockages.first_catch(train) else return Set()
  var found = Set<Touch>()
  for at in 0..train.legs.size {
    invariant every done in 0..at {
      if blockages.catcher(train, done) is some(link) {
        found.has(Touch { incident: link, subject: :train(position) })
      }
    }

    if blockages.catcher(train, at) is some(incident) {
      found.add(Touch { incident, subject: :train(position) })
    }
  }

  downstream = train.stations_from(first_leg)
  for station in downstream {
    found.add(Touch { incident: first_catcher, subject: :station(station) })
  }

  prove found.has(Touch { incident: first_catcher, subject: :train(position) })
  prove every leg in 0..train.legs.size {
    if blockages.catcher(train, leg) is some(link) {
      found.has(Touch { incident: link, subject: :train(position) })
    }
  }

  found
}

pub spec fn are_real(found: Set<Touch>, incidents: [Incident], trains: [Train]) -> Bool {
  every touch in found {
    touch.incident < incidents.size and touches(incidents[touch.incident], touch.subject, trains)
  }
}

pub spec fn cover_sections(found: Set<Touch>, incidents: [Incident]) -> Bool {
  every at: Size {
    if at < incidents.size {
      every section, _ in incidents[at].blocks {
        found.has(Touch { incident: at, subject: :section(section) })
      }
    }
  }
}

// For each leg that's caught, one of its catchers is linked to the train. Each affected station is
// linked to the train too.
pub spec fn cover_train(
  found: Set<Touch>,
  incidents: [Incident],
  train: Train,
  position: Size,
) -> Bool {
  every incident in incidents {
    (every leg in 0..train.legs.size {
      if incident.catches(train, leg) {
        any link: Size {
          link < incidents.size
            and incidents[link].catches(train, leg)
            and found.has(Touch { incident: link, subject: :train(position) })
        }
      }
    })
      and every station: Text {
        if incident.affects(train, station) {
          any link: Size {
            found.has(Touch { incident: link, subject: :train(position) })
              and found.has(Touch { incident: link, subject: :station(station) })
          }
        }
      }
  }
}

pub proof fn enough_to_combine(
  labels: [Size],
  found: Set<Touch>,
  incidents: [Incident],
  trains: [Train],
) {
  require incidents.size <= 1 << 48, trains.size <= 1 << 48
  require groups.keeps_together(labels, found), cover_sections(found, incidents)
  require every at in 0..trains.size { cover_train(found, incidents, trains[at], at) }

  claim combines_overlaps(labels, incidents, trains)

  prove every at in 0..incidents.size {
    every subject: Subject {
      if touches(incidents[at], subject, trains) {
        any link: Size {
          found.has(Touch { incident: link, subject }) and labels.get(link) == labels.get(at)
        }
      }
    }
  }
}
