// What it means for incidents to overlap, and how the overlaps are found.
//
// There's one search for each of the three ways to overlap: by a section, a train or a station.
// Each adds links between incidents, and groups.stet then joins whatever is linked.
import ./blockages { Blockages }
import ./groups { Links }
import ./incident { Incident }
import ./station_times { Span }
import ./timeline { Blocker }
import ./timetable { Train }

pub spec fn overlap(a: Incident, b: Incident, trains: [Train]) -> Bool {
  share_a_section(a, b) or share_a_train(a, b, trains) or share_a_station(a, b, trains)
}

spec fn share_a_section(a: Incident, b: Incident) -> Bool {
  any section, period in a.blocks {
    b.blocks.get(section) is some(other) and period.overlaps(other)
  }
}

spec fn share_a_train(a: Incident, b: Incident, trains: [Train]) -> Bool {
  any train in trains { a.catches_any_leg(train) and b.catches_any_leg(train) }
}

spec fn share_a_station(a: Incident, b: Incident, trains: [Train]) -> Bool {
  any station: Text {
    any moment: Moment {
      station_times.includes(a, trains, station, moment)
        and station_times.includes(b, trains, station, moment)
    }
  }
}

// Incidents that overlap have the same label.
pub spec fn combines_overlaps(labels: [Size], incidents: [Incident], trains: [Train]) -> Bool {
  every a in 0..incidents.size {
    every b in 0..incidents.size {
      if overlap(incidents[a], incidents[b], trains) { labels.get(a) == labels.get(b) }
    }
  }
}

// Incidents are linked only if they overlap.
spec fn join_only_overlaps(links: Links, incidents: [Incident], trains: [Train]) -> Bool {
  every a in 0..incidents.size {
    every b in 0..incidents.size {
      if links.has(a, b) { overlap(incidents[a], incidents[b], trains) }
    }
  }
}

// Finds enough links to join all the incidents that overlap.
pub fn find_links(blockages: Blockages, trains: [Train]) -> Links {
  claim result.count == blockages.incidents.size
  claim join_only_overlaps(result, blockages.incidents, trains)
  claim every labels: [Size] {
    if groups.keeps_together(labels, result) {
      combines_overlaps(labels, blockages.incidents, trains)
    }
  }

  var links = Links(blockages.incidents.size)
  link_by_sections(edit links, blockages)
  for position, train in trains {
    invariant links.count == blockages.incidents.size
      and join_only_overlaps(links, blockages.incidents, trains)
    invariant every a, one in blockages.incidents {
      every b, other in blockages.incidents {
        if share_a_section(one, other) { links.has(a, b) }
      }
    }

    invariant every done in 0..position {
      every at, incident in blockages.incidents {
        if incident.catches_any_leg(trains[done]) {
          blockages.first_catch(trains[done]) is some((_, hub)) and links.has(hub, at)
        }
      }
    }

    link_by_train(edit links, blockages, train)
  }

  link_by_stations(edit links, blockages, trains)
  links
}

// Links each two incidents whose blockages of one section share a moment.
fn link_by_sections(edit links: Links, blockages: Blockages) {
  spec incidents = blockages.incidents
  claim links.count == old links.count
  claim every a in 0..incidents.size {
    every b in 0..incidents.size {
      links.has(a, b) == ((old links).has(a, b) or share_a_section(incidents[a], incidents[b]))
    }
  }

  for _, timeline in blockages.timelines {
    invariant every a in 0..incidents.size {
      every b in 0..incidents.size {
        links.has(a, b)
          == ((old links).has(a, b) or any section, done in blockages.timelines {
            not _rest.has(section) and block_together(done.blockers, done.blockers, a, b)
          })
      }
    }

    link_blockers(edit links, timeline.blockers)
  }
}

// One of the first blockers is a's, one of the others is b's, and their periods overlap.
spec fn block_together(ones: [Blocker], others: [Blocker], a: Size, b: Size) -> Bool {
  any one in ones {
    any other in others {
      one.incident == a and other.incident == b and one.period.overlaps(other.period)
    }
  }
}

fn link_blockers(edit links: Links, blockers: [Blocker]) {
  claim links.count == old links.count
  claim every a: Size {
    every b: Size {
      links.has(a, b) == ((old links).has(a, b) or block_together(blockers, blockers, a, b))
    }
  }

  for row, one in blockers {
    invariant every a: Size {
      every b: Size {
        links.has(a, b)
          == ((old links).has(a, b) or block_together(blockers[..row], blockers, a, b))
      }
    }

    spec before = links
    for column, other in blockers {
      invariant every a: Size {
        every b: Size {
          links.has(a, b) == (before.has(a, b) or block_together([one], blockers[..column], a, b))
        }
      }

      if one.period.overlaps(other.period) { links.add(one.incident, other.incident) }
    }
  }
}

// Links one of the train's catchers to all of them. Linking each to each would be too slow.
fn link_by_train(edit links: Links, blockages: Blockages, train: Train) {
  spec incidents = blockages.incidents
  claim links.count == old links.count
  claim every a in 0..incidents.size {
    every b in 0..incidents.size {
      links.has(a, b)
        == ((old links).has(a, b)
          or (blockages.first_catch(train)?.1 == a and incidents[b].catches_any_leg(train)))
    }
  }

  (_, hub) = blockages.first_catch(train) else return
  for incident, first_leg in blockages.first_caught_legs(train) {
    invariant every a in 0..incidents.size {
      every b in 0..incidents.size {
        links.has(a, b)
          == ((old links).has(a, b)
            or (a == hub and b < incident and incidents[b].catches_any_leg(train)))
      }
    }

    if first_leg < train.legs.size { links.add(hub, incident) }
  }
}

// Links each two incidents whose times at one station share a moment, in one direction at least.
// It only tests whether one time includes the other's start, and the steps show that's the same.
fn link_by_stations(edit links: Links, blockages: Blockages, trains: [Train]) {
  spec incidents = blockages.incidents
  claim links.count == old links.count
  claim every a in 0..incidents.size {
    every b in 0..incidents.size {
      (links.has(a, b) or links.has(b, a))
        == ((old links).has(a, b)
          or (old links).has(b, a)
          or share_a_station(incidents[a], incidents[b], trains))
    }
  }

  is_endless = blockages.incidents.map(incident => incident.is_endless())
  times = station_times.find(blockages, trains)

  // If a's time includes the start of b's, that start is a moment which they share.
  prove every station, spans in times {
    every a in 0..incidents.size {
      every b in 0..incidents.size {
        if includes_start(spans, is_endless, a, b) {
          spans[b] is some(other)
            and station_times.includes(incidents[a], trains, station, other.first)
            and station_times.includes(incidents[b], trains, station, other.first)
        }
      }
    }
  }

  // So the test links no incidents wrongly, whichever way round they're taken.
  prove every _, spans in times {
    every a in 0..incidents.size {
      every b in 0..incidents.size {
        if includes_start(spans, is_endless, a, b) {
          share_a_station(incidents[a], incidents[b], trains)
            and share_a_station(incidents[b], incidents[a], trains)
        }
      }
    }
  }

  // Nor does it miss any, since two times that share a moment share the later of their starts.
  prove every a in 0..incidents.size {
    every b in 0..incidents.size {
      if share_a_station(incidents[a], incidents[b], trains) {
        any _, spans in times {
          includes_start(spans, is_endless, a, b) or includes_start(spans, is_endless, b, a)
        }
      }
    }
  }

  for _, spans in times {
    invariant every a in 0..incidents.size {
      every b in 0..incidents.size {
        links.has(a, b)
          == ((old links).has(a, b) or any station, done in times {
            not _rest.has(station) and includes_start(done, is_endless, a, b)
          })
      }
    }

    link_spans(edit links, spans, is_endless)
  }
}

// At one station, a's time includes the start of b's.
spec fn includes_start(spans: [Span?], is_endless: [Bool], a: Size, b: Size) -> Bool {
  a < spans.size
    and b < spans.size
    and a < is_endless.size
    and spans[a] is some(one)
    and spans[b] is some(other)
    and one.includes(other.first, is_endless[a])
}

fn link_spans(edit links: Links, spans: [Span?], is_endless: [Bool]) {
  claim links.count == old links.count
  claim every a: Size {
    every b: Size {
      links.has(a, b) == ((old links).has(a, b) or includes_start(spans, is_endless, a, b))
    }
  }

  for row in 0..spans.size {
    invariant every a: Size {
      every b: Size {
        links.has(a, b)
          == ((old links).has(a, b) or (a < row and includes_start(spans, is_endless, a, b)))
      }
    }

    one = spans[row] else continue
    spec before = links
    for column in 0..spans.size {
      invariant every a: Size {
        every b: Size {
          links.has(a, b)
            == (before.has(a, b)
              or (a == row and b < column and includes_start(spans, is_endless, a, b)))
        }
      }

      if spans[column] is some(other) and one.includes(other.first, is_endless[row]) {
        links.add(row, column)
      }
    }
  }
}

// Each of the earlier incidents is still in its place, and blocks all that it did.
pub spec fn have_only_grown(now: [Incident], was: [Incident]) -> Bool {
  was.size <= now.size and every at in 0..was.size { now[at].covers(was[at]) }
}

pub proof fn growing_ends_no_overlap(now: [Incident], was: [Incident], trains: [Train]) {
  require have_only_grown(now, was)

  claim every a in 0..was.size {
    every b in 0..was.size {
      if overlap(was[a], was[b], trains) { overlap(now[a], now[b], trains) }
    }
  }

  // Each incident still catches the trains that it did.
  prove every at in 0..was.size {
    every train in trains {
      every leg: Size {
        if was[at].catches(train, leg) { now[at].catches(train, leg) }
      }
    }
  }

  // So its time at a station can only have grown.
  prove every at in 0..was.size {
    every station: Text {
      every moment: Moment {
        if station_times.includes(was[at], trains, station, moment) {
          station_times.includes(now[at], trains, station, moment)
        }
      }
    }
  }
}
