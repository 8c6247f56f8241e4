// Groups incidents that touch the same thing, directly or through a chain of others. An incident is
// known here only by its position in a list.
import graph

// A train is known by its position too.
pub type Subject = section(Text) | train(Size) | station(Text)
pub data Touch { incident: Size, subject: Subject }

// Incidents that touch the same subject have the same label.
pub spec fn keeps_together(labels: [Size], touches: Set<Touch>) -> Bool {
  every a in touches {
    every b in touches {
      if a.subject == b.subject { labels.get(a.incident) == labels.get(b.incident) }
    }
  }
}

// Returns each incident's lead, which is the first incident of its group.
pub fn leads(count: Size, touches: Set<Touch>) -> List<Size> {
  proved require every touch in touches { touch.incident < count }

  claim result.size == count
  claim every at, lead in result { lead <= at and result[lead] == lead }
  claim keeps_together(result, touches)

  // No group could be divided, since every way of keeping them together has each with its lead.
  claim every labels: [Size] {
    if keeps_together(labels, touches) {
      every at, lead in result { labels.get(at) == labels.get(lead) }
    }
  }

  var groups = graph.UnionFind(), first_touchers = Map<Subject, Size>()
  for touch in touches {
    invariant every subject, incident in first_touchers { touches.has(Touch { incident, subject }) }
    invariant every done in touches {
      _rest.has(done)
        or (first_touchers.get(done.subject) is some(other)
          and groups.smallest_in_set(other) == groups.smallest_in_set(done.incident))
    }

    invariant every labels: [Size] {
      if keeps_together(labels, touches) {
        every at in 0..count { labels.get(at) == labels.get(groups.smallest_in_set(at)) }
      }
    }

    first = first_touchers.get_or_insert(touch.subject, touch.incident)
    _ = groups.union(first, touch.incident)
  }

  groups.labels(count)
}
