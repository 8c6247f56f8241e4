// Groups incidents that are linked, directly or through a chain of others. An incident is known
// here only by its position in a list.
import graph

// This has a cell for each two incidents, since the same two may be linked millions of times.
pub type Links { pub readonly count: Size, rows: List<List<Bool>> }
  claim @rows.size == @count and every row in @rows { row.size == @count }

pub fn Links.new(count: Size) -> Links {
  claim result.count == count
  claim every a: Size {
    every b: Size { not result.has(a, b) }
  }

  Links { count, rows: List.filled(count, List.filled(count, false)) }
}

pub fn Links.has(self, a: Size, b: Size) -> Bool { a < @count and b < @count and @rows[a][b] }

pub fn Links.add(edit self, from: Size, to: Size) {
  require from < @count, to < @count

  claim @count == old @count
  claim every a: Size {
    every b: Size {
      @has(a, b) == ((old self).has(a, b) or (a == from and b == to))
    }
  }

  @rows[from][to] = true
}

// Incidents that are linked have the same label.
pub spec fn keeps_together(labels: [Size], links: Links) -> Bool {
  every a: Size {
    every b: Size {
      if links.has(a, b) { labels.get(a) == labels.get(b) }
    }
  }
}

// Returns each incident's lead, which is the first incident of its group.
pub fn leads(links: Links) -> List<Size> {
  claim result.size == links.count
  claim every at, lead in result { lead <= at and result[lead] == lead }
  claim keeps_together(result, links)

  // No group could be divided, since every way of keeping them together has each with its lead.
  claim every labels: [Size] {
    if keeps_together(labels, links) {
      every at, lead in result { labels.get(at) == labels.get(lead) }
    }
  }

  var groups = graph.UnionFind()
  for a in 0..links.count {
    for b in 0..links.count {
      invariant every done in 0..=a {
        every other: Size {
          if (done < a or other < b) and links.has(done, other) {
            groups.smallest_in_set(done) == groups.smallest_in_set(other)
          }
        }
      }

      invariant joins_no_others(groups, links)

      if links.has(a, b) { _ = groups.union(a, b) }
    }
  }

  groups.labels(links.count)
}

spec fn joins_no_others(groups: graph.UnionFind, links: Links) -> Bool {
  every labels: [Size] {
    if keeps_together(labels, links) {
      every at in 0..links.count { labels.get(at) == labels.get(groups.smallest_in_set(at)) }
    }
  }
}
