import ./samples { at_hour }

type Hour = Int where 0 <= it <= 12
type Length = Int where 1 <= it <= 6

test "a train is caught just if one of the section's blockages catches it" (
  drawn: List<(Hour, Length?)>,
) {
  blockers = List.filled_by(drawn.size, incident => {
    (start, length) = drawn[incident]
    until = length.map(hours => at_hour(start + hours))
    Blocker { incident, period: Period { since: at_hour(start), until } }
  })

  timeline = Timeline(blockers)
  for enters in -1..20 {
    for leaves in enters..20 {
      catchers = blockers.filter(blocker => {
        (start, length) = drawn[blocker.incident]
        leaves >= start and (length is not some(hours) or enters < start + hours)
      })

      match timeline.catcher(at_hour(enters), at_hour(leaves)) {
        some(found) => expect catchers.has(found)
        none => expect catchers.is_empty()
      }
    }
  }
}
