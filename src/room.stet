// Sharing out the room for announcements, which is limited so that one change can take them all
// down. Local and incident ones are counted apart, so local staff can't crowd out an incident.
import error
import server/saved_state { Tx }
import ./announcement { Announcement, Lapse, StopId }
import ./authority { Authority, Control }
import ./state { State }

// Once a kind is crowded, the rest of its room is for editors who have less than their share.
const max_per_kind = 12_000
const editors_share = 100

// Saves the announcement, or fails if there's no room for it. Failing the change undoes any expiry.
pub fn publish(edit state: State, edit tx: Tx, stop: StopId, new: Announcement) {
  // A rewrite is never refused, and touches no other announcement.
  claim if (old state).announcements.row(stop) is not none {
    succeeds and state.announcements.differs_only_at((old state).announcements, stop)
  }

  // Nor does any write, unless its train was due at its terminus over six hours ago.
  claim every other: StopId {
    if other != stop and (old state).is_due_from(other, (old tx).now - 6h) {
      identical(state.announcements.row(other), (old state).announcements.row(other))
    }
  }

  kind = new.written_under.control()
  if not state.announcements.has(stop) and state.is_crowded(kind) {
    expire(edit state, edit tx, kind)
    if not has_room(state, new.written_under) {
      fail error.conflict("too many announcements are in force", code: "too_many")
    }
  }

  state.announcements.put(stop, new)
}

fn has_room(state: State, writer: Authority) -> Bool {
  kind = writer.control()
  own = state.announcements.count_by(it => it.author, (kind.name, writer.editor.id))
  not state.is_crowded(kind) or (state.count_in_force(kind) < max_per_kind and own < editors_share)
}

fn expire(edit state: State, edit tx: Tx, kind: Control) {
  for stop in state.announcements.all_with_key(it => it.control, kind.name).keys() {
    if not state.is_long_past(stop, tx.now) { continue }
    announcement = state.announcements.get(stop) else panic("an index has only the table's rows")
    lapse = Lapse { stop, announcement, reason: :expired, passed_to: none, lapsed_at: tx.now }
    state.announcements.remove(stop)
    state.lapses.insert(tx.new_id(), lapse)
  }
}
