// Sharing out the room for announcements, which is limited so that one change can take them all
// down. Local and incident ones are counted apart, so local staff can't crowd out an incident.
import error
import server/saved_state { Tx }
import ./announcement { Announcement, Lapse, StopId }
import ./authority { Authority, Control }
import ./state { State }

// Once a kind is crowded, the rest of its room is for editors who have less than their share.
const crowded_from = 10_000
const max_per_kind = 12_000
const editors_share = 100

// An announcement can't expire until this long after its train was due at its terminus.
const grace_period = 6h

// A new announcement of this kind has to make room first, if `ahead` others are added before it.
pub fn is_crowded(state: State, kind: Control, ahead: Int) -> Bool {
  state.count_in_force(kind) + ahead >= crowded_from
}

// The stop's announcement may expire to make room.
pub fn is_long_gone(state: State, stop: StopId, now: Moment) -> Bool {
  state.trains.read((stop.0, stop.1), train => now - train.due_at_terminus() > grace_period) == true
}

// What one request writes: one editor's announcements for one train, in the order of its route.
pub type Batch = Map<StopId, Announcement>

// Saves them all, or fails if one would find no room, were they written one by one. Failing the
// change undoes any expiry.
pub fn publish(edit state: State, edit tx: Tx, batch: Batch) {
  // Making room for one of them never costs another its place.
  claim if succeeds {
    every stop, new in batch { identical(state.announcements.row(stop), some(new)) }
  }

  // Rewrites are never refused, and touch no other announcement.
  claim if every stop, _ in batch { (old state).announcements.row(stop) is not none } {
    succeeds and every other: StopId {
      batch.has(other)
        or identical(state.announcements.row(other), (old state).announcements.row(other))
    }
  }

  // Nor does any write, unless its train was due at its terminus over six hours ago.
  claim every other: StopId {
    if not batch.has(other) and is_due_from(old state, other, (old tx).now - 6h) {
      identical(state.announcements.row(other), (old state).announcements.row(other))
    }
  }

  for kind in Control.all { make_room(edit state, edit tx, kind, batch) }
  for stop, new in batch { state.announcements.put(stop, new) }
}

// The stop's train is due at its terminus at that time or later.
spec fn is_due_from(state: State, stop: StopId, time: Moment) -> Bool {
  state.train_at(stop) is some(train) and train.legs.last() is some(last) and time <= last.arrives
}

// Of the batch's new announcements of a kind, the last would find the least room. So this judges
// just that one, and goes through the table once however long the route is.
fn make_room(edit state: State, edit tx: Tx, kind: Control, batch: Batch) {
  var added = batch.keys().filter(stop => {
    batch[stop].written_under.control() == kind and not state.announcements.has(stop)
  })

  last = added.pop() else return
  if not is_crowded(state, kind, added.size) { return }
  expire(edit state, edit tx, kind, batch)

  // Written one by one, those for a train that's long gone would have expired too.
  ahead = added.count(stop => not is_long_gone(state, stop, tx.now))
  if not has_room(state, batch[last].written_under, ahead) {
    fail error.conflict("too many announcements are in force", code: "too_many")
  }
}

// The writer adds `ahead` others first.
fn has_room(state: State, writer: Authority, ahead: Size) -> Bool {
  kind = writer.control()
  own = state.announcements.count_by(it => it.author, (kind.name, writer.editor.id))
  not is_crowded(state, kind, ahead)
    or (state.count_in_force(kind) + ahead < max_per_kind and own + ahead < editors_share)
}

fn expire(edit state: State, edit tx: Tx, kind: Control, batch: Batch) {
  for stop in state.announcements.all_with_key(it => it.control, kind.name).keys() {
    if not is_long_gone(state, stop, tx.now) { continue }
    announcement = state.announcements.get(stop) else panic("an index has only the table's rows")
    state.announcements.remove(stop)
    if batch.has(stop) { continue }  // Its editor is rewriting it, which isn't a lapse.
    lapse = Lapse { stop, announcement, reason: :expired, passed_to: none, lapsed_at: tx.now }
    state.lapses.insert(tx.new_id(), lapse)
  }
}
