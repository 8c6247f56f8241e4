// Keeping the number of announcements to what one change can take down.
import error
import server/saved_state { Tx }
import ./announcement { Announcement, StopId }
import ./state { State }

// Local and incident editors each have this many, so local staff can't crowd out an incident.
const max_announcements = 10_000

// Saves the announcement, or fails if there's no room for it.
pub fn publish(edit state: State, edit _tx: Tx, stop: StopId, new: Announcement) {
  state.announcements.put(stop, new)
  if state.announcements.count_by(it => it.control, new.written_under.control().name)
      > max_announcements {
    fail error.conflict("too many announcements are in force", code: "too_many")
  }
}
