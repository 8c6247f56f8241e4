// What an editor has written about one train at one station.
import time { Date }
import server/store
import ./authority { Authority }
import ./network { Editor }

// A service day, a train number and a station. A train that stops at a station twice has one
// announcement there.
pub type StopId = (Date, Text, Text)

pub type Message = Text
  where not it.is_blank() and it.size <= 1_000, "must be 1 to 1000 bytes, and not blank"

pub data Announcement { text: Message, written_under: Authority, written_at: Moment }

// An `author` is a kind of control and an editor's id.
pub data AnnouncementIndexes { control: store.Index<Text>, author: store.Index<(Text, Text)> }

pub AnnouncementIndexes is store.Indexes<StopId, Announcement> {
  fn add_keys(edit self, _stop: StopId, announcement: Announcement) {
    kind = announcement.written_under.control().name
    @control.add(kind)
    @author.add((kind, announcement.written_under.editor.id))
  }
}

pub type Reason = taken_over | handed_back | editor_changed | stop_removed | expired

// Its author is still responsible, and in the same capacity. So "on time" doesn't outlast the start
// of a disruption, or "not running" its end, even where one person has both jobs.
pub fn Announcement.is_in_force(self, authority: Authority?) -> Bool {
  authority is some(now)
    and now.editor == @written_under.editor
    and now.control() == @written_under.control()
}

// `authority` is the stop's present one, or none if the stop has left the timetable.
pub fn Announcement.reason_to_lapse(self, authority: Authority?) -> Reason? {
  claim (result is none) == @is_in_force(authority)
  claim (result is some(:stop_removed)) == (authority is none)
  claim if authority is some(new) {
    (result is some(:taken_over)) == (@written_under.incident is none and new.incident is not none)
      and (result is some(:handed_back))
        == (@written_under.incident is not none and new.incident is none)
      and (result is not none or new.editor == @written_under.editor)
      and (result is not some(:editor_changed) or new.editor != @written_under.editor)
  }

  now = authority else return :stop_removed
  match (@written_under.control(), now.control()) {
    (:local, :incident) => :taken_over
    (:incident, :local) => :handed_back
    else => if now.editor == @written_under.editor { none } else { :editor_changed }
  }
}

// An announcement that has lost its authority, or has expired to make room.
pub data Lapse {
  stop: StopId,
  announcement: Announcement,
  reason: Reason,
  passed_to: Editor?,
  lapsed_at: Moment,
}

pub data LapseIndexes { station: store.Index<Text> }

pub LapseIndexes is store.Indexes<Text, Lapse> {
  fn add_keys(edit self, _id: Text, lapse: Lapse) {
    (_, _, station) = lapse.stop
    @station.add(station)
  }
}
