// What an editor has written about one train at one station.
import time { Date }
import server/store
import ./authority { Authority }

// A service day, a train number and a station. A train that stops at a station twice has one
// announcement there.
pub type StopId = (Date, Text, Text)

pub type Message = Text
  where not it.is_blank() and it.size <= 1_000, "must be 1 to 1000 bytes, and not blank"

pub data Announcement { text: Message, written_under: Authority, written_at: Moment }

pub data AnnouncementIndexes { control: store.Index<Text> }

pub AnnouncementIndexes is store.Indexes<StopId, Announcement> {
  fn add_keys(edit self, _stop: StopId, announcement: Announcement) {
    @control.add(announcement.written_under.control().name)
  }
}
