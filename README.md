# Disruption Announcement Rights

During a disruption, a railway wants one editor to speak for all the trains and stations that it
affects. This HTTP service decides who may write each train's announcement at each station, and it stores
those announcements.

Normally a stop belongs to its station's local editor. When track is blocked, a controller opens an
incident, and the incident's editor takes over the trains that run into the blockage, at their stops
beyond it. Incidents that overlap in place and time are combined under the oldest one's editor, and they
split again as track reopens. Whenever a stop changes hands, its announcement lapses, which means that
it's taken down and listed.

## Run it

Build the server and start it. `ADMIN_NAME` and `ADMIN_PASSWORD` create its first admin.

    stet build
    ADMIN_NAME=root ADMIN_PASSWORD='a long password' tmp/main

It listens on `HOST` and `PORT` (127.0.0.1:8080), and keeps its data in the folder `DATA` (data/).

## Follow one disruption

Run these commands in another shell, in the same folder. First the admin signs in and adds three people.
Cor is a controller, Lotte will be the local editor, and Ina will speak for the incident.

```sh
log_in() {
  curl -s 127.0.0.1:8080/login --json "{\"name\": \"$1\", \"password\": \"$2\"}" |
    sed 's/.*"token":"\([^"]*\)".*/\1/'
}
call() { curl -s -w '\n' -H "Authorization: Bearer $1" -X "$2" "127.0.0.1:8080$3" ${4:+--json} ${4:+"$4"}; }

ROOT=$(log_in root 'a long password')
call $ROOT POST /staff '{"name": "cor", "password": "his own password", "role": "controller"}'
call $ROOT POST /staff '{"name": "lotte", "password": "her own password", "role": "editor"}'
call $ROOT POST /staff '{"name": "ina", "password": "another password", "role": "editor"}'
```

Cor signs in, and loads a line of three stations with one train.

```sh
COR=$(log_in cor 'his own password')
call $COR PUT /network '{
  "stations": [{"code": "ASD", "name": "Amsterdam Centraal", "editor": "lotte"},
               {"code": "BKL", "name": "Breukelen", "editor": "lotte"},
               {"code": "UT", "name": "Utrecht Centraal", "editor": "lotte"}],
  "sections": [{"code": "ASD-BKL", "from": "ASD", "to": "BKL"},
               {"code": "BKL-UT", "from": "BKL", "to": "UT"}]}'
call $COR PUT /timetable/2027-03-01 '{"trains": [
  {"number": "3029", "origin": "ASD", "departs": "2027-03-01T09:24:00Z", "legs": [
    {"section": "ASD-BKL", "to": "BKL", "arrives": "2027-03-01T09:43:00Z"},
    {"section": "BKL-UT", "to": "UT", "arrives": "2027-03-01T09:51:00Z"}]}]}'
```

Lotte announces that the train is on time, from Amsterdam onward. The reply lists all three stations.

```sh
LOTTE=$(log_in lotte 'her own password')
TRAIN=/trains/2027-03-01/3029
call $LOTTE PUT $TRAIN/announcements/ASD/onward '{"text": "Op tijd"}'
```

A signal fails between Amsterdam and Breukelen, so Cor opens an incident. The train's stops at Breukelen
and Utrecht are now Ina's, and the reply lists Lotte's announcements there as `taken_over`.

```sh
OPENED=$(call $COR POST /incidents '{"title": "Seinstoring", "editor": "ina", "sections": ["ASD-BKL"],
  "since": "2027-03-01T09:00:00Z", "until": "2027-03-01T11:00:00Z"}')
echo "$OPENED"
INCIDENT=/incidents/$(echo "$OPENED" | sed 's/^{"incident":{"id":"\([^"]*\)".*/\1/')
```

Ina signs in, and announces at both of her stops that the train isn't running. Lotte is refused at
Utrecht with `not_responsible`. Amsterdam is before the blockage, so it's still hers, and she updates it.
The last command shows each stop's editor and announcement.

```sh
INA=$(log_in ina 'another password')
call $INA PUT $TRAIN/announcements/BKL/onward '{"text": "Rijdt niet"}'
call $LOTTE PUT $TRAIN/announcements/UT '{"text": "Op tijd"}'
call $LOTTE PUT $TRAIN/announcements/ASD '{"text": "Rijdt niet"}'
call $LOTTE GET $TRAIN
```

The signal is repaired, and Cor clears the incident. Ina's two announcements lapse as `handed_back`, and
Lotte can write at every stop again. The list of lapses has all four that the disruption caused.

```sh
call $COR DELETE $INCIDENT
call $LOTTE PUT $TRAIN/announcements/ASD/onward '{"text": "Rijdt weer"}'
call $LOTTE GET /lapses
```

## The finer points

[NOTES.md](NOTES.md) has the rules that must always hold, and the details that this page leaves out.

### Incidents
A blockage lasts from `since` to `until`, and trains that are due after its end stay with local staff.
Give a fault an end, even if it's a guess. Without one it also catches tomorrow's trains, so older works
that are planned for tomorrow may be combined with it, and their editor then leads it.

The clock alone never reopens track or moves control. Once its end has come, a blockage shows `overdue`
as true until a controller extends it or reopens the track. One with no end shows neither `until`
nor `overdue`.

An incident has one period for each section. Marking the section again keeps the earlier start and the
later end, and leaves no end if either period has none. Leaving out `since` means now. Two such requests
get 400, because they could block time that nobody meant to:
- One has a `since`, and its period leaves a gap with the old one. Open an incident for each night of
  works instead.
- The other has only `until`, and the blockage hasn't begun. Send `since` too, with the planned start to
  keep that, or with the present time if the track has just failed.

### Announcements
An onward request writes its text at the named station and at the train's later stops, all at once or
not at all. It skips any stop that has another editor. `stations` says where it was written, and `skipped`
says whom to ring about the rest, as in `[{"station": "UT", "editor": "ina"}]`.

Each of a controller's changes replies with `lapsed`, which has the `count` of announcements that it
took down and the first 100 of them. `GET /lapses?after=…` has the rest. A lapse's `reason` is
`taken_over`, `handed_back`, `editor_changed`, `stop_removed` or `expired`. The last has no `passed_to`,
and means that a new announcement needed its room, over six hours after its train was due at its terminus.

### Timetables
Leave a cancelled train's stops loaded. If you remove a stop, its announcement lapses, and nobody can
announce there that the train isn't running.

To change one train safely, read its day, edit that train, and send the whole day back with the `ETag`
that came with it as `If-Match`. This makes the example's train reach Utrecht two minutes later:

```sh
DAY=127.0.0.1:8080/timetable/2027-03-01
TAG=$(curl -s $DAY -H "Authorization: Bearer $COR" -o tmp/day.json -w '%header{etag}')
sed 's/T09:51/T09:53/' tmp/day.json |
  curl -s -w '\n' -X PUT $DAY -H "Authorization: Bearer $COR" -H "If-Match: $TAG" --json @-
```

If someone has changed that day meanwhile, the reply is 412 `stale` and nothing is saved. Read it again,
and make your edit in the new copy. The network works the same way, and other routes ignore the header.
Without `If-Match`, a `PUT` overwrites whatever is there.

A night train can be loaded under only one of the two days that allow its departure. A timetable gets 400
if another day has a train with the same number and moment of departure. A copy with another departure
time counts as another train, and is accepted. So to move a train to the other day, remove it first.

### Looking after the server
- Back up the data folder before you upgrade, since an older build may refuse the newer data.
- Give it enough memory. The largest change worked with `STET_MEMORY` at 1 GiB, and got 503 at 512 MiB.
- `GET /healthz` shows that the server answers, but not whether data can be saved. Watch the log too.
- If an admin leaves or their password is stolen, restart the server with a new `ADMIN_NAME` and
  `ADMIN_PASSWORD`. An admin can remove or reset the admins who were added before them, and no other.

## Routes

The roles are editor, controller and admin, and each includes those before it. No role overrides a
stop's responsible editor. A `?` marks what can be left out.

| Route | Who | What it takes or gives |
|-|-|-|
| `POST /login` | anyone | `name`, `password`; gives a bearer `token` |
| `GET /healthz` | anyone | |
| `POST /logout` | all staff | |
| `POST /password` | all staff | `old_password`, `password` |
| `GET /staff`, `/incidents` | all staff | |
| `GET /network`, `/timetable/:date` | all staff | gives an `ETag`, even when empty |
| `GET /timetable` | all staff | each `date` that has `trains`, and how many |
| `GET /incidents/:id` | all staff | its lead, and the trains and stations that it affects |
| `GET /trains/:date/:number`, `/stations/:station/trains/:date` | all staff | each stop's editor and announcement |
| `GET /lapses` | all staff | query: `station?`, `order?` (`oldest` or `newest`), `after?` (a lapse's id), `limit?` |
| `PUT`, `DELETE /trains/:date/:number/announcements/:station` | its editor | `text` |
| `PUT /trains/:date/:number/announcements/:station/onward` | its editor | `text`; writes there and at their later stops, and gives `text`, `written_at`, `stations`, `skipped` |
| `PUT /network` | controller | `If-Match?`; replaces all stations, local editors and sections |
| `PUT /timetable/:date` | controller | `If-Match?`; replaces that day's trains |
| `PUT /stations/:code/editor`, `/incidents/:id/editor` | controller | `editor` |
| `POST /incidents` | controller | `title`, `editor`, `sections`, `since?` (now), `until?` (no end) |
| `POST /incidents/:id/sections` | controller | `sections`, `since?`, `until?`; blocks more track, or the same for longer |
| `PUT /incidents/:id/sections/:section` | controller | `since`, `until?` (no end); sets that blockage's whole period |
| `PUT /incidents/:id/until` | controller | `until`; sets the end of all its own blockages, earlier or later |
| `DELETE /incidents/:id/sections/:section` | controller | reopens a section |
| `DELETE /incidents/:id` | controller | clears the incident |
| `POST /staff` | admin | `name`, `password`, `role` |
| `PUT /staff/:name/password` | admin | `password`; ends their sessions |
| `DELETE /staff/:name` | admin | not while they edit a station or an incident |

An error has an `error` code, a `message` and often a `field`. To retry a write safely, send an
`Idempotency-Key` header.

## What is proved and what is only tested

`stet prove` shows that the proved statements hold for every input. The server itself checks a second
group on every change, and the rest is only tested, by `stet test --thorough --scripts`.

**Proved of every change,** including those of routes that are added later:
- Incidents are combined if they overlap, directly or through a chain of others, and never otherwise.
  The oldest of each group leads it. NOTES.md says what counts as an overlap.
- A change opens, revises or clears at most one incident, and leaves the others as they were, in order.
- Every section joins loaded stations, every train follows loaded sections, and every blocked section
  is in the network.
- A train that's loaded or altered departs on its service day. That day's hours are only tested.
- No lapse is ever altered or removed.

**Proved of a stop's editor,** in any state that those changes can save:
- Every stop of a loaded train has exactly one. All the incidents that affect a stop have the same lead,
  whose editor gets it. If none affects it, the station's local editor does.
- An incident's editor gets a stop only if the train is timetabled on a section while it's blocked by
  that incident, or by one that's combined with it.
- No stop is under local control while any open incident affects it. Clearing, reopening or spreading
  one incident never hands local staff a stop that another affects.
- A request that only blocks more track, or blocks it for longer, hands no stop back to local staff and
  splits no combined incidents. One that also postpones a start, or cuts a blockage short, can do both.

**Proved of marking more track** (`POST /incidents/:id/sections`):
- With `since`, the incident then blocks each section at just the moments that it did before, and those
  that the request asks for.
- With `until` and no `since`, none of its blockages gets another start.

**Proved of writing an announcement:**
- There's limited room for announcements, but a request that only rewrites existing ones is never
  refused for room, and changes no others. An onward request that also adds one can be refused whole.
- Making room takes down an announcement only if its train was due at its terminus over six hours ago.
- Only the named stop's editor can announce onward. The request picks all of that editor's stops, from
  the train's first stop at that station on, and no others. It gives them one text and time.
  That it then saves them all at once, and lists them in order in `stations` and the rest in `skipped`,
  is only tested.

**Where the proofs stop:**
- They don't say that a valid request is accepted, that it changes the incident and the sections that
  it names, that what's saved is what was asked for, or that a reply shows what's saved. Those are
  only tested, as is `overdue`.
- They rely on three small functions that are only tested: when a train enters a section, whether a
  section joins two given stations, and whether an incident has a blockage with no end.
- They take the toolchain's word for its store and its sign-in.
- They start from an empty store. Nothing checks the combined incidents or the track again when the
  server reads its data, so an upgrade that rewrites saved rows has to keep them right itself. One
  that changes what counts as an overlap leaves incidents combined the old way, until the next change
  to an incident or a timetable.

**Checked on every change.** The server refuses to save a change that breaks one of these, and tests
break each on purpose:
- Only the responsible editor writes or withdraws an announcement.
- An announcement expires only for a new one of its kind, when 10,000 are in force and its train was
  due over six hours ago. The request's other new ones count toward the 10,000. Each one that expires is
  listed once.
- Every current announcement has its authority, and each one that loses it is listed once.
- A new lapse has the announcement that was taken down, and the right reason, successor and time.
- No new or altered train has the number and departure of one under another day. A train that old data
  has off its service day doesn't count.
- Only controllers change the network, the timetable and the incidents.
- Every station's and incident's editor is a member of staff. The build refuses the library's two
  ways to remove a member that this check would miss.

**Only tested:**
- **Replies show the right editor, announcement and lapses.** The server is compared with a slow model
  after each step of generated histories, in which staff change incidents, the network, two days' trains
  and announcements. Who leads each incident and each stop is also compared on 2,000 drawn days.
- **Nobody's work is lost or half saved.** Tests race requests against each other, crash the server and
  fail its disk. A takeover or an onward request is saved whole or not at all, a retry with its key isn't
  applied twice, and a copy with a stale tag overwrites nothing. A tag changes just when its body does.
- **Editors get the room that's due to them.** Tests try which announcements are accepted and which
  expire at and around each limit, singly and onward, and that a refused request changes nothing. The
  histories never fill the room, so it has a small model of its own.
- **Staff can do only what their role allows.** Tests try each role on each route, bad input, and which
  admin can shut out which. It's proved that the rank worked out for a new admin is above everyone's,
  but the toolchain compares the ranks.
- **The server copes with its limits.** Scripts run the built program with the most track, trains and
  incidents, where the heaviest change takes a second or two. They take down the most announcements that
  can be in force, send the longest onward request, and have several staff read the busiest station at once.
- **An upgrade keeps your data.** Data that three older builds saved opens with the same replies, and can
  still be changed.
