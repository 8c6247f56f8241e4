# Disruption Announcement Rights

An HTTP service that says who may write each train's announcement at each station. Normally that's
the station's local editor. When a controller opens an incident and marks its blocked track, the
incident's editor takes over the trains that run into the blockage, at their stops beyond it.
A blockage can have an expected end, and trains that are due after it stay with local staff. Incidents
that overlap in place and time are combined under the oldest one's editor, and split again as track reopens.
Whenever control moves, the announcements that have lost their authority are taken down and listed.
[NOTES.md](NOTES.md) has the choices that the brief left open.

## Run it

    stet build
    ADMIN_NAME=root ADMIN_PASSWORD='a long password' tmp/main

It listens on `HOST` and `PORT` (127.0.0.1:8080), and keeps its data in the folder `DATA` (data/).
In another shell:

```sh
TOKEN=$(curl -s 127.0.0.1:8080/login --json '{"name": "root", "password": "a long password"}' |
  sed 's/.*"token":"\([^"]*\)".*/\1/')
call() { curl -s -w '\n' -X "$1" "127.0.0.1:8080$2" -H "Authorization: Bearer $TOKEN" ${3:+--json} ${3:+"$3"}; }

call POST /staff '{"name": "ina", "password": "her own password", "role": "editor"}'
call PUT /network '{
  "stations": [{"code": "ASD", "name": "Amsterdam Centraal", "editor": "root"},
               {"code": "BKL", "name": "Breukelen", "editor": "root"},
               {"code": "UT", "name": "Utrecht Centraal", "editor": "root"}],
  "sections": [{"code": "ASD-BKL", "from": "ASD", "to": "BKL"},
               {"code": "BKL-UT", "from": "BKL", "to": "UT"}]}'
call PUT /timetable/2027-03-01 '{"trains": [
  {"number": "3029", "origin": "ASD", "departs": "2027-03-01T09:24:00+01:00", "legs": [
    {"section": "ASD-BKL", "to": "BKL", "arrives": "2027-03-01T09:43:00+01:00", "stops": false},
    {"section": "BKL-UT", "to": "UT", "arrives": "2027-03-01T09:51:00+01:00"}]}]}'
call PUT /trains/2027-03-01/3029/announcements/UT '{"text": "Op tijd, spoor 19"}'

# The reply lists that announcement as taken over, and Utrecht's stop is then Ina's.
call POST /incidents '{"title": "Seinstoring", "editor": "ina", "sections": ["ASD-BKL"],
                       "since": "2027-03-01T09:00:00+01:00"}'
call GET /trains/2027-03-01/3029

# This announces the train from Amsterdam onward. Utrecht is Ina's now, so it's listed in `skipped`.
call PUT /trains/2027-03-01/3029/announcements/ASD/onward '{"text": "Rijdt niet"}'

# These works should be over before train 3029 enters BKL-UT at 09:43, so they don't affect it.
WORKS=$(call POST /incidents '{"title": "Werkzaamheden", "editor": "root", "sections": ["BKL-UT"],
    "since": "2027-03-01T06:00:00+01:00", "until": "2027-03-01T09:30:00+01:00"}' |
  sed 's/^{"incident":{"id":"\([^"]*\)".*/\1/')

# They overrun. Extending them catches the train, which combines them with Ina's incident.
call PUT /incidents/$WORKS/until '{"until": "2027-03-01T11:00:00+01:00"}'
```

Nothing reopens or changes hands when an end passes. The blockage shows `overdue` as true, until a
controller extends it or reopens the track. A blockage with no end shows neither `until` nor `overdue`.

An incident has one period for each section. Marking the section again joins the two periods, and gets
400 if it has a `since` and they leave a gap. So open an incident for each night of works.

Leaving out `since` means now. So to mark a blockage that hasn't begun with a later `until`, you need
`since` too, or the reply is 400. Send its planned start to keep that, or the present time if the track has
just failed. Marking it with neither blocks it from now, with no end.

An onward request writes its text at the named station and at the train's later stops, all at once or
not at all. It skips any stop that has another editor. `stations` says where it was written, and `skipped`
says whom to ring about the rest, as in `[{"station": "UT", "editor": "ina"}]`.

To change one train safely, read its day, edit that train, and send the whole day back with the `ETag`
that came with it as `If-Match`:

```sh
DAY=127.0.0.1:8080/timetable/2027-03-01
TAG=$(curl -s $DAY -H "Authorization: Bearer $TOKEN" -o tmp/day.json -w '%header{etag}')
sed 's/T08:51/T08:53/' tmp/day.json |
  curl -s -X PUT $DAY -H "Authorization: Bearer $TOKEN" -H "If-Match: $TAG" --json @-
```

If someone has changed that day meanwhile, the reply is 412 `stale` and nothing is saved. Read it again,
and make your edit in the new copy. The network works the same way. Without `If-Match`, a `PUT`
overwrites whatever is there.

A night train can be loaded under only one of the two days that allow its departure. A timetable gets 400
if another day has a train with the same number and moment of departure. A copy with another departure
time counts as another train, and is accepted. So to move a train to the other day, remove it first.

If an admin leaves or their password is stolen, restart the server with a new `ADMIN_NAME` and
`ADMIN_PASSWORD`. An admin can remove or reset the admins who were added before them, and no other.

## Routes

The roles are editor, controller and admin, and each includes those before it. No role overrides a
stop's responsible editor. A `?` marks what can be left out.

| Route | Who | What it takes or gives |
|-|-|-|
| `POST /login` | anyone | `name`, `password`; gives a bearer `token` |
| `GET /healthz` | anyone | |
| `POST /logout` | all staff | |
| `POST /password` | all staff | `old_password`, `password` |
| `GET /staff`, `/incidents` | all staff | |
| `GET /network`, `/timetable/:date` | all staff | gives an `ETag`, even when empty |
| `GET /timetable` | all staff | each `date` that has `trains`, and how many |
| `GET /incidents/:id` | all staff | its lead, and the trains and stations that it affects |
| `GET /trains/:date/:number`, `/stations/:station/trains/:date` | all staff | each stop's editor and announcement |
| `GET /lapses` | all staff | query: `station?`, `order?` (`oldest` or `newest`), `after?` (a lapse's id), `limit?` |
| `PUT`, `DELETE /trains/:date/:number/announcements/:station` | its editor | `text` |
| `PUT /trains/:date/:number/announcements/:station/onward` | its editor | `text`; writes there and at their later stops, and gives `text`, `written_at`, `stations`, `skipped` |
| `PUT /network` | controller | `If-Match?`; replaces all stations, local editors and sections |
| `PUT /timetable/:date` | controller | `If-Match?`; replaces that day's trains |
| `PUT /stations/:code/editor`, `/incidents/:id/editor` | controller | `editor` |
| `POST /incidents` | controller | `title`, `editor`, `sections`, `since?` (now), `until?` (no end) |
| `POST /incidents/:id/sections` | controller | `sections`, `since?`, `until?`; blocks more track, or the same for longer |
| `PUT /incidents/:id/sections/:section` | controller | `since`, `until?` (no end); sets that blockage's whole period |
| `PUT /incidents/:id/until` | controller | `until`; sets the end of all its own blockages, earlier or later |
| `DELETE /incidents/:id/sections/:section` | controller | reopens a section |
| `DELETE /incidents/:id` | controller | clears the incident |
| `POST /staff` | admin | `name`, `password`, `role` |
| `PUT /staff/:name/password` | admin | `password`; ends their sessions |
| `DELETE /staff/:name` | admin | not while they edit a station or an incident |

Each of a controller's changes replies with `lapsed`, which has the `count` of announcements that it
took down and the first 100 of them. `GET /lapses?after=…` has the rest. A lapse's `reason` is
`taken_over`, `handed_back`, `editor_changed`, `stop_removed` or `expired`. The last has no `passed_to`,
and means that a new announcement needed its room, over six hours after its train was due at its terminus.

An error has an `error` code, a `message` and often a `field`. To retry a write safely, send an
`Idempotency-Key` header.

## How sure it is

**Proved of every change,** including those of routes that are added later:
- Incidents are combined if they overlap, directly or through a chain of others, and never otherwise.
  The oldest of each group leads it. NOTES.md says what counts as an overlap.
- A change opens, revises or clears at most one incident, and leaves the others as they were, in order.
- Every section joins loaded stations, every train follows loaded sections, and every blocked section
  is in the network.
- A train that's loaded or altered departs on its service day. That day's hours are only tested.
- No lapse is ever altered or removed.

**Proved of a stop's editor,** in any state that those changes can save:
- Every stop of a loaded train has exactly one. All the incidents that affect a stop have the same lead,
  whose editor gets it. If none affects it, the station's local editor does.
- An incident's editor gets a stop only if the train is timetabled on a section while it's blocked by
  that incident, or by one that's combined with it.
- No stop is under local control while any open incident affects it. Clearing, reopening or spreading
  one incident never hands local staff a stop that another affects.
- A request that only blocks more track, or blocks it for longer, hands no stop back to local staff and
  splits no combined incidents. One that also postpones a start, or cuts a blockage short, can do both.

**Proved of marking more track** (`POST /incidents/:id/sections`):
- With `since`, the incident then blocks each section at just the moments that it did before, and those
  that the request asks for.
- With `until` and no `since`, none of its blockages gets another start.

**Proved of writing an announcement:**
- There's limited room for announcements, but a request that only rewrites existing ones is never
  refused for room, and changes no others. An onward request that also adds one can be refused whole.
- Making room takes down an announcement only if its train was due at its terminus over six hours ago.
- Only the named stop's editor can announce onward. The request picks all of that editor's stops, from
  the train's first stop at that station on, and no others. It gives them one text and time.
  That it then saves them all at once, and lists them in order in `stations` and the rest in `skipped`,
  is only tested.

**Where the proofs stop:**
- They don't say that a valid request is accepted, that it changes the incident and the sections that
  it names, that what's saved is what was asked for, or that a reply shows what's saved. Those are
  only tested, as is `overdue`.
- They rely on three small functions that are only tested: when a train enters a section, whether a
  section joins two given stations, and whether an incident has a blockage with no end.
- They take the toolchain's word for its store and its sign-in.
- They start from an empty store. Nothing checks the combined incidents or the track again when the
  server reads its data, so an upgrade that rewrites saved rows has to keep them right itself. One
  that changes what counts as an overlap leaves incidents combined the old way, until the next change
  to an incident or a timetable.

**Checked on every change,** which isn't saved otherwise:
- Only the responsible editor writes or withdraws an announcement.
- An announcement expires only for a new one of its kind, when 10,000 are in force and its train was
  due over six hours ago. The request's other new ones count toward the 10,000. Each one that expires is
  listed once.
- Every current announcement has its authority, and each one that loses it is listed once.
- A new lapse has the announcement that was taken down, and the right reason, successor and time.
- No new or altered train has the number and departure of one under another day. A train that old data
  has off its service day doesn't count.
- Only controllers change the network, the timetable and the incidents.
- Every station's and incident's editor is a member of staff. The build refuses the library's two
  ways to remove a member that this check would miss.

**Tested:**
- The whole server against a slow model, on generated histories. Over two service days, they open,
  spread, postpone, reassign and clear incidents, set, move and remove ends, reroute, retime and cancel
  trains, load night trains under either day, reload the network, send copies with old and current tags,
  change local editors, write announcements singly and onward, withdraw them, and cut the power. After each
  step, every field of every incident, day, train, station and lapse is compared.
- That a tag changes just when its body does and never comes back, on those histories, and that a stale
  copy overwrites nothing, also in races and through crashes.
- Who leads each incident and each stop against that model, on 2,000 drawn days with many periods.
- Which new announcements get room, and that all that should expire do, at and around each limit.
  The model leaves this out, since its histories never fill the room. A small model that writes stops
  one by one checks the room for onward requests.
- That a refused onward request changes and expires nothing, and that a reader sees all of one's
  announcements or none, through races and crashes.
- That each rule which is checked on every change refuses a change that breaks it.
- Which admin can shut out which, on generated histories of restarts, resets and removals. It's proved
  that the rank worked out for a new admin is above everyone's. The toolchain compares the ranks.
- Races, crashes and disk faults; each role's routes; and refusals of bad input.
- The built program at all its limits at once, where the heaviest change takes about a second.
  That includes taking down 24,199 announcements, which is the most that can be in force, 200 different
  periods on each section, and an onward request of 101 stops that expires 20,000.
- That data which was saved before service days were checked, before admins were ranked, before
  blockages had ends, and with a train under two days, opens with the same replies and can still be changed.
- That several staff at once can read the busiest station's list that the limits allow.
