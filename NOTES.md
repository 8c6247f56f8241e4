# Notes

## Rules that must always hold
1. Each train's announcement at each station has exactly one responsible editor, and nobody else
   can write or withdraw it. Making room is the only way that one editor's request ends another's.
2. An incident grants nothing over a train that avoids its blocked sections. It affects a train only if
   that train is timetabled on one of its sections during that section's blockage.
3. Clearing one incident never releases something that another still affects. A change to one
   incident leaves the others as they were, and in their order.
4. Incidents that overlap have one editor, and incidents that nothing links any more have their own.
5. An announcement that has lost its authority is never shown as current again, and is always listed.
   Its one lapse says truly what it was, why and when it ended and who took over, and never changes.
6. Only controllers change the network, the timetable and the incidents.
7. Every section joins loaded stations, and trains and incidents use only loaded sections.
8. Every station's and incident's editor is a member of staff.
9. Marking track as blocked, moving an end later or removing an end never hands a stop back to local
   staff, and never splits combined incidents.
10. A train is loaded only if it departs from 22:00 UTC on the day before its service day, and before
    06:00 UTC on the day after. It may arrive later. Days that were saved before this rule stay as
    they are, and obstruct no other change.
11. No admin can shut out an admin who was added after them.
12. Making room never takes down an announcement for a train that is still to run, is running, or was
    due at its terminus within the last six hours. Each one taken down is listed once.
13. Data that an older build saved still opens, with the same replies.
14. A refused request changes nothing, and lapses or expires nothing.
15. A reader sees all of an onward request's announcements or none of them, also after a crash.
16. A request with `If-Match` never overwrites a change that its sender hasn't seen. Only the network and
    each day have tags, so other routes ignore the header. `If-Match: *` doesn't say what was seen, so it
    gets 412.
17. Marking track with `since` blocks a section at no moment outside the request's period and its old
    blockage.
18. No change adds a double, which is a train with the number and departure of one under another day.
    Doubles that were saved before this rule stay, and obstruct only a reload that keeps one. A train that
    old data has under a wrong day doesn't count as a double.

## Other rules
- Incidents overlap when they block the same section and each of those blockages starts before the other
  ends, when they catch the same train, or when their times at a station share a moment, even through
  different trains. So a hub can combine incidents that are far apart.
- An incident's time at a station runs from the earliest to the latest timetabled stop that it affects
  there, both included. Only stops beyond a caught leg count. If any of its blockages has no end, its
  time at every station that it affects has none. Its times are its own, whatever it's combined with.
- Combined incidents count as one. Their editor speaks for a train that any of them catches, and for
  no other train.
- The editor of the incident that was opened first leads, even if its blockage hasn't begun.
- Stations before a blockage aren't affected. Even the last one stays with its local editor.
- A blockage catches a leg if the train is due to leave the section at or after its start, and to enter
  it before its end. With no end, that includes tomorrow's trains. The service doesn't know about
  delays, so to catch a late train a controller gives the blockage an earlier start.
- A train enters a section at the previous leg's `arrives`, or at `departs`. Each leg is judged alone,
  and all the stops beyond a caught one are affected, however long after the end they are.
- An announcement lapses when its stop gets another editor, moves between local and incident control
  (even if the editor is the same person), or leaves the timetable. Retiming a train doesn't end it.
- An announcement that its editor rewrites or withdraws isn't a lapse.
- A train has no announcement where it only passes through. If it stops at a station twice it has
  one there, which is affected if either stop is.
- An onward request is refused as a write at its named station would be. It writes at the train's first
  stop there, and at each later stop that the caller is responsible for, even beyond another editor's.
  `stations` lists each once, in the order of the route from that stop, and they share one `written_at`.
  `skipped` lists the rest in the same way, each with its editor, and is there even when it's empty.
- Each of those is an ordinary announcement, local or incident as its own stop is. What it replaces isn't
  a lapse, however old. A stop that the timetable adds later, or that becomes the caller's, gets nothing.
- A section is blocked in both directions. To block one track, load each track as its own section.
- The clock alone never moves control, and reopens nothing. A blockage with a future start takes its
  trains at once. Even after its end, a caught train stays with the incident and a later one stays local,
  until a controller reopens the section or changes its period.
- A blockage with an end shows `until`, and `overdue`, which is true from that moment on. One with no end
  shows neither.
- Marking a section that the incident already blocks keeps the earlier of its start and the
  request's (`since`, or now), and the later end. If either has no end, it then has none.
- With `since`, that gets 400 with the field `sections[N]`, for the first section where one of the two
  periods ends before the other starts. Without it, an overdue blockage is extended from its old start.
- With `until` and no `since`, it gets 400 with the field `since`, if the incident's blockage of a named
  section starts later than now. The route's other refusals come before this one and the one for a gap.
- A `PUT` on a section sets its whole period, so one without `until` removes its end. A `PUT` on an
  incident's `until` sets the end of all its own blockages, and of none that it's combined with.
- `until` may be in the past, but must be later than the request's start, or for a whole incident, than
  every one of its starts. Otherwise the reply is 400 with the field `until`, and nothing changes. An
  unknown incident, or a section that it doesn't block, gets 404 first.
- Reopening a section lifts only that incident's blockage of it. Reopening its last section clears
  an incident, which is then gone.
- Combined incidents split into the ones that were opened. One incident stays whole, however far
  apart its sections are.
- A network is refused (409 `in_use`) if it drops or moves track that a train uses or an incident blocks.
- A tag changes just when what its route shows does, so an unchanged reload keeps it. A tag never comes
  back, even if the change is reverted, and no two days share one.
- `If-Match` may list several tags, and one has to be the current one, in its quotes and not weak. The 412
  comes after 401, 403 and the refusal of a body that can't be read, and before any other 400 or 409.
- A train's legs have to follow the track, never go back in time, and end with a stop.
- A timetable gets 400 with the field `trains[N].number` for its first double, after its other refusals.
- Codes and train numbers are 1 to 32 letters, digits or hyphens, and their case matters.
- Nobody signs up. Admins come only from `ADMIN_NAME`, and set people's passwords, so an admin could
  sign in as any of them. A staff name can't have an @.
- A station's or an open incident's editor can't be removed (409 `on_duty`). Resetting their password
  shuts them out meanwhile. That 409 comes first, even for an admin whom the caller may not remove.
- An admin may remove, or reset the password of, any admin added before them, which ends that admin's
  sessions at once. They get 403 for themselves or a later admin. Admins who were saved before this
  rule stay equals, and get 403 for each other.
- A restart changes nobody's standing. `ADMIN_NAME` adds nobody if it has named an admin before, even a
  removed one, or if a member of staff has that name.
- Shutting out an admin leaves the staff whom they added, with the passwords that they set.
- The limits are 2,000 stations, 5,000 sections, 15,000 trains and 32 MiB for a day's timetable, 15,000
  stops at one station in a day, 100 legs for a train, 300,000 legs over all days, and 200 open
  incidents of 500 sections each. A day stays loaded until it's replaced, as by an empty list.
- An announcement has at most 1,000 bytes.
- Local and incident announcements are two kinds, counted apart. A write at a stop that has none, while
  10,000 or more of its kind are in force, first expires all of that kind whose train was timetabled to
  reach its terminus more than six hours ago, even if an incident still holds it. Nothing else expires any.
- That write is accepted if fewer than 10,000 remain, or if fewer than 12,000 remain and fewer than 100
  of them are the writer's. Otherwise it gets 409 `too_many`, and nothing changes or expires.
- An onward request gets 409 `too_many` just if one of its stops would, were they written one by one. It
  expires what those writes would, but never its own announcements. So local ones can reach 12,100.
  Incident ones can reach 12,099, since an incident gets at most 100 of a train's stations.
- Rewriting or withdrawing is never refused for room. A controller's change can take down all 24,199.
