# Notes

## Rules that must always hold
1. Each train's announcement at each station has exactly one responsible editor, and nobody else
   can write or withdraw it. Making room is the only way that one editor's request ends another's.
2. An incident grants nothing over a train that avoids its blocked sections. It affects a train only if
   that train is timetabled on one of its sections during that section's blockage.
3. Clearing one incident never releases something that another still affects. A change to one
   incident leaves the others as they were, and in their order.
4. Incidents that overlap have one editor, and incidents that nothing links any more have their own.
5. An announcement that has lost its authority or has expired is never shown as current again, and is
   always listed. Its one lapse says truly what it was, why and when it ended and who took over, and
   never changes.
6. Only controllers change the network, the timetable and the incidents.
7. Every section joins loaded stations, and trains and incidents use only loaded sections.
8. Every station's and incident's editor is a member of staff.
9. Marking track as blocked, moving an end later or removing an end never hands a stop back to local
   staff, and never splits combined incidents. Marking with `since` blocks a section at no moment outside
   the request's period and its old blockage.
10. A train is loaded only if it departs from 22:00 UTC on the day before its service day, and before
    06:00 UTC on the day after. It may arrive later. Days that were saved before this rule stay as
    they are, and obstruct no other change.
11. No change adds a double, which is a train with the number and departure of one under another day.
    Doubles that were saved before this rule stay, and obstruct only a reload that keeps one. A train that
    old data has under a wrong day doesn't count as a double.
12. No admin can shut out an admin who was added after them.
13. Making room never takes down an announcement for a train that is still to run, is running, or was
    due at its terminus within the last six hours.
14. A refused request changes nothing, and lapses or expires nothing.
15. A reader sees all of an onward request's announcements or none of them, also after a crash.
16. A reload with `If-Match` never overwrites a change that its sender hasn't seen. So a tag changes just
    when what its route shows does, it never comes back even if the change is reverted, and no two days
    share one. The header has to list the current tag, in its quotes and not weak, and `*` gets 412. The
    412 comes after 401, 403 and the refusal of a body that can't be read, and before any other 400 or 409.
17. Data that an older build saved still opens, with the same replies.

## Other rules

### What an incident affects
- A blockage catches a leg if the train is due to leave the section at or after its start, and to enter
  it before its end. A train enters a section at the previous leg's `arrives`, or at `departs`. The
  service doesn't know about delays, so to catch a late train a controller gives an earlier start.
- Each leg is judged alone, and all the stops beyond a caught one are affected, however long after the
  end they are. A blockage with a future start takes its trains at once.
- A section is blocked in both directions. To block one track, load each track as its own section.
- Incidents overlap when they block the same section and each of those blockages starts before the other
  ends, when they catch the same train, or when their times at a station share a moment, even through
  different trains. So a hub can combine incidents that are far apart.
- An incident's time at a station runs from the earliest to the latest timetabled stop that it affects
  there, both included. Only stops beyond a caught leg count. If any of its blockages has no end, its
  time at every station that it affects has none. Its times are its own, whatever it's combined with.
- Of combined incidents, the one that was opened first leads, even if its blockage hasn't begun. They
  split into the ones that were opened, and one incident stays whole, however far apart its sections are.

### Changing an incident
- When a section is marked again, periods that only touch leave no gap, and without `since` an overdue
  blockage is extended from its old start. The 400 for a gap has the field `sections[N]`, for the first
  section that has one, and the 400 for a blockage that hasn't begun has the field `since`. The route's
  other refusals come before both.
- `until` may be in the past, but must be later than the request's start, or for a whole incident, than
  every one of its starts. Otherwise the reply is 400 with the field `until`. An unknown incident, or a
  section that it doesn't block, gets 404 first.
- Reopening a section lifts only that incident's blockage of it. Reopening its last section clears
  an incident, which is then gone.

### Announcements
- An announcement has at most 1,000 bytes.
- A train has no announcement where it only passes through. If it stops at a station twice it has
  one there, which is affected if either stop is.
- An announcement lapses when its stop gets another editor, moves between local and incident control
  (even if the editor is the same person), or leaves the timetable. Retiming a train doesn't end it, and
  one that its editor rewrites or withdraws isn't a lapse, however old.
- An onward request is refused as a write at its named station would be. `stations` and `skipped` list
  each station once, in the order of the route, and `skipped` is there even when it's empty. What it
  writes are ordinary announcements, each local or incident as its own stop is. A stop that the
  timetable adds later, or that becomes the caller's, gets nothing.
- Room is counted apart for two kinds of announcement, local and incident. A write at a stop that has
  none, while 10,000 or more of its kind are in force, first expires all of that kind whose train was due
  at its terminus more than six hours ago, even if an incident still holds it. Nothing else expires any.
  The write is then accepted if fewer than 10,000 remain, or if fewer than 12,000 remain and fewer than
  100 of them are the writer's, and otherwise gets 409 `too_many`. Withdrawing needs no room. An onward
  request is refused just if one of its stops would be, were they written one by one. It expires what
  those writes would, but never its own announcements. So 12,100 local and 12,099 incident ones can be in
  force, and a controller's change can take down all 24,199.

### The network and the timetable
- A network is refused (409 `in_use`) if it drops or moves track that a train uses or an incident blocks.
- A train's legs have to follow the track, never go back in time, and end with a stop.
- A timetable's 400 for a double has the field `trains[N].number` of the first, and comes after its
  other refusals.
- Codes and train numbers are 1 to 32 letters, digits or hyphens, and their case matters. A station's name
  and an incident's title have at most 200 bytes, and can't be blank.
- The limits are 2,000 stations, 5,000 sections, 15,000 trains and 32 MiB for a day's timetable, 15,000
  stops at one station in a day, 100 legs for a train, 300,000 legs over all days, and 200 open
  incidents of 500 sections each. A day stays loaded until it's replaced, as by an empty list.

### Staff
- Nobody signs up. Admins come only from `ADMIN_NAME`, and set people's passwords, so an admin could
  sign in as any of them. A staff name can't have an @, and its case doesn't matter.
- Removing a station's or an open incident's editor gets 409 `on_duty`, even for an admin whom the caller
  may not remove. Resetting their password shuts them out meanwhile, and leaves their announcements up.
- Removing or resetting an admin ends their sessions at once, and leaves the staff whom they added, with
  the passwords that they set. An admin gets 403 for doing that to themselves or to a later admin. Admins
  who were saved before there were ranks stay equals, and get 403 for each other.
- A restart changes nobody's standing. `ADMIN_NAME` adds nobody if it has named an admin before, even a
  removed one, or if a member of staff has that name.
