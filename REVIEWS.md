# Reviews

## 2027-01-08, at 31f42a1
**No bug found.** Tried against the built server:
- 8,000 random steps on a network with loops, over two days and 20 kills. Every stop's editor and
  announcement, every lead and every lapse matched a separate model of NOTES.md's rules.
- 2,500 single and onward writes around the limit of 10,000, against writing their stops one by one.
- Onward requests racing takeovers and readers, through 25 kills. None was seen in part or lost.
- One change that took down 24,198 announcements and saved a 32 MiB timetable and 200 incidents (1.6 s).
  With 22 callers at once on 300,000 caught legs, the slowest reply took 2.4 s.
- Odd names, texts, paths, dates and queries; strangers; an idempotency key repeated after a restart;
  1,200 staff; a second server on the same data; data files cut short; and README.md's example.

### For the owner to decide
Each of these was seen, and follows NOTES.md, but could hurt passengers or staff. The line is ASD, BKL,
UT, ED, AH. Lotte is its local editor, and Ina's incident blocks BKL-UT.

1. **A train can be "on time" and "not running" at once.** Lotte sends "Op tijd" from ASD onward. The
   incident opens, and Ina sends "Rijdt niet" from UT onward. ASD and BKL still say "Op tijd", and Ina
   gets 403 at BKL. Should an incident also take a caught train's earlier stops?
2. **An onward request skips other editors' stops, and still gets 200.** If ED has its own editor, who
   wrote "Op tijd", Lotte's "Rijdt niet" from ASD onward leaves that up. The only sign is that `stations`
   lacks ED. The ticket asked for every later stop. This is the first open question in NOTES.md.
3. **A late train isn't caught.** One that was due at UT a minute before the incident opened stays local,
   though it may be stuck on the section. The controller has to know to give an earlier `since`.
4. **Works that overrun catch no more trains.** With `until` past and the track not reopened, the next
   train still says "Op tijd" at UT. Only the incident's `overdue` warns of it.
5. **Tomorrow's works can lead today's fault.** Wim has works on UT-ED tomorrow. Ina's incident opens now
   with no end, and today's trains go to Wim, who may be off duty.
6. **Marking a section for two periods blocks the time between.** Ina's blocks BKL-UT for half an hour
   today, and is marked again for half an hour tomorrow. She then gets a train six hours from now, which
   meets neither period.
7. **One incident's editor can use up another's room.** After 100 onward requests of 100 stops, an
   unrelated incident's editor could announce only 20 of 26 five-stop trains, and then got 409 `too_many`.
   That's 100 stops, and the ticket's two-hour fault needed 148.
8. **A stranded train can lose its announcement.** In that full room, "Gestrand" expired for a train that
   was due nearly eight hours ago, though its incident was still open.
9. **Correcting a start removes the end.** A `PUT` on a section with only `since` took over a later
   train, and lapsed its local announcements.
10. **Retiming keeps announcements.** A train that was reloaded an hour later still said "Op tijd".
11. **Removing an admin leaves the accounts that they made.** A controller whom the removed admin had
    added kept their session, and made themselves UT's editor.

## 2027-01-08, at 16fe9d6
**No bug found.** This second review looked where the first didn't. Tried against the built server:
- Data that two older builds (4bf0af4 and ed3d6fc) saved in 7,500 random steps, opened by this one through
  kills as it started. Every reply was as before, and stayed the same as ed3d6fc's for 1,200 more steps
  side by side. Old data with a full room and two admins also followed today's rules.
- 60 service days loaded, disrupted and emptied, leaving 1,188,000 lapses. Readers who followed
  `GET /lapses` meanwhile, through six kills, got each once. Paging back from the newest gave the same
  list. Memory stayed under 150 MB, and the slowest change took 0.7 s.
- 40 kills and stops around a takeover of 10,000 announcements. Each was saved whole or not at all, and a
  retry with its idempotency key left one incident. So did 16 requests at once with one key.
- The largest change, with texts of line breaks or NULs, and with 300,000 legs (2.8 s at most). It peaks at
  about 540 MB, and works with `STET_MEMORY` at 1 GiB. At 512 MiB it gets 503, and nothing lapses.
- A controller who is removed, reset or logged out halfway through an upload; a name that's hired again;
  an admin named by an email address; and an `ADMIN_NAME` that's taken, or is a removed admin's in capitals.
- Disk writes that fail and then recover, and a data folder that's a link, or is replaced while in use.

### For the owner to decide
Each of these was seen, and breaks no written rule, but could hurt. The line and Lotte are as above.

12. **Two controllers can undo each other's timetable.** Changing one train means sending the whole day.
    One controller read the day, another added train 3, and the first sent their copy back. Both got 200.
    Train 3 was gone, and its five announcements lapsed. `If-Match` is ignored. An old copy of the network
    likewise undid UT's new editor. Should a stale copy be refused?
13. **Cutting a train short takes down its "Rijdt niet".** Ina announced that from UT onward. A controller
    then reloaded the train to end at BKL. All three lapsed as `stop_removed`, and writing at UT got 404, so
    nobody can tell those stations that it's cancelled. Controllers have to leave cancelled stops loaded.
14. **Clearing the lead silences stops that are still disrupted.** Ina's incident on BKL-UT led a later
    one on UT-ED. Clearing hers lapsed "Rijdt niet" at ED and AH as `editor_changed`, though UT-ED was
    still blocked. They show nothing until the other editor writes.
15. **Extending tomorrow's works can start them now.** They were marked again with just a later `until`,
    as README.md's "the same for longer" invites. The missing `since` meant now, so they took tonight's
    train and lapsed three of its announcements. Should a section that's already marked keep its start?
16. **Bringing an incident's end forward can take more stops.** It blocked ASD-BKL until 08:20, and ED-AH
    until 11:40. Setting its `until` to 11:30 also extended ASD-BKL, and took the 09:00 train at BKL, UT and ED.
17. **On a round trip, an onward request also changes earlier stops.** A train runs ASD, BKL, UT, BKL, ASD.
    "Rijdt niet" from UT onward showed at all five stops, including the two departures that do run. The
    ticket asks for one announcement at each station.
18. **A night train can be loaded twice.** One that leaves at 23:30 UTC was accepted under both its own
    date and the next. It then said "Op tijd" under one, and "Rijdt niet" under the other.
19. **A stolen account's announcements outlast a password reset.** Lotte's stayed up, and the admin got 403
    for withdrawing one. Someone has to sign in as her, or give her stations another editor.
20. **`GET /healthz` says `ok` while nothing can be saved.** With the data folder replaced, opening an
    incident got 503 for all of the 100 s that it was tried, and the check stayed 200. The log does warn.
