# Reviews

## 2027-01-08, at 31f42a1
**No bug found.** Tried against the built server:
- 8,000 random steps on a network with loops, over two days and 20 kills. Every stop's editor and
  announcement, every lead and every lapse matched a separate model of NOTES.md's rules.
- 2,500 single and onward writes around the limit of 10,000, against writing their stops one by one.
- Onward requests racing takeovers and readers, through 25 kills. None was seen in part or lost.
- One change that took down 24,198 announcements and saved a 32 MiB timetable and 200 incidents (1.6 s).
  With 22 callers at once on 300,000 caught legs, the slowest reply took 2.4 s.
- Odd names, texts, paths, dates and queries; strangers; an idempotency key repeated after a restart;
  1,200 staff; a second server on the same data; data files cut short; and README.md's example.

### For the owner to decide
Each of these was seen, and follows NOTES.md, but could hurt passengers or staff. The line is ASD, BKL,
UT, ED, AH. Lotte is its local editor, and Ina's incident blocks BKL-UT.

1. **A train can be "on time" and "not running" at once.** Lotte sends "Op tijd" from ASD onward. The
   incident opens, and Ina sends "Rijdt niet" from UT onward. ASD and BKL still say "Op tijd", and Ina
   gets 403 at BKL. Should an incident also take a caught train's earlier stops?
2. **An onward request skips other editors' stops, and still gets 200.** If ED has its own editor, who
   wrote "Op tijd", Lotte's "Rijdt niet" from ASD onward leaves that up. The only sign is that `stations`
   lacks ED. The ticket asked for every later stop. This is the first open question in NOTES.md.
3. **A late train isn't caught.** One that was due at UT a minute before the incident opened stays local,
   though it may be stuck on the section. The controller has to know to give an earlier `since`.
4. **Works that overrun catch no more trains.** With `until` past and the track not reopened, the next
   train still says "Op tijd" at UT. Only the incident's `overdue` warns of it.
5. **Tomorrow's works can lead today's fault.** Wim has works on UT-ED tomorrow. Ina's incident opens now
   with no end, and today's trains go to Wim, who may be off duty.
6. **Marking a section for two periods blocks the time between.** Ina's blocks BKL-UT for half an hour
   today, and is marked again for half an hour tomorrow. She then gets a train six hours from now, which
   meets neither period.
7. **One incident's editor can use up another's room.** After 100 onward requests of 100 stops, an
   unrelated incident's editor could announce only 20 of 26 five-stop trains, and then got 409 `too_many`.
   That's 100 stops, and the ticket's two-hour fault needed 148.
8. **A stranded train can lose its announcement.** In that full room, "Gestrand" expired for a train that
   was due nearly eight hours ago, though its incident was still open.
9. **Correcting a start removes the end.** A `PUT` on a section with only `since` took over a later
   train, and lapsed its local announcements.
10. **Retiming keeps announcements.** A train that was reloaded an hour later still said "Op tijd".
11. **Removing an admin leaves the accounts that they made.** A controller whom the removed admin had
    added kept their session, and made themselves UT's editor.
