# Notes

## Open questions
The brief is silent on these. Each says what the service does until the owner decides.

- **When do incidents overlap?** When they block the same section, catch the same train, or affect
  the same station, even through different trains. A station then hears one incident editor, but a
  hub such as Utrecht can combine incidents that are far apart.
- **Do combined incidents count as one?** Yes. Their editor speaks for a train that any of them
  catches, and for no other train.
- **Whose editor leads?** That of the incident that was opened first.
- **Are stations before a blockage affected?** No. The brief says "downstream", so even the last
  station before it stays with its local editor.
- **Which runs does a blockage catch?** Every loaded train that isn't timetabled to have left the
  section before the blockage began, tomorrow's included. The service doesn't know about delays, so
  to catch a late train a controller gives the blockage an earlier start.

## Rules that must always hold
1. Each train's announcement at each station has exactly one responsible editor, and nobody else
   can write or withdraw it.
2. An incident grants nothing over a train that avoids its blocked sections.
3. Clearing one incident never releases something that another still affects.
4. Incidents that overlap have one editor, and incidents that nothing links any more have their own.
5. An announcement that has lost its authority is never shown as current again, and is always listed.
6. Only controllers change the network, the timetable and the incidents.
