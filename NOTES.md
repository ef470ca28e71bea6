# Notes

## Open questions about the spec
- **May dividing a class afresh undo or evict a spare that has been worked on?** A new class would, but
  rule 8 says that no begun work is thrown away, so here it only adds to spares, and moves none. So a
  host that comes back full of another course's spares gets no share. The alternative is to let
  spares give way as usual.
- **Should a host's limit also count the other courses that it prepares for?** Here it's for each course
  alone, and a class that's due takes any lower layers that it can finish soonest. So with two courses
  at once, a small host can still prepare for one and then lose that work to the other. Ten for
  data-science and twenty for loops, all at 600 s, wait 0.2 s on one host of 12,000 MB, and 10.1 s if
  one of 3,500 is added.

## Rules that must always hold
1. My sandbox is mine alone. Nobody had it before me, and nobody gets it after me.
2. A host never holds more than fits, and a layer that its sandboxes share counts once.
3. I'm sent to the host with room that has the shortest estimated preparation left for me.
4. I start in a finished sandbox for my own course, and it's never taken away to make room.
5. A crash or a lost claim may delay me, but once the trouble is over I start, if a host has room.
6. The report adds up: it counts every student, and every second of preparation as used or wasted.
7. Under `timetable` and `adapt`, a host never prepares more for a course's lessons than it could hold
   finished.
8. Dividing a class afresh never touches a student's sandbox, and never throws away work that has begun.

## Other rules
- One front desk sends students to hosts, going by what those last reported. It never fails.
- A host that's full of unclaimed sandboxes has room. They give way to a student, even if they were
  built for a later class.
- A sandbox is used from the moment that it's claimed. If the student never gets in, it's still
  destroyed, and not offered to anyone else.
- The desk can't tell a silent host from one that has crashed, so its students restart elsewhere, in new
  sandboxes.
- No room is held for a student with a large course, so later ones with smaller courses may keep
  taking it.
- A school of the sizes in README.md has to be quick. A larger one is accepted, but can take hours.
- The limit in rule 7 counts lower layers too, and is what the host could hold if it held nothing else.
  It's for each course, and `trade` has none. Any more that are waiting there don't count toward those
  lessons, and what no host could finish isn't begun.
- When a host is heard from again before a lesson starts, and the class as it's divided wouldn't be
  finished by then, its sandboxes on which no work has begun are divided afresh, as a new class's would
  be and within that limit. A class that would be in time stays where it is.
- A host is heard from again if it has crashed, or was unheard for longer than `silence_s` plus
  `max_delay_s`, which lost messages can also cause.
- Whether a class would be late counts its course's files, which aren't begun until `specialize_s`
  before it. Classes are judged earliest first, each once those before it have moved.
- A download is work too, so a host keeps a sandbox for each one that it has begun.
- The shortest estimate is by the desk's latest reports, plus its own claims since. A tie goes to the
  host that's listed first.
- Students who fit nowhere wait in the order that they came, and don't hold up those who do fit. One
  who's refused or interrupted keeps that place.
- A booking is a count and not a list of names, so anyone in that course may take a booked sandbox.
- A student who presses Run as their lesson starts has a seat, even if `grace_s` is 0.
- An unclaimed sandbox can change course. It keeps the layers that both share, and the rest is undone
  and wasted. A student never undoes one that's still expected to be needed, but may evict it for room.
- To make room for a student, spares go first, the least built first, and then the least urgent.
- A layer takes its space from when a sandbox first needs it, and goes with the last one that does.
- A host that can't hear the desk stops preparing, and keeps its students' sandboxes.
- All nodes share one clock, which starts at 0 with every host empty. Arrivals, departures, outages
  and messages round up to 0.1 s, but the time that a layer takes doesn't.
- A startup wait runs from pressing Run until the desk hears that a sandbox is ready, unless its host
  has crashed by then. Students who gave up have no wait, and are counted on their own line.
  Percentiles use the nearest rank.
- A student is interrupted if their host crashes or the desk gives up on it while they're in a
  sandbox, even if they leave before the desk notices the crash.
- A wait to restart is reported apart, and runs from the lost host's last report.
- "Lost claims" counts each claim message that the network dropped, including repeats.
- Setup is used if a student entered that sandbox, and a download is used if one ran on that layer.
  All else is wasted, including what's still waiting when the run ends.
- A run ends 5 s plus `max_delay_s` after the last student leaves or the last lesson stops expecting
  any, whichever is later. Mean memory is over the whole run.
