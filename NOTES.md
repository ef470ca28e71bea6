# Notes
README.md explains the words that are used here, and gives the rules that this page leaves out.

## Rules that must always hold
1. A student's sandbox is theirs alone. Nobody had it before them, and nobody gets it after them.
2. A host never holds more than fits, kept layers included, and a layer that its sandboxes share counts
   once.
3. A student is sent to the host with room that has the shortest estimated preparation left for them, going by
   the desk's latest reports and its own claims since. A host that's full of unclaimed sandboxes has room,
   even if they were built for a later class.
4. A student starts in a finished sandbox for their own course, and it's never taken away to make room.
5. A crash or a lost claim may delay a student, but once the trouble is over they start, if a host has room.
6. The report adds up: it counts every student, and every second of preparation as used or wasted.
7. Under `timetable` and `adapt`, a host never prepares more for a course's lessons than it could hold
   finished if it held nothing else, even when a class is divided afresh. That limit counts sandboxes that have
   only their lower layers. Any more that are waiting there don't count toward those lessons, and what no host
   could finish isn't begun. It's for each course alone, and a class that's due takes any lower layers that it
   can finish soonest, so a small host can prepare for one course and lose that work to another. `trade` and
   `seating` have no limit while there's time to move.
8. Dividing a class afresh never touches a student's sandbox, and never throws away work that has begun. It
   may add to a spare that has been worked on, but never undoes, evicts or moves one, so a host that comes back
   full of another course's spares gets none of the class. A download that has begun is work if a sandbox needs
   it, even a spare or one that took up a kept layer, so the host keeps a sandbox for it. A layer that's only
   being kept isn't work. If students have since taken the room that was counted on, the host begins fewer,
   and evicts nothing and lets no spare expire until its next plan, which may evict spares for what's missing.
9. The seating plan never gives a host more than fits at any moment, or its builder two shares at once.
10. Under `seating`, every student finds a finished sandbox, on any day when every seat has a place,
    there's no outage, the network is the default, and each student is counted toward a lesson, comes no
    earlier than its start and leaves while its space is still held.
11. A host never downloads a layer that it's keeping.
12. No layer outlasts its last sandbox by more than `keep_s`, rounded up to 0.1 s, even for a claim that
    arrives just then. So with `keep_s` at 0, none is kept.
13. When hosts trade on a day without faults, one that can't finish a booked class's sandbox passes it on, if
    another has room and the move would have it finished sooner than beginning afresh. That's so whatever the
    timing, even if it can't arrive before its lesson starts, and under `seating` for the seats that no share
    covers.
14. Apart from a share, a host never builds for a later lesson while it has unfinished work in hand for an
    earlier one. Students who have pressed Run come before both. But an earlier class takes no room from a
    later one that's also due, so on a full host each keeps the sandboxes that it has.
15. On the default network, time in which nobody is present, nothing is being prepared and no host is out
    costs next to nothing to simulate. Skipping it changes no report or trace, except by the messages' luck.

## Other rules
### Students and sandboxes
- The desk never fails.
- A sandbox is used from the moment that it's claimed. If the student never gets in, it's still
  destroyed, and not offered to anyone else.
- No room is held for a student with a large course, so later ones with smaller courses may keep
  taking it.
- A student who's refused or interrupted keeps their place in the desk's queue.
- A booking is a count and not a list of names, so anyone in that course may take a booked sandbox.
- A student who presses Run as their lesson starts has a seat, even if `grace_s` is 0.
- An unclaimed sandbox that changes course keeps the layers that both share, and the rest is undone and wasted.
- To make room for a student, spares go first, the least built first, and then the least urgent, which is the
  latest lesson's. Of spares that are as built, those that hold a download go last, for preparation too.
- A layer takes its space from when a sandbox first needs it, until it's neither needed nor kept.
- A host that can't hear the desk stops preparing, and keeps its students' sandboxes.

### Time and the report
- All nodes share one clock, which starts at 0 with every host empty. Arrivals, departures, outages
  and messages round up to 0.1 s, but the time that a layer takes doesn't.
- A startup wait runs from pressing Run until the desk hears that a sandbox is ready, unless its host
  has crashed by then. Students who gave up have no wait. Percentiles use the nearest rank.
- A student is interrupted if their host crashes or the desk gives up on it while they're in a
  sandbox, even if they leave before the desk notices the crash.
- A wait to restart is reported apart, and runs from the lost host's last report.
- "Lost claims" counts each claim message that the network dropped, including repeats.
- Setup is used if a student entered that sandbox, and a download is used if one ran on that layer.
  All else is wasted, including what's still waiting when the run ends.
- A download counts once, however often it's kept. If nobody ran on it, it's wasted under the heading of the
  last sandbox that needed it, even if a crash ends it. That's "never claimed" for a sandbox that changed
  course or moved.
- A run ends 5 s plus `max_delay_s` after the last student leaves or the last lesson stops expecting
  any, whichever is later, even if layers are still being kept. Memory includes those, and its mean is over
  the whole run.
- A school of the sizes in README.md has to be quick. A larger one is accepted, but can take hours.

### A host that comes back
- A host comes back when it's heard from after a crash, or after being unheard for longer than `silence_s`
  plus `max_delay_s`, which lost messages can also cause.
- A class is then divided afresh if its lesson hasn't started, and it wouldn't be finished by the start as it's
  divided. Its sandboxes on which no work has begun go where a new class's would. A class that would be in time
  stays where it is.
- Whether a class would be late counts its course's files, which aren't begun until `specialize_s`
  before it. Classes are judged earliest first, each once those before it have moved.

### Moves
- A sandbox stays promised, and outlasts `linger_s`, until it leaves or a plan no longer moves it. What needs
  its room is begun as it leaves. It gives way to a share, unless it's for a lesson whose course would fit on
  its new host.
- A move under rule 13 counts its time in transit only as far as the new host's builder would stand idle. Any
  other move has to be sooner with all of `move_s` added.
- Lower layers are moved when their class falls due. If they couldn't then arrive by its start, the limit in
  rule 7 holds for their kind from the last plan that's in time until it falls due, so they're moved or begun
  again then. That's unless one move takes as long as setting them all up.
- A class that falls due builds on lower layers that are on their way, if that's sooner. A sandbox that
  arrives at a host that has since filled up is lost.

### The order of lessons
- A lesson is earlier if it starts earlier, even if it has started and only latecomers are expected. Among
  lessons that start together, the most built sandboxes are finished first.
- Where lessons share a kind of sandbox, the earliest has those that could be finished soonest.
- A class is put ahead of a later lesson's queue on a host only with the sandboxes that would otherwise be late.
- A guess about walk-ins has no lesson. The most built go first, so it can be ahead of booked work, but never
  because a later lesson has been put back.

### Kept layers
- Under every policy, a host keeps a layer when the last sandbox that needs it goes or changes course. One
  that's only partly downloaded, or takes no time to download, goes at once.
- A sandbox that needs a kept layer skips none of its setup. The time starts afresh when the last such sandbox
  goes.
- Kept layers have only the room that the sandboxes leave, spares included. A host keeps each that still fits,
  taking first those that were needed last, and of those the first listed. It chooses once it has carried out
  all of a plan's orders, so one order doesn't cost the next its layers.
- The hosts' plans, like the desk's estimates, count a kept layer as downloaded if the host's latest report has
  it, though it may have gone since.
- A crash loses the kept layers, and being cut off doesn't.

### The seating plan
- It ignores arrivals, outages and kept layers.
- Lessons are placed earliest first, in file order on a tie, and nothing placed is moved.
- A share takes the builder for all the course's downloads, even those that the host may have, plus each
  sandbox's setup. It gets the latest unbroken stretch of free time that begins at 0 or later and ends at least
  10 s before the lesson. Stretches may touch, and one of no length clashes with none.
- A share holds its space from its stretch's beginning up to, but not including, `length_s` plus
  `grace_s` after the lesson starts.
- The host that can take most of a lesson's remaining seats takes those, the first listed on a tie. That
  repeats among the other hosts, until no seat remains or none can take one.

### Under `seating`
- A host takes on each share whole, course files and all, when it first plans at or after the stretch's
  beginning, whatever `prepare_s` and `specialize_s` say.
- A host builds its shares earliest lesson first, and before any other preparation, even for an earlier
  lesson. A share builds on spares, and on what the host has prepared for the same lesson, and evicts the rest
  if it needs the room.
- A share's sandboxes stay reserved until their lesson's grace ends, even if all of its students have come, or
  the host can't hear the desk.
- Only students and other shares make a host full. That's judged from 1 s plus `max_delay_s` after the
  stretch begins, since an earlier class may stay until it does.
- A host is behind for the seats that it wouldn't finish by the lesson, after its students and its
  earlier lessons. It keeps those that no other host would finish sooner, and drops the rest unless it
  has begun them.
- A download or setup that another host did for a lesson counts toward the class, so a host that comes back
  builds only what's missing. What's left from another lesson or from walk-ins doesn't count, and seats on
  which no work has begun go back to their own host.
- For the desk's ties, a host has a seat left until as many of the lesson's students as its share have been
  sent there. One who's refused or sent on gives their seat back, and one who leaves doesn't.
