# Reviews
Bugs 1 to 6 have since been fixed. The seven cases for the owner stay as they are, and README.md warns of each.

## 2027-01-09, at 7714108
Two bugs. Unless it gives its own, each input below also has the `sandbox_mb` and `layers` of
examples/morning.json. All use the default seed.

### Bug 1: under `trade`, a full host destroys the sandboxes that it was to pass on
So adding a host makes a booked class wait, on a day with no faults.

    "hosts": [{"name": "ash", "mb": 12000}, {"name": "birch", "mb": 3500}],
    "timetable": [{"course": "data-science", "start_s": 600, "booked": 30}],
    "arrivals": [{"course": "data-science", "at_s": 600, "students": 30, "spread_s": 0}]

- **Right answer:** a mean wait of about 0.2 s and no waste, as with ash alone, and as under `timetable` and
  `adapt` with both hosts. README.md says that `trade` moves unused sandboxes to the hosts that can finish
  them soonest. It's spared the limit in rule 7 only because "it can move what a small host builds", and the
  ticket that said so (647712e) calls it a fault when adding hosts makes a booked class wait longer.
- **What it did:** a mean wait of 10.9 s, a longest of 51.6 s, 52 s wasted and **0 sandboxes moved**. Birch
  builds 15 up to python and can finish 2. The other 13 are gone at 540.5, and ash begins 13 from nothing at
  542.5.

It can also go round in circles:

    "hosts": [{"name": "ash", "mb": 12000}, {"name": "birch", "mb": 1500}],
    "timetable": [{"course": "data-science", "start_s": 600, "booked": 30},
                  {"course": "data-science", "start_s": 840, "booked": 20}],
    "arrivals": [{"course": "data-science", "at_s": 600, "students": 30, "spread_s": 0},
                 {"course": "data-science", "at_s": 840, "students": 20, "spread_s": 0}]

At 540.5 birch replaces its 7 built sandboxes with 7 new ones of the same kind. Then it throws one away and
begins another **every 2 s until the lesson**, and sends none to ash for that class. The mean wait is 2.3 s,
the longest is 28.6 s, and 99 s is wasted. With ash alone, or under `adapt`, those are 0.2, 0.6 and 0. A second
host of 1,500 MB makes them 7.8, 56.6 and 198. Generated days showed the same circling under `seating`, for
seats that no share covers.

### Bug 2: dividing a class afresh throws away a finished sandbox
With `--policy timetable --trace`:

    "hosts": [{"name": "ash", "mb": 6000}, {"name": "birch", "mb": 2000}],
    "timetable": [{"course": "web", "start_s": 80, "booked": 15},
                  {"course": "web", "start_s": 150, "booked": 30}],
    "outages": [{"host": "ash", "kind": "cut_off", "at_s": 39, "for_s": 15}]

- **Right answer:** birch loses no work when ash is heard from again. Rule 8 says that dividing afresh "never
  throws away work that has begun", and NOTES.md that it never evicts a spare that has been worked on.
- **What it did:** at 54.5 birch is full, with 10 finished web sandboxes and one that's 0.5 s in. The trace
  says `birch/0.19 is begun for node`, and a finished one (3.5 s) is evicted to make room. The trace has no line
  for an eviction, but `ledger.run_and_watch` shows `:wasted` for it then. Without dividing afresh, that plan
  would have begun and evicted nothing on birch.

This loses setup, so it's more than the open question in NOTES.md, which is about a download. It's rare and
small: 33 times in a search of tens of thousands of days like this one. A whole download can go too. Here, at
100.5, ash begins 15 sandboxes and loses its 40 s download of `a`. Without dividing afresh it would begin 13
and keep that.

    {"sandbox_mb": 300, "timing": {"grace_s": 0},
     "layers": [{"name": "a", "mb": 100, "download_s": 40, "setup_s": 0},
                {"name": "b", "mb": 100, "download_s": 20, "setup_s": 7},
                {"name": "c", "on": "b", "mb": 0, "download_s": 0, "setup_s": 0.3}],
     "hosts": [{"name": "ash", "mb": 5000}, {"name": "birch", "mb": 1500},
               {"name": "elm", "mb": 500}, {"name": "fir", "mb": 800}],
     "timetable": [{"course": "a", "start_s": 100, "booked": 22}, {"course": "c", "start_s": 120, "booked": 20}],
     "arrivals": [{"course": "b", "at_s": 100, "students": 3, "spread_s": 0, "stay_s": 1}],
     "outages": [{"host": "birch", "kind": "crash", "at_s": 60, "for_s": 40}]}

### For the owner to decide
These follow NOTES.md, but can hurt a student. All arrivals have `spread_s` 0.
- **A kept layer gives way to preparation that could wait.** One host has 3,500 MB, `keep_s` is 60, and
  data-science students come at 10 and 140 s and stay 100 s. Under `cold` the second waits 4.7 s. Under
  `timetable`, one web seat booked for 420 s pushes the layer out at 120.5, and they wait 49.7 s.
- **For up to a second, the desk counts a layer that has gone.** Hosts have 8,000 and 3,600 MB, under `cold`
  with `keep_s` 60. A data-science student stays from 10 to 110 s, and one for loops comes at 20 s. Another for
  data-science at 170.5 s is sent to the first host "with 4.5 s to go", and waits 62.7 s. At 171.2 s they'd
  go to the second, and wait 49.7 s. A wrong estimate like that also follows a departure when `keep_s` is 0.
- **`seating` can be far worse than the other policies, even `cold`.** Hosts have 6,000 and 2,000 MB, with 20
  for web at 600 s and 10 for data-science at 660 s, who all come. The plan puts web on the large host, which
  leaves 7 data-science seats with no place. The mean wait is 130.4 s, against 0.2 s under `trade` and 48.0 s
  under `cold`. `--seats` does warn of it.

### Tried, with nothing found
- Rule 10, on about 120,000 generated days that go to plan, with tight hosts, overlapping lessons, kept layers,
  latecomers and students who leave at the last moment.
- Panics, overfull hosts and negative figures, on 10,000 days of crashes, cut-offs and lost, late and repeated
  messages, under all five policies.
- `--seats` against a planner written from the ticket, on 1,500 days.
- A host that comes back before a class of 140, with 480 mixes of outage and delay.
- A file that's cut short, doubled, linked or piped, repeated and misspelled keys, control characters in names,
  no layers, the largest sizes and times, a crowd of a million, and a full disk.
- The school in test/large.sh took 8 s under `trade`, and 27 s with its lessons nine hours into the day.

## 2027-01-09, again, at 08e604d
Four more bugs, numbered on from those above, which are still open. The inputs have the `sandbox_mb` and
`layers` of examples/morning.json, and use the default seed.

### Bug 3: `trade` moves nothing once a move takes as long as the setup that it saves
This is the fleet from the ticket about small hosts (647712e). No host is full, so it isn't bug 1.

    "hosts": [{"name": "ash", "mb": 12000}, {"name": "birch", "mb": 3000},
              {"name": "cedar", "mb": 3000}, {"name": "elm", "mb": 3000}],
    "timetable": [{"course": "data-science", "start_s": 600, "booked": 20}],
    "arrivals": [{"course": "data-science", "at_s": 600, "students": 20, "spread_s": 0}],
    "timing": {"move_s": 4}

- **Right answer:** a mean wait of 0.2 s, as with ash alone, and as under `timetable`, `adapt` and `seating`.
  Ash spends 45 s downloading the course from 540.5, so a 4 s move would delay nothing. With `move_s` at 3.9,
  `trade` moves 15 sandboxes and gives 0.2 s. README.md says that it moves them to the hosts that can finish
  them soonest, and the ticket calls it a fault when adding hosts makes a booked class wait longer.
- **What it did:** a mean wait of **18.7 s**, a longest of 55.6 s, 99 s wasted and 0 sandboxes moved. The 18.7
  and the 99 are the very figures that the ticket complained of. The small hosts build 15 sandboxes that they
  can't finish and never pass on, and ash begins 15 from nothing at 540.5.

The default `move_s` does it too, if the lower layers are quick. Leave out `timing`, and set `setup_s` to 0.2
for linux and 0.8 for python. Then `trade` moves none, and has a mean of 2.3 s, a longest of 10.6 s and 54 s
wasted, against 0.2, 0.2 and 0 under `adapt`.

### Bug 4: with `linger_s` at 0, `trade` loses every sandbox that it was to move
Take bug 3's input, with `"timing": {"linger_s": 0}` instead.

- **Right answer:** a mean wait of 0.2 s and 15 moves, as with `linger_s` at 0.1. That setting is how long a
  spare is kept, and these sandboxes were built for a booked class that's a minute off.
- **What it did:** a mean wait of **18.7 s**, a longest of 55.6 s, 99 s wasted and 0 sandboxes moved. Unlike in
  bug 3, ash holds off for 2 s, gets nothing, and begins 15 from nothing at 542.5.

### Bug 5: a host puts a later lesson first, and makes an earlier class late
It's so under `timetable`, `adapt` and `trade`, with one host, room to spare and no faults.

    "hosts": [{"name": "ash", "mb": 12000}],
    "timetable": [{"course": "web", "start_s": 600, "booked": 60},
                  {"course": "data-science", "start_s": 620, "booked": 1}],
    "arrivals": [{"course": "web", "at_s": 600, "students": 60, "spread_s": 0},
                 {"course": "data-science", "at_s": 620, "students": 1, "spread_s": 0}]

- **Right answer:** everyone waits 0.2 s. Web's course files take from 540.5 to 573.5, and data-science's would
  then be done at 619.0, so there's time for both. No rule lets a later lesson go first, except for a share under
  `seating`. It does give 0.2 s for all if python's `setup_s` is 1, which changes no work after 540.5.
- **What it did:** the host leaves web unfinished for the later lesson's 45 s download. At 600, **24 of the 60
  web students find no finished sandbox**. Web's mean wait is 2.7 s, and its longest 12.2 s. With the second
  lesson at 610, they're 6.3 s and 19.1 s.

### Bug 6: a week's run takes minutes, even when nothing happens in it
Take 50 hosts of 16,000 MB, no timetable, and one student at nine on Friday morning:

    "arrivals": [{"course": "web", "at_s": 378000, "students": 1}]

- **Right answer:** seconds. README.md allows times of up to a week and gives about 10 s for 5,000 students on
  50 hosts, and NOTES.md says that a school of those sizes has to be quick. Neither warns that idle time costs
  anything. With that student at 10 s, `trade` takes 0.4 s.
- **What it did:** **195 s** with `--policy trade`, and 17 s with `cold`. `timetable` and `seating` took about
  four minutes each on a like input, on a busy machine, and the plain command runs all five. A real day, with
  50 lessons of 100 from nine to five, took about a minute under `trade` and again under `seating`.

### For the owner to decide
These look deliberate, but README.md and NOTES.md don't warn of them. All arrivals have `spread_s` 0.
- **A guess about walk-ins undoes a booked class's work,** though a real student never may. One host has 30,000
  MB, 20 are booked for data-science at 600 s and all come, and 20 walk in for web at 530 s. `adapt` undoes 60 s
  of the class's setup for web students who never come. The class's mean wait is 94.0 s, against 57.5 s under
  `timetable`. Even 15 walk-ins at 510 s take 40 booked for loops from 0.2 s to 3.4 s, on 12,000 MB.
- **The queue's order is lost on the way to the host.** Claims that are sent together arrive in any order, even
  on the default network, and are built in that order. One host has 1,900 MB, under `cold` with `keep_s` 60. Ten
  web students come at 10 s and one at 20 s, all to stay 100 s, and nine more come at 105 s. At 110.2 the one
  who has waited 90 s is sent first, "with 3.5 s to go". They're put behind all nine and give up, as they did
  for 8 seeds of 10.
- **A `prepare_s` below `specialize_s` is silently ignored.** With `prepare_s` at 0, a lesson at 600 s is still
  begun at 540.5. So trying 60, 30, 10 and 0 gives the same waits, as if no lead time were needed.
- **`seating` puts a whole class on one host, so one outage costs more.** Two hosts have 30,000 MB, 80 are booked
  for data-science at 600 s and come within 5 s, and the first host is down from 510 s on. The mean wait is
  153.0 s, against 35.1 s under `trade`.

### Tried, with nothing found
- The report's counts and waits against my own sums from the trace, under all five policies, on 12,000 generated
  days with random trees of layers, half of them with faults. None panicked.
- The policies against each other, on 12,000 more days with walk-ins, an outage, or a slow or lossy
  network. I looked into the worst cases only.
- Delays of up to 60 s, times that fall between ticks or microseconds, a byte order mark, and odd or repeated
  options and seeds.
- 5,000 students as one class, as walk-ins after 5,000 no-shows, in 1,000 courses and in 1,000 lessons. Each
  took under a minute for a policy. With `silence_s` at 1 and 30% loss, a school that large took two minutes.
