# Reviews

## 2027-01-09, at 7714108
Two bugs. Unless it gives its own, each input below also has the `sandbox_mb` and `layers` of
examples/morning.json. All use the default seed.

### Bug 1: under `trade`, a full host destroys the sandboxes that it was to pass on
So adding a host makes a booked class wait, on a day with no faults.

    "hosts": [{"name": "ash", "mb": 12000}, {"name": "birch", "mb": 3500}],
    "timetable": [{"course": "data-science", "start_s": 600, "booked": 30}],
    "arrivals": [{"course": "data-science", "at_s": 600, "students": 30, "spread_s": 0}]

- **Right answer:** a mean wait of about 0.2 s and no waste, as with ash alone, and as under `timetable` and
  `adapt` with both hosts. README.md says that `trade` moves unused sandboxes to the hosts that can finish
  them soonest. It's spared the limit in rule 7 only because "it can move what a small host builds", and the
  ticket that said so (647712e) calls it a fault when adding hosts makes a booked class wait longer.
- **What it did:** a mean wait of 10.9 s, a longest of 51.6 s, 52 s wasted and **0 sandboxes moved**. Birch
  builds 15 up to python and can finish 2. The other 13 are gone at 540.5, and ash begins 13 from nothing at
  542.5.

It can also go round in circles:

    "hosts": [{"name": "ash", "mb": 12000}, {"name": "birch", "mb": 1500}],
    "timetable": [{"course": "data-science", "start_s": 600, "booked": 30},
                  {"course": "data-science", "start_s": 840, "booked": 20}],
    "arrivals": [{"course": "data-science", "at_s": 600, "students": 30, "spread_s": 0},
                 {"course": "data-science", "at_s": 840, "students": 20, "spread_s": 0}]

At 540.5 birch replaces its 7 built sandboxes with 7 new ones of the same kind. Then it throws one away and
begins another **every 2 s until the lesson**, and sends none to ash for that class. The mean wait is 2.3 s,
the longest is 28.6 s, and 99 s is wasted. With ash alone, or under `adapt`, those are 0.2, 0.6 and 0. A second
host of 1,500 MB makes them 7.8, 56.6 and 198. Generated days showed the same circling under `seating`, for
seats that no share covers.

### Bug 2: dividing a class afresh throws away a finished sandbox
With `--policy timetable --trace`:

    "hosts": [{"name": "ash", "mb": 6000}, {"name": "birch", "mb": 2000}],
    "timetable": [{"course": "web", "start_s": 80, "booked": 15},
                  {"course": "web", "start_s": 150, "booked": 30}],
    "outages": [{"host": "ash", "kind": "cut_off", "at_s": 39, "for_s": 15}]

- **Right answer:** birch loses no work when ash is heard from again. Rule 8 says that dividing afresh "never
  throws away work that has begun", and NOTES.md that it never evicts a spare that has been worked on.
- **What it did:** at 54.5 birch is full, with 10 finished web sandboxes and one that's 0.5 s in. The trace
  says `birch/0.19 is begun for node`, and a finished one (3.5 s) is evicted to make room. The trace has no line
  for an eviction, but `ledger.run_and_watch` shows `:wasted` for it then. Without dividing afresh, that plan
  would have begun and evicted nothing on birch.

This loses setup, so it's more than the open question in NOTES.md, which is about a download. It's rare and
small: 33 times in a search of tens of thousands of days like this one. A whole download can go too. Here, at
100.5, ash begins 15 sandboxes and loses its 40 s download of `a`. Without dividing afresh it would begin 13
and keep that.

    {"sandbox_mb": 300, "timing": {"grace_s": 0},
     "layers": [{"name": "a", "mb": 100, "download_s": 40, "setup_s": 0},
                {"name": "b", "mb": 100, "download_s": 20, "setup_s": 7},
                {"name": "c", "on": "b", "mb": 0, "download_s": 0, "setup_s": 0.3}],
     "hosts": [{"name": "ash", "mb": 5000}, {"name": "birch", "mb": 1500},
               {"name": "elm", "mb": 500}, {"name": "fir", "mb": 800}],
     "timetable": [{"course": "a", "start_s": 100, "booked": 22}, {"course": "c", "start_s": 120, "booked": 20}],
     "arrivals": [{"course": "b", "at_s": 100, "students": 3, "spread_s": 0, "stay_s": 1}],
     "outages": [{"host": "birch", "kind": "crash", "at_s": 60, "for_s": 40}]}

### For the owner to decide
These follow NOTES.md, but can hurt a student. All arrivals have `spread_s` 0.
- **A kept layer gives way to preparation that could wait.** One host has 3,500 MB, `keep_s` is 60, and
  data-science students come at 10 and 140 s and stay 100 s. Under `cold` the second waits 4.7 s. Under
  `timetable`, one web seat booked for 420 s pushes the layer out at 120.5, and they wait 49.7 s.
- **For up to a second, the desk counts a layer that has gone.** Hosts have 8,000 and 3,600 MB, under `cold`
  with `keep_s` 60. A data-science student stays from 10 to 110 s, and one for loops comes at 20 s. Another for
  data-science at 170.5 s is sent to the first host "with 4.5 s to go", and waits 62.7 s. At 171.2 s they'd
  go to the second, and wait 49.7 s. A wrong estimate like that also follows a departure when `keep_s` is 0.
- **`seating` can be far worse than the other policies, even `cold`.** Hosts have 6,000 and 2,000 MB, with 20
  for web at 600 s and 10 for data-science at 660 s, who all come. The plan puts web on the large host, which
  leaves 7 data-science seats with no place. The mean wait is 130.4 s, against 0.2 s under `trade` and 48.0 s
  under `cold`. `--seats` does warn of it.

### Tried, with nothing found
- Rule 10, on about 120,000 generated days that go to plan, with tight hosts, overlapping lessons, kept layers,
  latecomers and students who leave at the last moment.
- Panics, overfull hosts and negative figures, on 10,000 days of crashes, cut-offs and lost, late and repeated
  messages, under all five policies.
- `--seats` against a planner written from the ticket, on 1,500 days.
- A host that comes back before a class of 140, with 480 mixes of outage and delay.
- A file that's cut short, doubled, linked or piped, repeated and misspelled keys, control characters in names,
  no layers, the largest sizes and times, a crowd of a million, and a full disk.
- The school in test/large.sh took 8 s under `trade`, and 27 s with its lessons nine hours into the day.
