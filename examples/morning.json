{
  "sandbox_mb": 100,
  "layers": [
    {"name": "linux", "mb": 500, "download_s": 8, "setup_s": 1},
    {"name": "python", "on": "linux", "mb": 300, "download_s": 5, "setup_s": 3},
    {"name": "node", "on": "linux", "mb": 250, "download_s": 4, "setup_s": 2},
    {"name": "loops", "on": "python", "mb": 20, "download_s": 1, "setup_s": 0.3},
    {"name": "data-science", "on": "python", "mb": 2500, "download_s": 45, "setup_s": 0.5},
    {"name": "web", "on": "node", "mb": 150, "download_s": 3, "setup_s": 0.5}
  ],
  "hosts": [
    {"name": "ash", "mb": 12000},
    {"name": "birch", "mb": 6000},
    {"name": "cedar", "mb": 6000},
    {"name": "elm", "mb": 6000}
  ],
  "timetable": [
    {"course": "web", "start_s": 300, "booked": 30},
    {"course": "loops", "start_s": 600, "booked": 60},
    {"course": "web", "start_s": 1200, "booked": 40}
  ],
  "arrivals": [
    {"course": "data-science", "at_s": 10, "students": 2, "stay_s": 1100},
    {"course": "web", "at_s": 300, "students": 28},
    {"course": "loops", "at_s": 600, "students": 25},
    {"course": "data-science", "at_s": 670, "students": 30, "spread_s": 60, "stay_s": 400},
    {"course": "web", "at_s": 1200, "students": 40}
  ],
  "outages": [
    {"host": "cedar", "kind": "crash", "at_s": 560, "for_s": 60},
    {"host": "elm", "kind": "cut_off", "at_s": 1202, "for_s": 30}
  ],
  "network": {"loss_percent": 5, "repeat_percent": 2, "max_delay_s": 0.2}
}
