{
  "sandbox_mb": 50,
  "layers": [
    {"name": "linux", "mb": 400, "download_s": 8, "setup_s": 1},
    {"name": "python", "on": "linux", "mb": 200, "download_s": 4, "setup_s": 2},
    {"name": "loops", "on": "python", "mb": 20, "download_s": 1, "setup_s": 0.5}
  ],
  "hosts": [{"name": "ash", "mb": 1000}, {"name": "elm", "mb": 1000}],
  "timetable": [{"course": "loops", "start_s": 300, "booked": 6}],
  "arrivals": [{"course": "loops", "at_s": 300, "students": 4, "spread_s": 0, "stay_s": 60}]
}
