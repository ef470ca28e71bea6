// A share of loops takes 13 s and 620 MB, and then 3.5 s and 50 MB for each seat.
import ./catalog { Layer }
import ./samples { lesson_of, sample_school }

// Gives one host as much of each lesson as it can take. Returns the seats, and when they begin.
fn booked(school: School) -> List<(Int, Duration)?> {
  var diary = Diary.new(school, 0)
  List.filled_by(school.timetable.size, lesson => {
    seats = diary.most_seats(school, lesson)
    if seats == 0 { return none }
    (seats, diary.book(school, lesson, seats)?.from else panic("it can take that many"))
  })
}

fn booked_on(capacity_mb: Megabytes, timetable: [Lesson]) -> List<(Int, Duration)?> {
  booked(sample_school([capacity_mb], timetable).value)
}

test "a share ends 10 s before its lesson, and begins at 0 or later" {
  expect booked_on(2000, [lesson_of(:loops, 100s, 2)]) == [(2, 70s)]
  expect booked_on(2000, [lesson_of(:loops, 30s, 9)]) == [(2, 0s)]
  expect booked_on(2000, [lesson_of(:loops, 30s - 1us, 9)]) == [(1, 3.5s - 1us)]
  expect booked_on(2000, [lesson_of(:loops, 26s, 9)]) == [none]
}

test "a share pays for every download, and gets the latest gap that's long enough" {
  first = lesson_of(:loops, 100s, 2)
  expect booked_on(2000, [first, lesson_of(:loops, 120s, 2)]) == [(2, 70s), (2, 90s)]
  expect booked_on(2000, [first, lesson_of(:loops, 119s, 2)]) == [(2, 70s), (2, 50s)]
}

test "shares that overlap count their layers once, to the megabyte" {
  timetable = [lesson_of(:loops, 100s, 2), lesson_of(:charts, 200s, 9)]
  expect booked_on(920, timetable) == [(2, 70s), (2, 165s)]
  expect booked_on(919, timetable) == [(2, 70s), (1, 168.5s)]
}

test "a share's space is free again just as its length and the grace have passed" {
  first = Lesson { ..lesson_of(:loops, 100s, 2), length: 40s }
  expect booked_on(720, [first, lesson_of(:loops, 230s, 2)]) == [(2, 70s), (2, 200s)]
  expect booked_on(720, [first, lesson_of(:loops, 230s - 1us, 2)]) == [(2, 70s), (1, 203.5s - 1us)]
}

test "a share that's built early has to fit beside one that begins later" {
  timetable = [lesson_of(:loops, 100s, 2), lesson_of(:loops, 101s, 2)]
  expect booked_on(770, timetable) == [(2, 70s), (1, 53.5s)]
}

test "a stretch of no length clashes with none, and splits no gap" {
  timetable = [lesson_of(:loops, 100s, 2), lesson_of(:loops, 100s, 1), lesson_of(:loops, 110s, 1)]
  var school = sample_school([2000], timetable).into_owned()
  school.layers.edit_value(layers => {
    blank = layers.add(Layer { name: "blank", size_mb: 0, download_time: 0s, setup_time: 0s }, none)
    school.timetable[0] = Lesson { course: blank, start: 95s, booked: 3 }
    school.timetable[2] = Lesson { course: blank, start: 100s, booked: 3 }
  })

  expect booked(school) == [(3, 85s), (1, 73.5s), (3, 90s)]
}
