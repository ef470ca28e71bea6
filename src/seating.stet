// The seating plan: which hosts are to build each lesson's sandboxes, and when.
//
// It depends on the school alone, so every node has the same one without being told.
import ./diary { Diary, Share }
import ./scenario { Headcount, HostId, School }

pub data Seating {
  by_lesson: Map<Int, List<Share>> = Map(),   // Each lesson's are in the order placed.
  by_host: Map<HostId, List<Share>> = Map(),  // Each host's are in the order of their lessons.
}

pub fn make(school: School) -> Seating {
  var diaries = List.filled_by(school.hosts.size, host => Diary.new(school, host))
  var seating = Seating {}
  for lesson in 0..school.timetable.size {
    for share in place(school, lesson, edit diaries) {
      seating.by_lesson.get_or_insert(lesson, []).push(share)
      seating.by_host.get_or_insert(share.host, []).push(share)
    }
  }

  seating
}

// The host that can take most of the remaining seats takes those, the first listed on a tie.
fn place(school: School, lesson: Int, edit diaries: List<Diary>) -> List<Share> {
  var most = diaries.map(diary => diary.most_seats(school, lesson))
  var remaining: Headcount = school.timetable[lesson].booked, shares = List<Share>()
  while most.find_min_by(seats => -min(seats, remaining)) is some(host) {
    seats = min(replace(edit most[host], 0), remaining)
    if seats == 0 { break }
    shares.push(diaries[host].book(school, lesson, seats) else panic("it can take that many"))
    remaining -= seats
  }

  shares
}

pub fn Seating.of_lesson(self, lesson: Int) -> [Share] { @by_lesson.get(lesson) else [] }

pub fn Seating.of_host(self, host: HostId) -> [Share] { @by_host.get(host) else [] }

// Returns how many of a lesson's seats have a place.
pub fn Seating.seated(self, lesson: Int) -> Int {
  @of_lesson(lesson).sum(share => Int(share.seats))
}

pub fn Seating.seats_everyone(self, school: School) -> Bool {
  for position, lesson in school.timetable {
    if @seated(position) < lesson.booked { return false }
  }

  true
}
