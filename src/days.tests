// The generated days that the tests of whole runs share.
import ./policy { Policy }
import ./samples { Kind, crowd_of, lesson_of, sample_school, scenario_of }
import ./scenario { Crowd, NetworkSettings, Outage, OutageKind, Scenario, Timing }

pub type Second = Int where 0 <= it <= 40
pub type Few = Int where 0 <= it <= 5
pub type Percent = Int where 0 <= it <= 60
pub type Room = Int where 400 <= it <= 900
pub type ClassSize = Int where 1 <= it <= 15
pub type Large = Int where 10 <= it <= 40
pub type Tenths = Int where 0 <= it <= 80
pub type Tight = Int where 450 <= it <= 1100

pub table HostSize | mb: u16 {
  tiny             | 500
  small            | 800
  medium           | 1200
  large            | 2500
}

pub table Lag | max_delay: Duration {
  quick       | 100ms
  slow        | 700ms
  awful       | 4s
}

pub data CrowdPlan { kind: Kind, at: Second, students: Few, spread: Few, stay: Second }
pub data LessonPlan { kind: Kind, start: Second, booked: Few }
pub data OutagePlan { host: Few, kind: OutageKind, from: Second, length: Second }

// All of its faults are over after 80 s.
pub data Day {
  policy: Policy,
  hosts: [HostSize; 3],
  lessons: [LessonPlan; 3],
  crowds: [CrowdPlan; 3],
  outages: [OutagePlan?; 3],
  lag: Lag,
  loss_percent: Percent,
  repeat_percent: Percent,
  seed: u16,
  keep: Second?,  // In steps of 0.75 s, so that some are between two ticks.
}

pub fn Day.keep_time(self) -> Duration { (@keep else 0) * 750ms }

pub fn Day.scenario(self) -> Scenario {
  timetable = @lessons.map(plan => lesson_of(plan.kind, plan.start * 1s, plan.booked))
  var school = sample_school(
    @hosts.map(size => size.mb),
    timetable.sorted_by(lesson => lesson.start),
  ).into_owned()
  school.timing = Timing { prepare_s: 40s, specialize_s: 10s, grace_s: 5s, linger_s: 20s }
  school.timing.keep_s = @keep_time()
  school.max_delay = @lag.max_delay
  crowds = @crowds.map(plan => Crowd {
    course: plan.kind.id(),
    at: plan.at * 1s,
    students: plan.students,
    spread: plan.spread * 1s,
    stay: plan.stay * 1s,
  })

  outages = @outages.filter_map(maybe => {
    plan = try maybe
    until = (plan.from + plan.length) * 1s
    Outage { host: plan.host % 3, kind: plan.kind, from: plan.from * 1s, until }
  })

  network = NetworkSettings {
    max_delay_s: @lag.max_delay,
    loss_percent: @loss_percent,
    repeat_percent: @repeat_percent,
    faulty_until_s: 80s,
  }

  Scenario { school: Frozen.of(school), crowds, outages, network }
}

// A day without faults, on which three classes are booked. Two of its hosts are short of room.
pub data TradingDay {
  rooms: [Tight; 2],
  classes: [(Kind, Second, ClassSize); 3],
  do_come: Bool,
  specialize: Second,
  linger: Few,
  move: Tenths,
}

pub fn TradingDay.scenario(self) -> Scenario {
  timetable = @classes.map(((kind, start, booked)) => lesson_of(kind, 50s + start * 1s, booked))
  var school = sample_school([@rooms[0], 2000, @rooms[1]], timetable.sorted_by(each => each.start))
  school.edit_value(value => value.timing = Timing {
    specialize_s: @specialize * 1s,
    grace_s: 5s,
    linger_s: @linger * 1s,
    move_s: @move * 100ms,
  })

  crowds = timetable.map(each => crowd_of(Kind.all[each.course], each.start, each.booked, 10s))
  scenario_of(school, crowds.filter(_ => @do_come))
}
