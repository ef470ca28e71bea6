// How much the hosts do ahead of their students. Each policy adds to the one before it.
pub table Policy | prepares: Bool | adapts: Bool {
  cold           | false          | false
  timetable      | true           | false
  adapt          | true           | true
}
