// How much the hosts do ahead of their students. Each policy adds to the one before it.
pub table Policy | prepares: Bool | adapts: Bool | trades: Bool {
  cold           | false          | false        | false
  timetable      | true           | false        | false
  adapt          | true           | true         | false
  trade          | true           | true         | true
}
