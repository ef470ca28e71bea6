// How much the hosts do ahead of their students. Each policy adds to the one before it.
pub table Policy | prepares: Bool | adapts: Bool | trades: Bool | seats: Bool {
  cold           | false          | false        | false        | false
  timetable      | true           | false        | false        | false
  adapt          | true           | true         | false        | false
  trade          | true           | true         | true         | false
  seating        | true           | true         | true         | true
}
