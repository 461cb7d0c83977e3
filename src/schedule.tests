test "hours are due at each pace in turn, and each ends a step of that length" {
  var schedule = Schedule.new(2)
  expect schedule.change(4, 3)
  expect schedule.change(10, 6)

  due = List<Size>.filled_by(25, hour => hour).filter(hour => schedule.is_due(hour))
  expect due == [0, 2, 4, 7, 10, 16, 22]
  expect due.map(hour => schedule.length_up_to(hour)) == [2, 2, 2, 3, 3, 6, 6]
  expect due.map(hour => schedule.next_due(hour)) == [2, 4, 7, 10, 16, 22, 28]
}
